// The judge. Only this file can make a Verdict, so nothing else can accept a line.
import ./arch { Arch, Point, moment_before, weight_before }
import ./thrust { Force, Line, turning }

// The part of a joint's force that presses it shut, times the joint's length and the line's scale.
pub spec fn pressing(arch: Arch, line: Line, at: Int) -> Int {
  require 0 <= at < arch.joints.size

  (inner, outer) = (arch.joints[at].inner, arch.joints[at].outer)
  upward = line.reaction.upward - weight_before(arch, at) * line.reaction.scale
  line.reaction.rightward * (outer.y - inner.y) - upward * (outer.x - inner.x)
}

// The part that acts along the joint, in the same units.
spec fn shearing(arch: Arch, line: Line, at: Int) -> Int {
  require 0 <= at < arch.joints.size

  (inner, outer) = (arch.joints[at].inner, arch.joints[at].outer)
  upward = line.reaction.upward - weight_before(arch, at) * line.reaction.scale
  line.reaction.rightward * (outer.x - inner.x) + upward * (outer.y - inner.y)
}

// The joint is in compression, and its corners aren't both on one side of the force.
pub spec fn stays_inside(arch: Arch, line: Line, at: Int) -> Bool {
  require 0 <= at < arch.joints.size

  about_inner = turning(arch, line, at, arch.joints[at].inner)
  about_outer = turning(arch, line, at, arch.joints[at].outer)
  pressing(arch, line, at) > 0 and about_outer <= 0 <= about_inner
}

pub spec fn stays_within_friction(arch: Arch, line: Line, at: Int) -> Bool {
  require 0 <= at < arch.joints.size

  limit = arch.friction * pressing(arch, line, at)
  -limit <= 100 * shearing(arch, line, at) <= limit
}

// How a force bears on one joint. Its pressure is shared between the two corners as by a lever, so
// a corner's share is negative if the force passes beyond the other one. The shares and the shear
// are in the units of `pressing`.
pub data Contact { force: Force, on_inner: i128, on_outer: i128, shear: i128, grips: Bool }

pub fn Contact.pressure(self) -> i128 { @on_inner + @on_outer }

pub fn Contact.is_inside(self) -> Bool {
  @on_inner >= 0 and @on_outer >= 0 and (@on_inner > 0 or @on_outer > 0)
}

// The contact has the line's force across this joint, and shares it out correctly.
spec fn describes(contact: Contact, arch: Arch, line: Line, at: Int) -> Bool {
  require 0 <= at < arch.joints.size

  (force, push) = (contact.force, line.reaction)
  force.scale == push.scale
    and force.rightward == push.rightward
    and force.upward == push.upward - weight_before(arch, at) * push.scale
    and force.moment == push.moment - moment_before(arch, at) * push.scale
    and contact.on_outer == turning(arch, line, at, arch.joints[at].inner)
    and contact.on_inner + contact.on_outer == pressing(arch, line, at)
    and contact.shear == shearing(arch, line, at)
}

fn contact_at(arch: Arch, line: Line, at: Int) -> Contact {
  require 0 <= at < arch.joints.size
  claim describes(result, arch, line, at)
  claim result.is_inside() == stays_inside(arch, line, at)
  claim result.grips == stays_within_friction(arch, line, at)

  (inner, outer) = (arch.joints[at].inner, arch.joints[at].outer)
  force = line.force_across(arch, at)
  on_inner = -force.turning_about(outer)
  on_outer = force.turning_about(inner)
  shear = force.rightward * (outer.x - inner.x) + force.upward * (outer.y - inner.y)
  grips = shear.abs() * 100 <= (on_inner + on_outer) * arch.friction
  Contact { force, on_inner, on_outer, shear, grips }
}

pub type Verdict {
  pub readonly arch: Arch,
  pub readonly line: Line,
  pub readonly contacts: List<Contact>,
  pub readonly is_accepted: Bool,
}
  claim @contacts.size == @arch.joints.size
  // A line is accepted just when it stays inside every joint and within the friction limit.
  claim @is_accepted == every at in 0..@arch.joints.size {
    stays_inside(@arch, @line, at) and stays_within_friction(@arch, @line, at)
  }
  // The joints that are blamed are just those that are at fault.
  claim every at, contact in @contacts {
    contact.is_inside() == stays_inside(@arch, @line, at)
      and contact.grips == stays_within_friction(@arch, @line, at)
  }
  // The forces that the page reads off are those that were judged.
  claim every at, contact in @contacts { describes(contact, @arch, @line, at) }

pub fn judge(arch: Arch, line: Line) -> Verdict {
  claim result.arch == arch and result.line == line

  contacts = List.filled_by(arch.joints.size, at => contact_at(arch, line, at))
  is_accepted = contacts.all(contact => contact.is_inside() and contact.grips)
  Verdict { arch, line, contacts, is_accepted }
}

// This stops at the first joint that's at fault, so it's much quicker on a line that doesn't fit.
pub fn would_accept(arch: Arch, line: Line) -> Bool {
  claim if judge(arch, line) returns judged { result == judged.is_accepted }

  for at in 0..arch.joints.size {
    contact = contact_at(arch, line, at)
    if not (contact.is_inside() and contact.grips) { return false }
  }

  true
}

// The harm to rule out is an accepted line that crosses a joint's bed in thin air. If it passes
// through the point that's `part / whole` of the way from the inner corner to the outer, then that
// fraction is from 0 to 1.
pub proof fn never_rests_on_air(verdict: Verdict, at: Int, part: Int, whole: Int) {
  require verdict.is_accepted and 0 <= at < verdict.arch.joints.size and whole > 0

  // The point's coordinates are multiplied by `whole`, so it needn't be at a whole millimetre.
  spec inner = verdict.arch.joints[at].inner
  spec outer = verdict.arch.joints[at].outer
  spec x = inner.x * whole + (outer.x - inner.x) * part
  spec y = inner.y * whole + (outer.y - inner.y) * part
  spec force = verdict.contacts[at].force

  require x * force.upward - y * force.rightward == force.moment * whole

  claim 0 <= part <= whole

  // Turning changes steadily along the bed, so the fraction is the outer corner's share.
  spec about_inner = turning(verdict.arch, verdict.line, at, inner)
  spec about_outer = turning(verdict.arch, verdict.line, at, outer)
  prove about_inner * whole == (about_inner - about_outer) * part
}
