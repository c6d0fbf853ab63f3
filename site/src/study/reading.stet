// A verdict in everyday units, for drawing and for reading. Nothing here decides whether a line is
// accepted.
import ../geometry/ring { Face }
import ../geometry/vec { Vec }
import ../statics/arch { Arch }
import ../statics/thrust { Force }
import ../statics/verdict { Contact, Verdict, pressing, stays_inside, stays_within_friction }

// A line this near a face, as a fraction of the joint's length, has reached it.
const hinge_zone = 0.02

// Where a force presses on a joint. `across` is 0 at the inner face, and 1 at the outer.
pub data Bearing { point: Vec, across: F64, friction_used: F64 }

// What happens at one joint. Forces are in newtons. There's no bearing if the joint is being
// pulled apart. A hinge is named for the face that it turns on, and opens on the other. A joint
// touches a face if the line reaches that from inside, and the hinge is at another joint.
pub data Reading {
  key joint: Int,
  force: Vec,
  bearing: Bearing?,
  escapes: Bool,
  slides: Bool,
  hinge: Face? = none,
  touches: Face? = none,
}

// This is 0 in the middle of the joint, and 1 at either face.
pub fn Bearing.thickness_used(self) -> F64 { (2.0 * @across - 1.0).abs() }

// A joint that isn't pressed shut is marked as escaping, and not as sliding too.
spec fn marks_faults(marked: Reading, judged: Verdict, at: Int) -> Bool {
  require 0 <= at < judged.arch.joints.size

  is_pressed = pressing(judged.arch, judged.line, at) > 0
  marked.joint == at
    and (marked.bearing is not none) == is_pressed
    and marked.escapes == not stays_inside(judged.arch, judged.line, at)
    and marked.slides == (is_pressed and not stays_within_friction(judged.arch, judged.line, at))
}

pub fn read_joints(judged: Verdict) -> List<Reading> {
  claim result.size == judged.arch.joints.size
  claim every at, marked in result { marks_faults(marked, judged, at) }

  // A line that's turned down always has a joint marked to say why, and one that fits never does.
  claim judged.is_accepted == result.all(marked => not marked.escapes and not marked.slides)

  // A joint touches just when the line is inside it and at a face, and it doesn't have the hinge.
  claim every marked in result {
    marked.touches
      == if marked.escapes or marked.hinge is not none { none } else { face_reached(marked) }
  }

  var readings = List<Reading>()
  for joint, contact in judged.contacts { readings.push(read_joint(judged.arch, joint, contact)) }
  mark_hinges(edit readings)
  for edit marked in readings {
    marked.touches = if marked.hinge is none and not marked.escapes {
      face_reached(marked)
    } else {
      none
    }
  }

  readings
}

fn read_joint(loaded: Arch, joint: Int, contact: Contact) -> Reading {
  (inner, outer) = (Vec.at(loaded.joints[joint].inner), Vec.at(loaded.joints[joint].outer))
  var bearing: Bearing? = none
  if contact.pressure() > 0 {
    across = ratio(contact.on_outer, contact.pressure())
    friction_used = ratio(contact.shear.abs() * 100, contact.pressure() * loaded.friction)
    bearing = Bearing { point: inner.toward(outer, across), across, friction_used }
  }

  force = contact.force
  Reading {
    joint,
    force: Vec(ratio(force.rightward, force.scale), ratio(force.upward, force.scale)),
    escapes: not contact.is_inside(),
    slides: bearing is not none and not contact.grips,
    bearing,
  }
}

fn ratio(top: i128, bottom: i128) -> F64 { F64(top) / F64(bottom) }

// A run of joints that reach or pass the same face has one hinge, where the line is furthest out.
fn mark_hinges(edit readings: List<Reading>) {
  claim readings.size == (old readings).size
  claim every at, before in old readings {
    identical(readings[at], Reading { ..before, hinge: readings[at].hinge })
  }

  var start = 0
  while start < readings.size {
    face = face_reached(readings[start])
    var end = start + 1
    while end < readings.size and face_reached(readings[end]) == face { end += 1 }

    furthest = readings[start..end].max_by(it => it.bearing?.thickness_used() else 0.0)?.joint
    readings[furthest else start].hinge = face
    start = end
  }
}

fn face_reached(reading: Reading) -> Face? {
  across = try reading.bearing?.across
  if across <= hinge_zone { :inner } else if across >= 1.0 - hinge_zone { :outer } else { none }
}

// The most that any joint uses of a limit. It's none if there's no line, or it pulls on a joint.
pub fn most_used(readings: [Reading], used: fn(Bearing) -> F64) -> F64? {
  claim (result is none) == (readings.is_empty() or readings.any(it => it.bearing is none))

  if readings.is_empty() { return none }

  var most = 0.0
  for reading in readings { most = max(most, used(try reading.bearing)) }
  most
}

// Where the force turns in each stone: on the vertical through that stone and all it carries.
// From one corner to the next, it's parallel to a ray of the force polygon.
pub fn corners(judged: Verdict) -> List<Vec> {
  if judged.line.reaction.rightward == 0 { return [] }

  List.filled_by(judged.arch.stones.size, stone => {
    (before, after) = (judged.contacts[stone].force, judged.contacts[stone + 1].force)
    point_on(before, ratio(before.moment - after.moment, before.upward - after.upward))
  })
}

fn point_on(force: Force, x: F64) -> Vec {
  Vec(x, x * ratio(force.upward, force.rightward) - ratio(force.moment, force.rightward))
}

// Where a force meets its joint's bed, whether it presses or pulls. It's none if they're parallel.
fn crossing(judged: Verdict, joint: Int) -> Vec? {
  (contact, bed) = (judged.contacts[joint], judged.arch.joints[joint])
  if contact.pressure() == 0 { return none }
  Vec.at(bed.inner).toward(Vec.at(bed.outer), ratio(contact.on_outer, contact.pressure()))
}

// Where the drawn line crosses a joint, or else turns in the stone after that joint.
pub data Vertex { point: Vec, joint: Int, is_crossing: Bool }

// The line as it's drawn, through the point where it crosses each joint. In a steep stone the
// corner can lie beyond a joint, and then it's cut so that the line doesn't double back.
pub fn path(judged: Verdict) -> List<Vertex> {
  turns = corners(judged)
  var vertices = List<Vertex>()
  for joint in 0..judged.contacts.size {
    from = crossing(judged, joint)
    if from is some(point) { vertices.push(Vertex { point, joint, is_crossing: true }) }

    corner = turns.get(joint) else continue
    if from is some(a) and crossing(judged, joint + 1) is some(b) {
      if (corner.x - a.x) * (b.x - corner.x) < 0.0 { continue }
    }

    vertices.push(Vertex { point: corner, joint, is_crossing: false })
  }

  vertices
}
