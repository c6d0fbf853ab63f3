// Lines of thrust: the forces with which an arch's stones could hold each other up.
import ./arch { Arch, Point, moment_before, weight_before }

// What the left side of a joint exerts on the right side. Its moment about the origin says where
// it acts. The first three fields are numerators over `scale`, which keeps them exact.
pub data Force { rightward: i128, upward: i128, moment: i128, scale: i128 } where scale > 0

// A line is settled by the push of the left abutment, since the weights do the rest.
pub data Line { reaction: Force }

// A point through which the force across one joint has to pass.
pub data Waypoint { joint: Int, point: Point }

// How far the force across a joint turns clockwise about a point, times the line's scale. It's
// zero just when the force passes through that point.
pub spec fn turning(arch: Arch, line: Line, joint: Int, point: Point) -> Int {
  require 0 <= joint <= arch.stones.size

  push = line.reaction
  of_abutment = point.x * push.upward - point.y * push.rightward - push.moment
  of_weights = moment_before(arch, joint) - point.x * weight_before(arch, joint)
  of_abutment + of_weights * push.scale
}

pub spec fn passes(arch: Arch, line: Line, waypoint: Waypoint) -> Bool {
  0 <= waypoint.joint <= arch.stones.size
    and turning(arch, line, waypoint.joint, waypoint.point) == 0
}

pub spec fn are_in_a_row(a: Point, b: Point, c: Point) -> Bool {
  (b.y - a.y) * (c.x - a.x) == (b.x - a.x) * (c.y - a.y)
}

pub fn Force.turning_about(self, point: Point) -> i128 {
  @upward * point.x - @rightward * point.y - @moment
}

pub fn Line.force_across(self, arch: Arch, joint: Int) -> Force {
  require 0 <= joint < arch.joints.size
  claim result.scale == @reaction.scale and result.rightward == @reaction.rightward
  claim result.upward == @reaction.upward - weight_before(arch, joint) * result.scale
  claim result.moment == @reaction.moment - moment_before(arch, joint) * result.scale

  burden = arch.burden_before(joint)
  Force {
    ..@reaction,
    upward: @reaction.upward - @reaction.scale * burden.newtons,
    moment: @reaction.moment - @reaction.scale * burden.moment,
  }
}

// The line through three waypoints. Three in a straight row don't settle one.
pub fn line_through(arch: Arch, a: Waypoint, b: Waypoint, c: Waypoint) -> Line? {
  require 0 <= a.joint < b.joint < c.joint < arch.joints.size
  claim (result is none) == are_in_a_row(a.point, b.point, c.point)
  claim if result is some(line) {
    passes(arch, line, a) and passes(arch, line, b) and passes(arch, line, c)
  }

  // Each waypoint gives one balance of moments. Taking the first from the others leaves two
  // equations in the reaction's two components, which Cramer's rule solves.
  first = balance_at(arch, a)
  second = balance_at(arch, b).minus(first)
  third = balance_at(arch, c).minus(first)
  determinant = second.y * third.x - second.x * third.y
  if determinant == 0 { return none }

  sign = determinant.sign()
  scale = sign * determinant
  rightward = sign * (second.x * third.due - third.x * second.due)
  upward = sign * (second.y * third.due - third.y * second.due)
  moment = first.x * upward - first.y * rightward - first.due * scale
  Line { reaction: Force { rightward, upward, moment, scale } }
}

// The equation x × upward − y × rightward − moment = due, which the reaction has to satisfy.
data Balance { x: i128, y: i128, due: i128 }

fn balance_at(arch: Arch, waypoint: Waypoint) -> Balance {
  burden = arch.burden_before(waypoint.joint)
  x = i128(waypoint.point.x)
  Balance { x, y: waypoint.point.y, due: x * burden.newtons - burden.moment }
}

fn Balance.minus(self, other: Balance) -> Balance {
  Balance { x: @x - other.x, y: @y - other.y, due: @due - other.due }
}
