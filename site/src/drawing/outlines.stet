// The outlines of things that are drawn round the arch, in millimetres.
import ../geometry/ring { Face, Rung }
import ../geometry/skyline { Ledge }
import ../geometry/vec { Vec, pi }
import ./sheet

const abutment_shoulder = 380.0
const crack_width = 130.0

// A slip arrow's shaft is a step from its joint, and its barb goes a step further. The margin is
// for the width of their stroke, and for joints that close in on each other.
const slip_step = 75.0
const slip_margin = 30.0

// The pier under a springing. `outward` is -1 on the left, and 1 on the right.
pub fn abutment(springing: Rung, outward: F64) -> List<Vec> {
  (inner, outer) = (springing.inner, springing.outer)
  back = outward * (max(inner.x * outward, outer.x * outward) + abutment_shoulder)
  [inner, outer, Vec(back, outer.y), Vec(back, sheet.ground), Vec(inner.x, sheet.ground)]
}

// What stands on some ledges, up to a level. Each run of neighbouring ledges has one outline, whose
// last two corners are on that level.
pub fn columns(ledges: [Ledge], level: F64) -> List<List<Vec>> {
  var done = List<List<Vec>>(), floor = List<Vec>()
  for at, ledge in ledges {
    floor.extend([ledge.left, ledge.right])
    if ledges.get(at + 1)?.left.x == ledge.right.x { continue }

    done.push(floor + [Vec(ledge.right.x, level), Vec(floor[0].x, level)])
    floor.clear()
  }

  done
}

// The wedge that opens as a joint turns on one face. Its middle corner is the hinge.
pub fn crack(joint: Rung, hinge: Face) -> List<Vec> {
  (pivot, mouth) = if hinge == :inner {
    (joint.inner, joint.outer)
  } else {
    (joint.outer, joint.inner)
  }

  half = (mouth - pivot).turned(pi / 2.0).with_length(crack_width / 2.0)
  lip = mouth + (mouth - pivot).with_length(10.0)
  [lip + half, pivot, lip - half]
}

// A half arrow beside a joint, which shows the way that the stone on that side would slip. `side`
// is 1 for the stone before the joint, which slips the way that it pushes, and -1 for the other.
// `room` is the distance to the next joint, whose mark needs half of it. If that's too little for
// both a shaft and a barb, the shaft lies on the joint.
pub fn slip_arrow(joint: Rung, force: Vec, side: F64, room: F64) -> List<Vec> {
  reach = max(room / 2.0 - slip_margin, 0.0)
  (offset, barb) = (if reach >= 2.0 * slip_step { slip_step } else { 0.0 }, min(reach, slip_step))

  bed = (joint.outer - joint.inner).with_length(1.0)
  away = bed.turned(pi / 2.0) * side
  along = bed * (force.dot(bed).sign() * side)
  middle = joint.middle() + away * offset
  [middle - along * 170.0, middle + along * 170.0, middle + along * 60.0 + away * barb]
}

// An arrow through a point, which shows a direction and not a size.
pub fn arrow(through: Vec, direction: Vec) -> List<Vec> {
  half = direction.with_length(650.0)
  (tip, barb) = (through + half, half.with_length(140.0))
  [through - half, tip, tip - barb.turned(0.4), tip, tip - barb.turned(-0.4)]
}

// A short stroke through a crossing, along its force. It's shorter between close joints, so as not
// to hide the dashes, and longer under a pin, so as not to be hidden.
pub fn stroke(through: Vec, force: Vec, room: F64, is_pinned: Bool) -> List<Vec> {
  half = force.with_length(if is_pinned { 320.0 } else { (room / 3.0).clamp(75.0, 180.0) })
  [through - half, through + half]
}
