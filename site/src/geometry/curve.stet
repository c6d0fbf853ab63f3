// The curve through seven handles: a springing, two on the haunch, the crown, and the same again.
//
// Each half is drawn by itself, so that the crown can come to a point. Between two handles, the
// curve blends the circles through their neighbours. So handles that lie on a circle give exactly
// that circle, as a mason's compass would.
import ../statics/arch { Point }
import ./vec { Vec }

pub const handle_count = 7
pub const crown = 3
const steps_between_handles = 16

pub type Curve = List<Point> where it.size == handle_count

// Closely spaced points along the curve, from left to right.
pub fn follow(curve: Curve) -> List<Vec> {
  handles = curve.map(point => Vec.at(point))
  follow_half(handles[..=crown]) + follow_half(handles[crown..]) + [handles[handle_count - 1]]
}

// This leaves out the last handle, where the next part begins.
fn follow_half(handles: [Vec]) -> List<Vec> {
  var points = List<Vec>()
  for at in 0..handles.size - 1 {
    (from, to) = (handles[at], handles[at + 1])
    before = handles[if at > 0 { at - 1 } else { at + 2 }]
    after = handles[if at + 2 < handles.size { at + 2 } else { at - 1 }]
    (first, last) = (bulge(from, to, before), bulge(from, to, after))
    for step in 0..steps_between_handles {
      fraction = F64(step) / F64(steps_between_handles)
      points.push(on_arc(from, to, first + (last - first) * fraction, fraction))
    }
  }

  points
}

// The angle between a chord and the circle that goes through its ends and a third point.
fn bulge(from: Vec, to: Vec, third: Vec) -> F64 { (to - third).angle_to(from - third) }

fn on_arc(from: Vec, to: Vec, angle: F64, fraction: F64) -> Vec {
  if angle.abs() < 1e-9 { return from.toward(to, fraction) }
  from + (to - from).turned(angle * (1.0 - fraction)) * ((angle * fraction).sin() / angle.sin())
}
