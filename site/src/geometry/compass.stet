// The traditional shapes, set out as a mason would. Lengths are in millimetres.
import ../statics/arch { Point }
import ./curve { Curve, crown }
import ./ring { Rung, Shape }
import ./vec { Vec, pi }

// A ring about one centre, which sweeps `degrees` to each side of the crown.
pub fn circular(radius: F64, thickness: F64, degrees: F64, centre_height: F64) -> Shape {
  centre = Vec(0.0, centre_height)
  symmetric(fraction => {
    outward = Vec(0.0, 1.0).turned(degrees.to_radians() * (1.0 - fraction))
    Rung { inner: centre + outward * radius, outer: centre + outward * (radius + thickness) }
  })
}

// `left_half` is given how far it is from the springing to the crown, from 0 to 1.
fn symmetric(left_half: fn(F64) -> Rung) -> Shape {
  rungs = List.filled_by(crown + 1, at => left_half(F64(at) / F64(crown)))
  Shape {
    inner: mirrored(rungs.map(rung => rung.inner.rounded())),
    outer: mirrored(rungs.map(rung => rung.outer.rounded())),
  }
}

fn mirrored(left: List<Point>) -> Curve {
  left + left[..crown].reversed().map(point => Point { x: -point.x, y: point.y })
}
