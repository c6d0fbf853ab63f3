// The traditional shapes, set out as a mason would. Lengths are in millimetres.
import ../statics/arch { Point }
import ./curve { Curve, crown }
import ./ring { Rung, Shape }
import ./vec { Vec, pi }

// A ring about one centre, which sweeps `degrees` to each side of the crown.
pub fn circular(radius: F64, thickness: F64, degrees: F64, centre_height: F64) -> Shape {
  centre = Vec(0.0, centre_height)
  symmetric(fraction => {
    outward = Vec(0.0, 1.0).turned(degrees.to_radians() * (1.0 - fraction))
    Rung { inner: centre + outward * radius, outer: centre + outward * (radius + thickness) }
  })
}

// Two arcs that meet in a point. Each is struck from `offset` beyond the middle of the span.
pub fn pointed(radius: F64, thickness: F64, offset: F64) -> Shape {
  symmetric(fraction => Rung {
    inner: on_pointed(radius, offset, fraction),
    outer: on_pointed(radius + thickness, offset, fraction),
  })
}

fn on_pointed(radius: F64, offset: F64, fraction: F64) -> Vec {
  Vec(offset, 0.0) + Vec(-radius, 0.0).turned(-(offset / radius).acos() * fraction)
}

pub fn elliptical(half_span: F64, rise: F64, thickness: F64, springing_height: F64) -> Shape {
  symmetric(fraction => {
    spoke = Vec(-1.0, 0.0).turned(-fraction * pi / 2.0)
    inner = Vec(half_span * spoke.x, springing_height + rise * spoke.y)
    Rung { inner, outer: inner + Vec(rise * spoke.x, half_span * spoke.y).with_length(thickness) }
  })
}

// A hanging chain, turned over. `radius` is that of its crown.
pub fn catenary(half_span: F64, radius: F64, thickness: F64) -> Shape {
  symmetric(fraction => {
    x = half_span * (fraction - 1.0)
    inner = Vec(x, radius * ((half_span / radius).cosh() - (x / radius).cosh()))
    Rung { inner, outer: inner + Vec((x / radius).sinh(), 1.0).with_length(thickness) }
  })
}

// A lintel of wedges, whose end joints lean at 30°.
pub fn flat(half_span: F64, thickness: F64, height: F64) -> Shape {
  lean = thickness * (pi / 6.0).tan()
  symmetric(fraction => Rung {
    inner: Vec(half_span * (fraction - 1.0), height),
    outer: Vec((half_span + lean) * (fraction - 1.0), height + thickness),
  })
}

// Lifts a shape toward the right, as under a stair. `slope` is in hundredths.
pub fn ramped(shape: Shape, slope: Int) -> Shape {
  foot = shape.outer[0].x
  Shape { inner: lifted(shape.inner, foot, slope), outer: lifted(shape.outer, foot, slope) }
}

fn lifted(handles: Curve, foot: Int, slope: Int) -> Curve {
  handles.map(point => Point { x: point.x, y: point.y + (point.x - foot) * slope / 100 })
}

// `left_half` is given how far it is from the springing to the crown, from 0 to 1.
fn symmetric(left_half: fn(F64) -> Rung) -> Shape {
  rungs = List.filled_by(crown + 1, at => left_half(F64(at) / F64(crown)))
  Shape {
    inner: mirrored(rungs.map(rung => rung.inner.rounded())),
    outer: mirrored(rungs.map(rung => rung.outer.rounded())),
  }
}

fn mirrored(left: List<Point>) -> Curve {
  left + left[..crown].reversed().map(point => Point { x: -point.x, y: point.y })
}
