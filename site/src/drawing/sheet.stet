// The drawing sheet. One of its units is ten millimetres, and its y axis points down.
//
// If its width, its bottom or its usual top changes, so must the sizes at the end of
// styles/narrow.css, which follow from its proportions.
import ../geometry/vec { Vec }

pub const left = -460.0
pub const width = 920.0
pub const bottom = 110.0

// The top edge is here unless what's on the arch needs more room.
pub const usual_top = -510.0

pub const millimetres_per_unit = 10.0

// The level of the ground, in millimetres.
pub const ground = -650.0

pub fn place(point: Vec) -> Vec {
  Vec(
    (point.x / millimetres_per_unit).round_to(1),
    (0.0 - point.y / millimetres_per_unit).round_to(1),
  )
}

// The `points` of a polygon or a polyline.
pub fn points(corners: [Vec]) -> Text {
  corners.map(place).map(corner => "{corner.x.to_fixed(1)},{corner.y.to_fixed(1)}").join(" ")
}

pub fn millimetres_per_pixel(pixels_wide: F64) -> F64 {
  width * millimetres_per_unit / max(pixels_wide, 1.0)
}

// The point that's under a pixel of the drawing. It's kept on the sheet, so that nothing can be
// dragged out of sight.
pub fn point_at(x: F64, y: F64, pixels_wide: F64, top: F64) -> Vec {
  units = Vec(x, y) * (millimetres_per_pixel(pixels_wide) / millimetres_per_unit)
  Vec(left + units.x.clamp(0.0, width), -top - units.y.clamp(0.0, bottom - top))
    * millimetres_per_unit
}
