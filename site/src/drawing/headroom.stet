// How far up the sheet has to go, to keep the fill's surface in view.
import ../study/analysis { Analysis }
import ./sheet

// This is in millimetres.
const above_surface = 300.0

// The sheet grows by whole squares of its grid.
const square = 50.0

// The sheet's top edge, with room for fill of a given depth if the fill is on.
pub fn top_for(shown: Analysis, depth_centimetres: Int) -> F64 {
  depth = if shown.study.fill.is_on { F64(max(depth_centimetres, 0) * 10) } else { 0.0 }
  needed = (shown.masonry.top.highest + depth + above_surface) / sheet.millimetres_per_unit
  if needed <= -sheet.usual_top { sheet.usual_top } else { -(needed / square).ceil() * square }
}
