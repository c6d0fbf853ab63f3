// How far up the sheet has to go, to keep the fill's surface and the loads on top in view.
//
// The furthest is 750 units, over the highest ring with the deepest fill and a load on top.
// styles/narrow.css leaves room for a sheet that tall, so it has to change if that does.
import ../study/analysis { Analysis }
import ../study/study { max_load_kilonewtons }
import ./grips { post_length, weight_reach, weight_scale }
import ./sheet

// These are in millimetres.
const above_surface = 300.0
const above_foot = post_length + weight_reach.y * weight_scale(max_load_kilonewtons)

// The sheet grows by whole squares of its grid.
const square = 50.0

// The sheet's top edge, with room for fill of a given depth if the fill is on. A load on top has
// room wherever it's moved, and however heavy it's made.
pub fn top_for(shown: Analysis, depth_centimetres: Int) -> F64 {
  depth = if shown.study.fill.is_on { F64(max(depth_centimetres, 0) * 10) } else { 0.0 }
  above = if shown.study.loads.any(it => it.mounting == :on_top) {
    above_foot
  } else {
    above_surface
  }

  needed = (shown.masonry.top.highest + depth + above) / sheet.millimetres_per_unit
  if needed <= -sheet.usual_top { sheet.usual_top } else { -(needed / square).ceil() * square }
}
