// Lays the fill on the ring, and shares its weight among the stones. It's one metre deep, as they
// are.
import ../geometry/skyline { Skyline }
import ../geometry/vec { nearest_int }
import ../statics/arch { CarriedWeight }
import ./shares { Portion, share_out }
import ./study { Fill }

// `surface` is a height in millimetres, and `newtons` is the weight of the whole.
pub data LaidFill { surface: F64, newtons: Int, shares: List<CarriedWeight> }

pub fn lay_fill(chosen: Fill, top: Skyline, stone_count: Size) -> LaidFill? {
  claim (result is not none) == chosen.is_on
  claim if result is some(laid) {
    laid.shares.size == stone_count
      and laid.shares.sum(share => share.newtons) == laid.newtons
      and every at, share in laid.shares { share.stone == at and share.newtons >= 0 }
  }

  if not chosen.is_on { return none }

  surface = top.highest + F64(chosen.depth_centimetres * 10)
  areas = areas_below(surface, top, stone_count)
  newtons = (areas.sum(area => area.size) * chosen.kilonewtons_per_cubic_metre + 500) / 1000
  LaidFill { surface, newtons, shares: share_out(newtons, areas) }
}

// The square millimetres of fill over each stone. Over one ledge, the fill is a trapezium.
fn areas_below(surface: F64, top: Skyline, stone_count: Size) -> List<Portion> {
  var areas = List.filled(stone_count, 0.0), moments = List.filled(stone_count, 0.0)
  for ledge in top.below(surface) {
    (left, right, width) = (surface - ledge.left.y, surface - ledge.right.y, ledge.width())
    area = width * (left + right) / 2.0
    areas[ledge.stone] += area
    moments[ledge.stone] += area * ledge.left.x + width * width * (left + 2.0 * right) / 6.0
  }

  List.filled_by(stone_count, stone => Portion.measured(areas[stone], moments[stone]))
}
