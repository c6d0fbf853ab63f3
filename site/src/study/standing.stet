// Loads that stand on top of the fill or the ring.
import ../geometry/ring { Ring }
import ../geometry/skyline { Ledge, Skyline }
import ../geometry/vec { Vec, nearest_int }
import ../statics/arch { CarriedWeight }
import ./pins { Place, whole }
import ./shares { Portion, share_out }

// A load stands at `point`, and bears on the ring for `width` millimetres, centred beneath that.
pub data Footing { point: Vec, width: F64 }

// The point of the outer curve that a load stands over.
pub fn outer_at(band: Ring, place: Place) -> Vec { band.rung_at(F64(place) / F64(whole)).outer }

// `surface` is the fill's, if there is any.
pub fn footing_at(x: F64, top: Skyline, surface: F64?) -> Footing {
  floor = top.landing(x).point.y
  height = max(surface else floor, floor)
  room = max(min(x - top.leftmost(), top.rightmost() - x), 0.0)
  Footing { point: Vec(x, height), width: min(height - floor, 2.0 * room) }
}

// The parts of a load that the stones take.
pub fn spread(
  newtons: Size,
  footing: Footing,
  top: Skyline,
  stone_count: Size,
) -> List<CarriedWeight> {
  claim result.sum(part => part.newtons) == newtons
  claim every part in result { part.newtons >= 0 }

  widths = widths_under(footing, top, stone_count)
  if widths.sum(width => width.size) > 0 {
    return share_out(newtons, widths).filter(part => part.newtons > 0)
  }

  x = footing.point.x
  [CarriedWeight { stone: top.landing(x).stone, newtons, x: nearest_int(x) }]
}

// How much of the width is over each stone. A spread can be very narrow, so it's in nanometres.
fn widths_under(footing: Footing, top: Skyline, stone_count: Size) -> List<Portion> {
  var widths = List.filled(stone_count, 0.0), moments = List.filled(stone_count, 0.0)
  for ledge in footing.ledges(top) {
    widths[ledge.stone] += ledge.width() * 1e6
    moments[ledge.stone] += ledge.width() * 1e6 * ledge.middle().x
  }

  List.filled_by(stone_count, stone => Portion.measured(widths[stone], moments[stone]))
}

// The top of the ring that the load bears on.
pub fn Footing.ledges(self, top: Skyline) -> List<Ledge> {
  top.between(@point.x - @width / 2.0, @point.x + @width / 2.0)
}
