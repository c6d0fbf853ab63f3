// Cuts a ring into stones, weighs them, and adds the fill and the loads. The arch is taken to be
// one metre deep.
import ../geometry/ring { Ring, Rung, runs_between }
import ../geometry/skyline { Skyline }
import ../geometry/vec { Vec, nearest_int }
import ../statics/arch { Arch, CarriedWeight, Joint, Weight }
import ./fill { LaidFill, lay_fill }
import ./pins { Place, whole }
import ./standing { Footing, footing_at, outer_at, spread }
import ./study { Load, Material, Study }

pub data Stone { outline: List<Vec>, centre: Vec, newtons: Int }

// A load, as the stones take it. Only one that's on top has a footing.
pub data PlacedLoad { footing: Footing?, parts: List<CarriedWeight> }

pub data Masonry {
  ring: Ring,
  stones: List<Stone>,
  top: Skyline,
  fill: LaidFill?,
  loads: List<PlacedLoad>,
  arch: Arch,
}

// This is none if nothing could be built to the study's shape.
pub fn build(study: Study) -> Masonry? {
  // The statics gets each stone that's drawn, once and at full weight.
  claim if result is some(built) {
    built.stones.size == study.stone_count
      and built.arch.stones.map(stone => stone.newtons) == built.stones.map(stone => stone.newtons)
      and built.arch.friction == study.friction
  }

  // The ring is the study's, and each stone is the part between two cuts, weighed as it's drawn.
  claim identical(result?.ring, Ring.from_shape(study.shape))
  claim if result is some(built) {
    every at, stone in built.stones {
      runs_between(stone.outline, cut_at(built, at), cut_at(built, at + 1))
        and identical(stone, weigh(stone.outline, study.material))
    }
  }

  // The joints that are judged are those same cuts, and each weight acts at its stone's centre.
  claim if result is some(built) {
    every at, joint in built.arch.joints {
      joint.inner == cut_at(built, at).inner.rounded()
        and joint.outer == cut_at(built, at).outer.rounded()
    }
  }

  claim if result is some(built) {
    every at, weight in built.arch.stones { weight.x == nearest_int(built.stones[at].centre.x) }
  }

  // There's fill just when it's switched on, and the statics gets all of it, once.
  claim if result is some(built) {
    identical(built.fill, lay_fill(study.fill, built.top, study.stone_count))
      and built.arch.fill == (built.fill?.shares else [])
      and built.arch.fill_weight() == (built.fill?.newtons else 0)
  }

  // It gets each part of each load once, and a load's parts add up to that load.
  claim if result is some(built) {
    built.loads.size == study.loads.size
      and built.arch.loads == built.loads.flat_map(load => load.parts)
      and built.arch.loads_weight() == study.loads.sum(load => load.kilonewtons * 1000)
      and every at, load in study.loads {
        built.loads[at].parts.sum(part => part.newtons) == load.kilonewtons * 1000
      }
  }

  // A hung load is in one part, which acts under its hook and on the stone that the hook is in.
  claim if result is some(built) {
    every at, load in study.loads {
      if load.mounting == :hung {
        parts = built.loads[at].parts
        parts.size == 1
          and parts[0].x == nearest_int(hook_at(built.ring, load.place).x)
          and is_in_stone(load.place, parts[0].stone, study.stone_count)
      }
    }
  }

  // With no fill and no load on top, the statics gets nothing but the stones and the whole loads.
  claim if result is some(built) and not study.fill.is_on { built.arch.fill.is_empty() }
  claim if result is some(built) and study.loads.all(load => load.mounting == :hung) {
    built.arch.loads.size == study.loads.size
      and every at, load in built.loads { built.arch.loads[at] == load.parts[0] }
  }

  band = try Ring.from_shape(study.shape)
  count = study.stone_count
  cuts = List.filled_by(count + 1, at => F64(at) / F64(count))
  stones =
    List.filled_by(count, at => weigh(band.outline_between(cuts[at], cuts[at + 1]), study.material))
  top = Skyline.over(stones.map(stone => stone.outline))
  laid = lay_fill(study.fill, top, count)
  loads = all_placed(study.loads, band, top, laid?.surface, count)
  proof parts_add_up(loads, study.loads)
  loaded = Arch {
    joints: cuts.map(cut => joint_at(band, cut)),
    stones: stones.map(stone => Weight { newtons: stone.newtons, x: nearest_int(stone.centre.x) }),
    fill: laid?.shares else [],
    loads: loads.flat_map(load => load.parts),
    friction: study.friction,
  }

  Masonry { ring: band, stones, top, fill: laid, loads, arch: loaded }
}

proof fn parts_add_up(loads: [PlacedLoad], chosen: [Load]) {
  require loads.size == chosen.size
  require every at, load in chosen {
    loads[at].parts.sum(part => part.newtons) == load.kilonewtons * 1000
  }

  spec parts = loads.flat_map(load => load.parts)
  claim parts.sum(part => part.newtons) == chosen.sum(load => load.kilonewtons * 1000)
  claim if loads.all(load => load.parts.size == 1) {
    parts.size == loads.size and every at, load in loads { parts[at] == load.parts[0] }
  }

  if loads.size > 0 {
    parts_add_up(loads[..loads.size - 1], chosen[..chosen.size - 1])
  }
}

// The cuts are evenly spaced, from one springing to the other.
spec fn cut_at(built: Masonry, joint: Int) -> Rung {
  built.ring.rung_at(F64(joint) / F64(built.stones.size))
}

// A place that's exactly at a joint is in the stone on its right, if there is one.
spec fn is_in_stone(place: Place, stone: Int, stone_count: Int) -> Bool {
  if place == whole { return stone == stone_count - 1 }
  stone * whole <= place * stone_count < (stone + 1) * whole
}

// The same stones and fill under other loads, which is much quicker than building them again.
pub fn Masonry.arch_under(self, chosen: [Load]) -> Arch {
  loads = all_placed(chosen, @ring, @top, @fill?.surface, @stones.size)
  Arch { ..@arch, loads: loads.flat_map(load => load.parts) }
}

// That gives just the arch that building the other study would.
pub proof fn is_as_if_rebuilt(plan: Study, built: Masonry, other: Study) {
  require identical(build(plan), some(built))
    and other == Study { ..plan, loads: other.loads, pins: other.pins }
  claim if build(other) returns rebuilt {
    if built.arch_under(other.loads) returns loaded { rebuilt?.arch == loaded }
  }
}

pub fn Masonry.bed(self, joint: Int) -> Rung {
  Rung { inner: Vec.at(@arch.joints[joint].inner), outer: Vec.at(@arch.joints[joint].outer) }
}

// How far the middle of a joint is from the nearer of its neighbours.
pub fn Masonry.room_at(self, joint: Int) -> F64 {
  middle = @bed(joint).middle()
  var room = F64.infinity()
  for other in [joint - 1, joint + 1] {
    if 0 <= other <= @stones.size { room = min(room, @bed(other).distance_to(middle, 0.0, 1.0)) }
  }

  room
}

pub fn hook_at(band: Ring, place: Place) -> Vec { band.rung_at(F64(place) / F64(whole)).inner }

fn joint_at(band: Ring, cut: F64) -> Joint {
  rung = band.rung_at(cut)
  Joint { inner: rung.inner.rounded(), outer: rung.outer.rounded() }
}

fn all_placed(
  loads: [Load],
  band: Ring,
  top: Skyline,
  surface: F64?,
  stone_count: Size,
) -> List<PlacedLoad> {
  loads.map(load => placed(load, band, top, surface, stone_count))
}

fn placed(load: Load, band: Ring, top: Skyline, surface: F64?, stone_count: Size) -> PlacedLoad {
  claim result.parts.sum(part => part.newtons) == load.kilonewtons * 1000

  if load.mounting == :hung {
    return PlacedLoad { footing: none, parts: [hang(load, band, stone_count)] }
  }

  footing = footing_at(outer_at(band, load.place).x, top, surface)
  PlacedLoad { footing, parts: spread(load.kilonewtons * 1000, footing, top, stone_count) }
}

// A hook that's exactly at a joint belongs to the stone on its right, if there is one.
fn hang(load: Load, band: Ring, stone_count: Int) -> CarriedWeight {
  CarriedWeight {
    stone: min(load.place * stone_count / whole, stone_count - 1),
    newtons: load.kilonewtons * 1000,
    x: nearest_int(hook_at(band, load.place).x),
  }
}

// Finds an outline's area and centre by the shoelace formula.
fn weigh(outline: List<Vec>, material: Material) -> Stone {
  var area = 0.0, moment = Vec(0.0, 0.0)
  for at, corner in outline {
    next = outline[(at + 1) % outline.size]
    triangle = corner.cross(next) / 2.0
    area += triangle
    moment += (corner + next) * (triangle / 3.0)
  }

  kilonewtons = area / 1e6 * F64(material.kilonewtons_per_cubic_metre)
  Stone { outline, centre: moment / area, newtons: nearest_int(kilonewtons * 1000.0) }
}
