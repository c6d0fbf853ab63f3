import ./assorted { random_filled, wedge }
import ./built { masonry_of }
import ./masonry { Masonry }
import ./presets { Preset, opening }
import ./slices { load_by_slices }
import ./study { Fill, Load, Study, max_stones, min_stones }

fn with_load(plan: Study, place: Place) -> Masonry {
  masonry_of(Study { ..plan, loads: [Load { place, kilonewtons: 20, mounting: :on_top }] })
}

fn under(plan: Study, depth_centimetres: Int) -> Study {
  Study { ..plan, fill: Fill { is_on: true, depth_centimetres } }
}

fn parts(built: Masonry) -> List<(Int, Int, Int)> {
  built.arch.loads.map(part => (part.stone, part.newtons, part.x))
}

test "with no fill beneath it, a load stands on the ring and goes to one stone" {
  built = with_load(each(opening, under(opening, -100)), 370)
  expect parts(built) == [(5, 20_000, -1430)]
  expect built.loads[0].footing.map(it => (it.point.rounded().y, it.width)) == some((3304, 0.0))
}

test "a load spreads over the depth beneath it, and each part acts at its own middle" {
  // The slope is 1649.8 mm high at x = 498, so the load reaches from -127.1 to 1123.1.
  built = with_load(under(Study { shape: wedge, stone_count: 3 }, 100), 583)
  expect built.loads[0].footing.map(it => (it.point.y, it.width.round())) == some((2900.0, 1250.0))
  expect parts(built) == [(1, 18_031, 436), (2, 1969, 1062)]
}

test "near an end, both sides of the spread narrow, and at the end there's none" {
  deep = under(Study { shape: wedge, stone_count: 30 }, 150)
  expect parts(with_load(deep, 25)) == [(0, 13_333, -2900), (1, 6667, -2750)]
  expect parts(with_load(deep, 975)) == [(28, 6667, 2750), (29, 13_333, 2900)]
  expect parts(with_load(deep, 0)) == [(0, 20_000, -3000)]
  expect parts(with_load(deep, 1000)) == [(29, 20_000, 3000)]
}

test "a load with no width that's exactly at a joint goes to the stone on the right" {
  shape = each(Preset.all.filter(it => it != :horseshoe)).shape()
  for stone_count in min_stones..=max_stones {
    for joint in 0..=stone_count {
      if joint * whole % stone_count != 0 { continue }
      built = with_load(Study { shape, stone_count }, joint * whole / stone_count)
      expect built.arch.loads.map(it => it.stone) == [min(joint, stone_count - 1)]
    }
  }
}

test "a load on a crown joint that the surface just reaches goes to the stone on the right" {
  shape = each(Preset.semicircle, Preset.pointed, Preset.flat).shape()
  expect parts(with_load(under(Study { shape, stone_count: 14 }, 0), 500)) == [(7, 20_000, 0)]
}

test "a load whose place is under the horseshoe's overhang stands on the stone above" {
  bare = Study { shape: Preset.horseshoe.shape() }
  expect parts(with_load(bare, 0)) == [(2, 20_000, -2961)]
  expect parts(with_load(bare, 1000)) == [(12, 20_000, 2961)]
}

test "on any ring, each stone takes the part of a load that slices find over it" (seed: u32) {
  plan = random_filled(seed)
  built = masonry_of(plan)
  outlines = built.stones.map(stone => stone.outline)
  for at, load in plan.loads {
    if load.mounting == :hung { continue }

    taken = built.loads[at].parts
    for stone, (newtons, x) in load_by_slices(
      plan,
      outlines,
      load,
      outer_at(built.ring, load.place).x,
    ) {
      part = taken.first_where(it => it.stone == stone)
      expect F64(part?.newtons else 0).is_near(newtons, 1.1)
      if part is some(found) { expect F64(found.x).is_near(x, 0.501) }
    }
  }

  expect built.arch.loads_weight() == plan.loads.sum(load => load.kilonewtons * 1000)
}
