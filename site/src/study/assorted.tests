// Studies for the tests to try.
import random { Rng }
import ../geometry/curve { Curve, handle_count }
import ../geometry/ring { Face, Ring, Shape }
import ../geometry/vec { Vec }
import ./pins { Pin, whole }
import ./presets { Preset }
import ./study {
  Fill, Load, Material, Study, max_load_kilonewtons, max_loads, max_stones, min_stones,
}
import ../statics/arch

// A small brick arch with 150 kN on its left springing. With a pin on that springing, rounding once
// threw the safest line out of the ring.
pub const heavy_footed = Study {
  shape: Shape {
    inner: curve_through([
      (-614, 269), (-556, 510), (-328, 692), (0, 759), (328, 692), (556, 510), (614, 269),
    ]),
    outer: curve_through([
      (-765, 253), (-692, 576), (-409, 821), (0, 911), (409, 821), (692, 576), (765, 253),
    ]),
  },
  stone_count: 25,
  material: :brick,
  friction: 60,
  loads: [Load { place: 0, kilonewtons: 150 }],
  pins: [
    Pin { place: 0, across: 681 },
    Pin { place: 500, across: 326 },
    Pin { place: 1000, across: 362 },
  ],
}

// A level beam, 6 m long, that deepens steadily from 300 mm on the left to 900 mm on the right.
pub const wedge = Shape {
  inner: curve_through(List.filled_by(7, at => (1000 * at - 3000, 1000))),
  outer: curve_through(List.filled_by(7, at => (1000 * at - 3000, 1300 + 100 * at))),
}

// Nearly as wide and as tall as the sheet, and nearly solid.
pub const massive = Shape {
  inner: curve_through([(-100, 0), (-87, 50), (-50, 87), (0, 100), (50, 87), (87, 50), (100, 0)]),
  outer: curve_through([
    (-4150, 0), (-3700, 2300), (-2150, 4000), (0, 4650), (2150, 4000), (3700, 2300), (4150, 0),
  ]),
}

// The heaviest stones under the heaviest fill, with as many copies of a load as there can be.
pub fn heaviest_arch(load: Load) -> Study {
  Study {
    shape: massive,
    stone_count: max_stones,
    material: :granite,
    friction: 100,
    fill: Fill { is_on: true, depth_centimetres: 150, kilonewtons_per_cubic_metre: 27 },
    loads: List.filled(max_loads, load),
  }
}

pub fn curve_through(handles: [(Int, Int)]) -> Curve {
  handles.map(((x, y)) => arch.Point { x, y })
}

// Any preset, from a sixth of its size up, at any thickness and with some handles dragged. Small
// rings and loads on a springing come often, since they're the hardest to search.
pub fn random_study(seed: Int) -> Study {
  var rng = random.new(seed)
  Study {
    shape: random_shape(edit rng),
    stone_count: min_stones + rng.below(max_stones - min_stones + 1),
    material: Material.all[rng.below(Material.all.size)],
    friction: 5 + max(rng.below(96), rng.below(96)),
    loads: List.filled_by(rng.below(1 + rng.below(max_loads + 1)), _ => random_load(edit rng)),
  }
}

// The same ring under any fill, with most of its loads on top. Half of them have a surface that's
// no higher than the crown.
pub fn random_filled(seed: Int) -> Study {
  var rng = random.new(seed + 1), plan = random_study(seed)
  steps = if rng.below(2) == 0 { rng.below(31) } else { -rng.below(1 + rng.below(61)) }
  plan.fill = Fill {
    is_on: true,
    depth_centimetres: 5 * steps,
    kilonewtons_per_cubic_metre: 5 + rng.below(23),
  }

  for edit load in plan.loads {
    if rng.below(4) > 0 { load.mounting = :on_top }
  }

  plan
}

// A thin beam that's straight or nearly so. These need by far the most thrust for their weight.
pub fn random_lintel(seed: Int) -> Study {
  var rng = random.new(seed)
  (step, depth) = (300 + rng.below(1001), 60 + rng.below(200))
  (camber, slope, lean) = (rng.below(12), rng.below(2) * rng.below(300), rng.below(depth / 5))
  level = List.filled_by(handle_count, at => 1000 + at * slope + at * (6 - at) * camber)
  shape = Shape {
    inner: curve_through(List.filled_by(handle_count, at => ((at - 3) * step, level[at]))),
    outer: curve_through(
      List.filled_by(handle_count, at => ((at - 3) * (step + lean), level[at] + depth))
    ),
  }

  Study { ..random_study(seed), shape }
}

fn random_shape(edit rng: Rng) -> Shape {
  loop {
    preset = Preset.all[rng.below(Preset.all.size)]
    thick = preset.shape().with_thickness(F64(100 + rng.below(1101)))
    size = min(1.0, 1.0 / 6.0 + 1.2 * rng.float())
    var plan = Study { shape: scaled(thick, size) }
    for _ in 0..rng.below(6) {
      by = Vec(rng.float() - 0.5, rng.float() - 0.5) * (900.0 * size)
      faces: List<Face> = if rng.below(2) == 0 { Face.all } else { [Face.all[rng.below(2)]] }
      plan = plan.reshaped(faces, rng.below(handle_count), by.rounded(), rng.below(2) == 0)
    }

    if Ring.from_shape(plan.shape) is not none { return plan.shape }
  }
}

fn scaled(shape: Shape, size: F64) -> Shape {
  Shape {
    inner: shape.inner.map(point => (Vec.at(point) * size).rounded()),
    outer: shape.outer.map(point => (Vec.at(point) * size).rounded()),
  }
}

fn random_load(edit rng: Rng) -> Load {
  Load {
    place: if rng.below(3) == 0 { rng.below(2) * whole } else { rng.below(whole + 1) },
    kilonewtons: 1 + rng.below(max_load_kilonewtons),
  }
}
