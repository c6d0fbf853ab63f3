import ../geometry/compass { circular, pointed }
import ../geometry/curve { follow }
import ../geometry/ring { Shape }
import ../geometry/vec { pi }
import ./assorted { curve_through, random_study, wedge }
import ./built { arch_of, masonry_of }
import ./slices { is_within, measure, spans }

fn semicircle() -> Study { Study { shape: circular(3000.0, 500.0, 90.0, 0.0) } }

test "the stones weigh what the ring does, however many there are" {
  count = each(3..=41)
  expected = pi / 2.0 * (3.5 * 3.5 - 3.0 * 3.0) * 22_000.0
  total = arch_of(Study { ..semicircle(), stone_count: count }).total_weight()

  // The handles are rounded to a millimetre, and each stone to a newton.
  expect (F64(total) / expected - 1.0).abs() < 0.001
  expect (total - arch_of(semicircle()).total_weight()).abs() <= (count + 15) / 2
}

test "a stone's weight acts at its centroid" {
  // The centroid of a 60° sector of this ring is 3110 mm out, and the first is 30° above level.
  stones = arch_of(Study { ..semicircle(), stone_count: 3 }).stones
  expect stones.map(stone => stone.x) == [-2693, 0, 2693]
}

test "a load hangs from one stone, even at a joint or a springing" {
  loads = [0, 249, 250, 500, 1000].map(place => Load { place, kilonewtons: 2 })
  hung = arch_of(Study { ..semicircle(), stone_count: 4, loads }).loads
  expect hung.map(load => (load.stone, load.x))
    == [(0, -3000), (0, -2128), (1, -2121), (2, 0), (3, 3000)]
}

test "a lopsided ring's stones have the weights and centres of their trapezia, in each material" {
  (material, density) = each(
    (Material.tuff, 14),
    (Material.brick, 18),
    (Material.sandstone, 22),
    (Material.granite, 27),
  )
  loaded = arch_of(Study { shape: wedge, stone_count: 3, material })
  expect loaded.stones.map(stone => (stone.newtons, stone.x))
    == [(800 * density, -1917), (1200 * density, 56), (1600 * density, 2042)]
  expect loaded.joints.map(joint => (joint.inner.x, joint.inner.y, joint.outer.x, joint.outer.y))
    == [
      (-3000, 1000, -3000, 1300), (-1000, 1000, -1000, 1500), (1000, 1000, 1000, 1700),
      (3000, 1000, 3000, 1900),
    ]
}

// The area of the part of a quarter circle that's beyond `offset` from its centre, and its moment
// about that centre.
fn half_segment(radius: F64, offset: F64) -> (F64, F64) {
  height = (radius * radius - offset * offset).sqrt()
  (
    (radius * radius * (offset / radius).acos() - offset * height) / 2.0,
    height * height * height / 3.0,
  )
}

test "each half of a pointed ring has the weight and the centre of its two circles" {
  (outer, inner) = (half_segment(4.55, 1.5), half_segment(4.0, 1.5))
  (area, moment) = (outer.0 - inner.0, outer.1 - inner.1)
  count = each(4, 14, 40)
  stones = arch_of(Study { shape: pointed(4000.0, 550.0, 1500.0), stone_count: count }).stones
  for (half, side) in [(stones[..count / 2], -1.0), (stones[count / 2..], 1.0)] {
    newtons = F64(half.sum(stone => stone.newtons))
    centre = F64(half.sum(stone => stone.newtons * stone.x)) / newtons
    expect (newtons / (area * 22_000.0)).is_near(1.0, 0.001)
    expect centre.is_near(side * (moment / area - 1.5) * 1000.0, 1.0)
  }
}

test "on any ring, each stone has the weight and the centre of what's drawn" (seed: u32) {
  plan = random_study(seed)
  built = masonry_of(plan)
  for at, weight in built.arch.stones {
    (area, centre) = measure(built.stones[at].outline)
    expect weight.newtons > 0
    expect F64(weight.newtons)
      .is_near(area * F64(plan.material.kilonewtons_per_cubic_metre) * 1000.0, 0.501)
    expect F64(weight.x).is_near(centre, 0.501)
  }
}

test "on any ring, a point between the curves is in one stone, and any other is in none" (
  seed: u32,
) {
  plan = random_study(seed)
  stones = masonry_of(plan).stones
  band = follow(plan.shape.inner) + follow(plan.shape.outer).reversed()
  for step in -100..=100 {
    x = F64(step) * 42.0 + 0.37
    pieces = stones.flat_map(stone => spans(stone.outline, x))
    var levels = (pieces + spans(band, x)).flat_map(((low, high)) => [low, high])
    levels.sort_with((a, b) => a < b)
    for at in 1..levels.size {
      if levels[at] - levels[at - 1] < 1e-6 { continue }
      y = (levels[at - 1] + levels[at]) / 2.0
      covering = pieces.count(((low, high)) => low < y < high)
      expect covering == if is_within(band, Vec(x, y)) { 1 } else { 0 }
    }
  }
}

test "on any ring, each joint has its two stones on the sides that the judge supposes" (seed: u32) {
  built = masonry_of(random_study(seed))
  for at, stone in built.stones {
    for (joint, side) in [(at, 1.0), (at + 1, -1.0)] {
      // Looking outward along a joint, the later stone is on the right.
      bed = built.bed(joint)
      onward = Vec(bed.outer.y - bed.inner.y, bed.inner.x - bed.outer.x).with_length(1.0)
      expect is_within(stone.outline, bed.middle() + onward * side)
      expect not is_within(stone.outline, bed.middle() - onward * side)
    }
  }
}

test "on any ring, a load's hook is on the underside of the stone that carries it" (
  seed: u32,
  place: Place,
) {
  built = masonry_of(Study { ..random_study(seed), loads: [Load { place, kilonewtons: 7 }] })
  (hung, hook) = (built.arch.loads[0], hook_at(built.ring, place))
  outline = built.stones[hung.stone].outline
  edges =
    List.filled_by(outline.size / 2 - 1, at => Rung { inner: outline[at], outer: outline[at + 1] })
  expect edges.any(edge => edge.distance_to(hook, 0.0, 1.0) < 1e-6)
  expect F64(hung.x).is_near(hook.x, 0.501)
}

// A level strip that's as thin as a ring may be, with `step` millimetres between its handles.
fn strip(step: Int) -> Shape {
  Shape {
    inner: curve_through(List.filled_by(7, at => (step * at, 1000))),
    outer: curve_through(List.filled_by(7, at => (step * at, 1050))),
  }
}

test "a ring that's too short for its stones to weigh anything isn't built" {
  expect build(Study { shape: strip(4), stone_count: 41, material: :tuff }) is none
}

test "however short a ring is, each stone that's built weighs something" {
  for step in 1..=40 {
    for stone_count in 3..=41 {
      built = build(Study { shape: strip(step), stone_count, material: :tuff })
      if built is some(made) { expect made.arch.stones.all(stone => stone.newtons > 0) }

      // Anything over 10 cm long can be built.
      if step * 6 > 100 { expect built is not none }
    }
  }
}
