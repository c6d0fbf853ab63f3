import ../geometry/compass { circular }
import ../geometry/vec { pi }

fn semicircle() -> Study { Study { shape: circular(3000.0, 500.0, 90.0, 0.0) } }

fn arch_of(plan: Study) -> Arch { build(plan)?.arch else panic("the shape is sound") }

test "the stones weigh what the ring does, however many there are" {
  count = each(3..=41)
  expected = pi / 2.0 * (3.5 * 3.5 - 3.0 * 3.0) * 22_000.0
  total = arch_of(Study { ..semicircle(), stone_count: count }).total_weight()

  // The handles are rounded to a millimetre, and each stone to a newton.
  expect (F64(total) / expected - 1.0).abs() < 0.001
  expect (total - arch_of(semicircle()).total_weight()).abs() <= (count + 15) / 2
}

test "a stone's weight acts at its centroid" {
  // The centroid of a 60° sector of this ring is 3110 mm out, and the first is 30° above level.
  stones = arch_of(Study { ..semicircle(), stone_count: 3 }).stones
  expect stones.map(stone => stone.x) == [-2693, 0, 2693]
}

test "a load hangs from one stone, even at a joint or a springing" {
  loads = [0, 249, 250, 500, 1000].map(place => Load { place, kilonewtons: 2 })
  hung = arch_of(Study { ..semicircle(), stone_count: 4, loads }).loads
  expect hung.map(load => (load.stone, load.x))
    == [(0, -3000), (0, -2128), (1, -2121), (2, 0), (3, 3000)]
}
