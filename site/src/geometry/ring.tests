import ../study/assorted { random_study }
import ../study/built { masonry_of }
import ../study/slices { is_within }
import ./compass { circular }

fn semicircle() -> Shape { circular(3000.0, 500.0, 90.0, 0.0) }

test "handles on two circles give those circles, with rungs that point at the centre" {
  ring = Ring.from_shape(semicircle()) else panic("it's sound")
  for rung in ring.rungs {
    expect (rung.inner.length() - 3000.0).abs() < 1.0
    expect (rung.inner.with_length(3500.0) - rung.outer).length() < 1.0
  }

  expect ring.rung_at(0.25).inner.rounded() == Point { x: -2121, y: 2121 }
}

test "curves that cross, touch or leave the sheet make no ring" {
  var shape = semicircle()
  shape.outer[3].y = each(2500, 3000, 3040, 4701)
  expect Ring.from_shape(shape) is none
}

test "a handle that's on top of its neighbour, or past it, makes no ring" {
  var shape = semicircle()
  shape.inner[1] = semicircle().inner[each(0, 2, 3)]
  expect Ring.from_shape(shape) is none
}

test "a figure of eight crosses itself, and a square doesn't" {
  (a, b, c, d) = (Vec(0.0, 0.0), Vec(1.0, 0.0), Vec(1.0, 1.0), Vec(0.0, 1.0))
  expect crosses_itself([a, b, d, c]) and not crosses_itself([a, b, c, d])
}

test "a piece leaves a ring by its furthest point, which needn't be an end" {
  // The faces have radii of 3 m and 3.6 m, and these chords have their ends on the centre line.
  band = Ring.from_shape(circular(3000.0, 600.0, 90.0, 0.0)) else panic("it's sound")
  (height, is_left) = each((2898.0, true), (2902.0, false))
  half = (3300.0 * 3300.0 - height * height).sqrt()
  expect band.is_left_by(Vec(-half, height), Vec(half, height), 100.0) == is_left
  expect band.is_left_by(Vec(0.0, 3300.0), Vec(0.0, 6600.0 - height), 100.0) == is_left
  expect not band.is_left_by(Vec(0.0, 3300.0), Vec(0.0, 3300.0), 100.0)
}

test "on any ring, a stone encloses just the points that a slice finds in it" (seed: u32) {
  stones = masonry_of(random_study(seed)).stones
  for stone in stones {
    for other in stones {
      point = stone.centre.toward(other.centre, 0.37)
      expect encloses(stone.outline, point) == is_within(stone.outline, point)
    }
  }
}

test "a point that's exactly on the joint between two blocks is in just one of them" {
  blocks = [-1.0, 0.0].map(x => [Vec(x, 0.0), Vec(x + 1.0, 0.0), Vec(x + 1.0, 1.0), Vec(x, 1.0)])
  expect blocks.map(block => encloses(block, Vec(0.0, 0.5))) == [true, false]
}
