import ../study/assorted { random_study }
import ../study/built { masonry_of }
import ../study/slices { uppermost }

fn block(left: F64, bottom: F64, right: F64, top: F64) -> List<Vec> {
  [Vec(left, bottom), Vec(right, bottom), Vec(right, top), Vec(left, top)]
}

// The first block sticks out from under the second, and the last two are side by side.
fn steps() -> Skyline {
  Skyline.over([block(0.0, 0.0, 6.0, 1.0), block(1.0, 1.0, 3.0, 2.0), block(3.0, 1.0, 5.0, 2.0)])
}

test "the top is the uppermost stone's, from the leftmost point to the rightmost" {
  expect steps().ledges.map(it => (it.stone, it.left.x, it.right.x, it.left.y))
    == [(0, 0.0, 1.0, 1.0), (1, 1.0, 3.0, 2.0), (2, 3.0, 5.0, 2.0), (0, 5.0, 6.0, 1.0)]
  expect (steps().leftmost(), steps().rightmost(), steps().highest) == (0.0, 6.0, 2.0)
}

test "a vertical lands on the higher side of a step, and on the right of a joint" {
  expect [0.0, 1.0, 2.0, 3.0, 5.0, 6.0].map(x => steps().landing(x).stone) == [0, 1, 1, 2, 2, 0]
}

test "a slope is cut where it passes a level, or the ends of a width" {
  gable = Skyline.over([[Vec(-4.0, 0.0), Vec(4.0, 0.0), Vec(0.0, 2.0)]])
  expect gable.below(0.5).map(it => (it.left.x, it.right.x)) == [(-4.0, -3.0), (3.0, 4.0)]
  expect gable.below(0.0).is_empty() and gable.below(2.0) == gable.ledges
  expect gable.between(-1.0, 2.0).map(it => (it.left.y, it.right.y)) == [(1.5, 2.0), (2.0, 1.0)]
}

test "on any ring, the top has no gap or overlap, and is where a slice finds it" (seed: u32) {
  outlines = masonry_of(random_study(seed)).stones.map(stone => stone.outline)
  (top, corners) = (Skyline.over(outlines), outlines.flat_map(outline => outline))
  expect top.leftmost() == corners.map(it => it.x).min()
  expect top.rightmost() == corners.map(it => it.x).max()
  expect top.highest == corners.map(it => it.y).max()

  for at, ledge in top.ledges {
    if at > 0 { expect ledge.left.x == top.ledges[at - 1].right.x }
    if ledge.width() < 1e-3 { continue }

    (stone, y) = uppermost(outlines, ledge.middle().x) else panic("the ring has no gap")
    landing = top.landing(ledge.middle().x)
    expect ledge.stone == stone and ledge.middle().y.is_near(y, 1e-4)
    expect landing.stone == stone and landing.point.y.is_near(y, 1e-4)
  }
}
