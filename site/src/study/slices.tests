// Measures outlines in upright slices, which shares nothing with how the page weighs a stone.
import ../geometry/vec { Vec }
import ./study { Load, Study }

// The stretches of the vertical at x that are inside an outline, from the lowest up.
pub fn spans(outline: [Vec], x: F64) -> List<(F64, F64)> {
  var heights = List<F64>()
  for at, from in outline {
    to = outline[(at + 1) % outline.size]
    if (from.x <= x) != (to.x <= x) {
      heights.push(from.y + (to.y - from.y) * (x - from.x) / (to.x - from.x))
    }
  }

  heights.sort_with((a, b) => a < b)
  List.filled_by(heights.size / 2, at => (heights[2 * at], heights[2 * at + 1]))
}

pub fn is_within(outline: [Vec], point: Vec) -> Bool {
  spans(outline, point.x).any(((low, high)) => low <= point.y <= high)
}

// Which outline is highest on the vertical at x, and how high that is.
pub fn uppermost(outlines: [List<Vec>], x: F64) -> (Int, F64)? {
  var tops = List<(Int, F64)>()
  for at, outline in outlines {
    if spans(outline, x).last() is some((_, high)) { tops.push((at, high)) }
  }

  tops.max_by(it => it.1)
}

// An outline's area in square metres, and the x of its centre in millimetres. From one corner to
// the next its depth changes steadily, so two slices at Gauss's points give both exactly.
pub fn measure(outline: [Vec]) -> (F64, F64) {
  var xs = outline.map(corner => corner.x)
  xs.sort_with((a, b) => a < b)

  var area = 0.0, moment = 0.0
  for at in 1..xs.size {
    half = (xs[at] - xs[at - 1]) / 2.0
    for side in [-1.0, 1.0] {
      x = xs[at - 1] + half + side * half / 3.0.sqrt()
      for (low, high) in spans(outline, x) {
        area += (high - low) * half
        moment += (high - low) * half * x
      }
    }
  }

  (area / 1e6, moment / area)
}

// The height of the fill's surface. With no fill, it's below everything.
fn surface_of(plan: Study, outlines: [List<Vec>]) -> F64 {
  if not plan.fill.is_on { return -F64.infinity() }
  highest = outlines.flat_map(it => it.map(corner => corner.y)).max() else panic("there are stones")
  highest + 10.0 * F64(plan.fill.depth_centimetres)
}

// Adds up strips from one x to the next, which have to include every x where `height_at` changes
// its slope. Each stone gets the area that it's uppermost under, and the x of that area's centre.
fn sum_strips(
  outlines: [List<Vec>],
  take xs: List<F64>,
  height_at: fn(Vec) -> F64,
) -> List<(F64, F64)> {
  xs.sort_with((a, b) => a < b)
  var sums = List.filled(outlines.size, (0.0, 0.0))
  for at in 1..xs.size {
    half = (xs[at] - xs[at - 1]) / 2.0
    for side in [-1.0, 1.0] {
      x = xs[at - 1] + half + side * half / 3.0.sqrt()
      (stone, y) = uppermost(outlines, x) else continue
      sums[stone].0 += height_at(Vec(x, y)) * half
      sums[stone].1 += height_at(Vec(x, y)) * half * x
    }
  }

  sums.map(((area, moment)) => (area, if area > 0.0 { moment / area } else { 0.0 }))
}

// The newtons of fill on each stone, and the x at which they act.
pub fn fill_by_slices(plan: Study, outlines: [List<Vec>]) -> List<(F64, F64)> {
  surface = surface_of(plan, outlines)
  var xs = outlines.flat_map(it => it.map(corner => corner.x))
  for outline in outlines {
    // With the outline on its side, a vertical finds where the surface cuts it.
    for (from, to) in spans(outline.map(it => Vec(it.y, it.x)), surface) { xs.extend([from, to]) }
  }

  density = F64(plan.fill.kilonewtons_per_cubic_metre) / 1000.0
  sum_strips(outlines, xs, top => max(surface - top.y, 0.0) * density)
}

// The newtons that each stone takes of a load that stands on the vertical at x, and where they act.
pub fn load_by_slices(plan: Study, outlines: [List<Vec>], load: Load, x: F64) -> List<(F64, F64)> {
  xs = outlines.flat_map(it => it.map(corner => corner.x))
  newtons = F64(load.kilonewtons) * 1000.0

  // The vertical may only graze a corner, so this looks a hair to each side, and prefers the right.
  sides = [1e-7, -1e-7].filter_map(hair => uppermost(outlines, x + hair))
  floor = sides.map(it => it.1).max() else panic("the load is over the ring")
  half = min(
    (surface_of(plan, outlines) - floor) / 2.0,
    min(x - (xs.min() else x), (xs.max() else x) - x),
  )

  if half < 1e-6 {
    under = sides.first_where(it => it.1 > floor - 1e-3)?.0
    return List.filled_by(outlines.size, stone => (if stone == under { newtons } else { 0.0 }, x))
  }

  ends = xs.filter(it => (it - x).abs() < half) + [x - half, x + half]
  sum_strips(outlines, ends, _ => newtons / (2.0 * half))
}

test "a notched square has the area and the centre that are worked out by hand" {
  // A 3 m square, less a 2 m by 1 m notch in its right side.
  outline = [(0, 0), (3, 0), (3, 1), (1, 1), (1, 2), (3, 2), (3, 3), (0, 3)].map(
    ((x, y)) => Vec(F64(x), F64(y)) * 1000.0
  )
  expect measure(outline).0.is_near(7.0, 1e-9) and measure(outline).1.is_near(9500.0 / 7.0, 1e-6)
  expect spans(outline, 2000.0) == [(0.0, 1000.0), (2000.0, 3000.0)]
}
