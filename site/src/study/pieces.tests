import ../search/search { Goal }
import ../search/showing { Showing }
import ./assorted { random_filled, random_study }
import ./built { analysed }
import ./pins { Pin }
import ./presets { Preset }
import ./slices { is_within }
import ./study { Study }

// This measures every piece, including those that end at a corner.
fn is_dashed_rightly(shown: Analysis, piece: Piece) -> Bool {
  along = piece.to.point - piece.from.point
  if along.length() < 1e-6 { return not piece.is_dashed }

  stone = piece.from.joint
  is_near_a_ray = shown.readings[stone..=stone + 1].any(joint => {
    degrees = along.angle_to(joint.force).abs().to_degrees()
    degrees <= 3.0 or degrees >= 177.0
  })

  piece.is_dashed != is_near_a_ray
}

test "wherever the pins are on any ring, a piece is solid just when it's within 3° of a ray" (
  seed: u32,
  a: Pin,
  b: Pin,
  c: Pin,
) {
  shown = analysed(Study { ..each(random_study(seed), random_filled(seed)), pins: [a, b, c] })
  pieces = pieces_of(shown)
  expect pieces.all(piece => is_dashed_rightly(shown, piece))

  points = shown.path()
  expect pieces.size == max(points.size - 1, 0)
  for at, piece in pieces {
    expect [piece.from.point, piece.to.point] == points[at..=at + 1]
  }
}

// This goes by the stones' outlines, and shares nothing with how the ring measures a gap.
fn gap_to_stones(shown: Analysis, point: Vec) -> F64 {
  var least = F64.infinity()
  for stone in shown.masonry.stones {
    if is_within(stone.outline, point) { return 0.0 }
    for at, from in stone.outline {
      edge = stone.outline[(at + 1) % stone.outline.size] - from
      if edge.length() == 0.0 { continue }
      foot = from + edge * ((point - from).dot(edge) / edge.dot(edge)).clamp(0.0, 1.0)
      least = min(least, (point - foot).length())
    }
  }

  least
}

// The widest gap in each stone, measured every 10 mm or less. The true one can be 5 mm more.
fn widest_gaps(shown: Analysis) -> List<F64> {
  var widest = List.filled(shown.study.stone_count, 0.0)
  for piece in pieces_of(shown) {
    (from, to, stone) = (piece.from.point, piece.to.point, piece.from.joint)
    steps = ((to - from).length() / 10.0).ceil().to_int_clamped(1)
    for step in 0..=steps {
      gap = gap_to_stones(shown, from.toward(to, F64(step) / F64(steps)))
      widest[stone] = max(widest[stone], gap)
    }
  }

  widest
}

type FewStones = Int where 3 <= it <= 8

test "a line that fits leaves just those stones where it's over 10 cm from the ring" (
  seed: u32,
  count: FewStones,
  goal: Goal,
) {
  plan = Study { ..random_study(seed), stone_count: count, friction: 100 }
  shown = Showing(analysed(plan)).searched(goal).analysis
  if not shown.trial.is_accepted() { return }

  left = stones_left(shown)
  for stone, gap in widest_gaps(shown) {
    if gap > 100.25 { expect left.count(it => it == stone) == 1 }
    if gap < 95.0 { expect not left.has(stone) }
  }
}

test "a line can leave the stone in the middle of a piece, whose ends are both inside" {
  shape = Preset.semicircle.shape().with_thickness(100.0)
  shown = analysed(Study { shape, stone_count: 3 })
  expect widest_gaps(shown)[0].is_near(110.0, 5.0) and stones_left(shown) == [0, 1, 2]
  expect pieces_of(shown)
    .filter(it => it.from.joint == 0)
    .all(it => gap_to_stones(shown, it.to.point) < 100.0)
}
