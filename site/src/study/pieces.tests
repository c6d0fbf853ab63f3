import ./analysis { analyse }
import ./assorted { random_study }
import ./pins { Pin }
import ./study { Study }

fn analysed(plan: Study) -> Analysis { analyse(plan) else panic("the shape is sound") }

// This measures every piece, including those that end at a corner.
fn is_dashed_rightly(shown: Analysis, piece: Piece) -> Bool {
  along = piece.to.point - piece.from.point
  if along.length() < 1e-6 { return not piece.is_dashed }

  stone = piece.from.joint
  is_near_a_ray = shown.readings[stone..=stone + 1].any(joint => {
    degrees = along.angle_to(joint.force).abs().to_degrees()
    degrees <= 3.0 or degrees >= 177.0
  })

  piece.is_dashed != is_near_a_ray
}

test "wherever the pins are on any ring, a piece is solid just when it's within 3° of a ray" (
  seed: u32,
  a: Pin,
  b: Pin,
  c: Pin,
) {
  shown = analysed(Study { ..random_study(seed), pins: [a, b, c] })
  pieces = pieces_of(shown)
  expect pieces.all(piece => is_dashed_rightly(shown, piece))

  points = shown.path()
  expect pieces.size == max(points.size - 1, 0)
  for at, piece in pieces {
    expect [piece.from.point, piece.to.point] == points[at..=at + 1]
  }
}
