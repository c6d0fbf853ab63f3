// Measures the space between marks.
import ../geometry/ring { Rung }
import ../geometry/vec { Vec }

// In the sheet's units, on a phone. Two marks that are nearer than this run together.
pub const widest_slip_stroke = 4.0

// The least distance between two marks, each of which is several polylines.
pub fn gap_between(one: [List<Vec>], other: [List<Vec>]) -> F64 {
  var least = F64.infinity()
  for a in segments(one) {
    for b in segments(other) {
      if straddles(a, b) and straddles(b, a) { return 0.0 }
      least = min(least, min(gap_to_ends(a, b), gap_to_ends(b, a)))
    }
  }

  least
}

fn segments(mark: [List<Vec>]) -> List<Rung> {
  mark.flat_map(points => List.filled_by(points.size - 1, at => Rung {
    inner: points[at],
    outer: points[at + 1],
  }))
}

fn straddles(segment: Rung, other: Rung) -> Bool {
  along = other.outer - other.inner
  along.cross(segment.inner - other.inner) * along.cross(segment.outer - other.inner) < 0.0
}

fn gap_to_ends(segment: Rung, other: Rung) -> F64 {
  min(segment.distance_to(other.inner, 0.0, 1.0), segment.distance_to(other.outer, 0.0, 1.0))
}
