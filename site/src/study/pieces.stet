// The straight pieces of the line as it's drawn.
import ../geometry/vec { Vec }
import ./analysis { Analysis }
import ./reading { Vertex, path }

// A piece that's further than this from both of its stone's rays is dashed.
const max_degrees_from_ray = 3.0

// A line that's drawn more than this many millimetres from the ring has left the stone.
const max_gap = 100.0

pub data Piece { from: Vertex, to: Vertex, is_dashed: Bool }

pub fn pieces_of(shown: Analysis) -> List<Piece> {
  vertices = path(shown.trial.verdict else return [])
  var pieces = List<Piece>()
  for at in 1..vertices.size {
    (from, to) = (vertices[at - 1], vertices[at])

    // A corner is on the forces across both of its stone's joints, so only a cut can stray.
    is_cut = from.is_crossing and to.is_crossing
    is_dashed = is_cut
      and not [from, to].any(end => follows(to.point - from.point, shown.readings[end.joint].force))
    pieces.push(Piece { from, to, is_dashed })
  }

  pieces
}

fn follows(along: Vec, ray: Vec) -> Bool {
  along.cross(ray).abs() <= along.dot(ray).abs() * max_degrees_from_ray.to_radians().tan()
}

// The crossings at the ends of the dashed pieces, each once.
pub fn dashed_ends(pieces: [Piece]) -> List<Vertex> {
  var ends = List<Vertex>()
  for piece in pieces {
    if not piece.is_dashed { continue }
    if ends.last()?.joint != piece.from.joint { ends.push(piece.from) }
    ends.push(piece.to)
  }

  ends
}

// The stones at which a line that fits leaves the ring, which the judge doesn't look at.
pub fn stones_left(shown: Analysis) -> List<Int> {
  claim if not shown.trial.is_accepted() { result.is_empty() }

  if not shown.trial.is_accepted() { return [] }

  var stones = List<Int>()
  for piece in pieces_of(shown) {
    if stones.last() == piece.from.joint { continue }
    if shown.masonry.ring.is_left_by(piece.from.point, piece.to.point, max_gap) {
      stones.push(piece.from.joint)
    }
  }

  stones
}
