// The top of the ring, as it's seen from above. Whatever presses straight down rests on this.
import ./vec { Vec }

// Heights that are nearer than this many millimetres differ only by floating point's rounding.
const hair = 1e-6

// A straight piece of one stone's top.
pub data Ledge { stone: Int, left: Vec, right: Vec }

pub fn Ledge.width(self) -> F64 { @right.x - @left.x }

pub fn Ledge.middle(self) -> Vec { @left.toward(@right, 0.5) }

fn Ledge.at(self, x: F64) -> Vec { Vec(x, @left.toward(@right, (x - @left.x) / @width()).y) }

// This is none if the part has no width.
fn Ledge.part(self, from: F64, to: F64) -> Ledge? {
  (start, end) = (max(from, @left.x), min(to, @right.x))
  if start < end { Ledge { stone: @stone, left: @at(start), right: @at(end) } } else { none }
}

fn Ledge.part_below(self, level: F64) -> Ledge? {
  if min(@left.y, @right.y) >= level { return none }
  if max(@left.y, @right.y) <= level { return self }

  shore = @left.toward(@right, (level - @left.y) / (@right.y - @left.y)).x
  if @left.y < level { @part(@left.x, shore) } else { @part(shore, @right.x) }
}

// The ledges run from the ring's leftmost point to its rightmost, with no gap or overlap. There's
// a step between two of them at the edge of an overhang.
pub type Skyline { ledges: List<Ledge>, pub readonly highest: F64 }

// Each outline goes anticlockwise, and is joined to the next.
pub fn Skyline.over(outlines: [List<Vec>]) -> Skyline {
  edges = upward_edges(outlines)
  var ends = edges.flat_map(edge => [edge.left.x, edge.right.x])
  ends.sort_with((a, b) => a < b)

  // Edges don't cross, so one of them is uppermost all the way from one end to the next.
  var tops: List<Ledge?> = List.filled(ends.size, none), highest = -F64.infinity()
  for edge in edges {
    highest = max(highest, max(edge.left.y, edge.right.y))
    for at in ends.partition_point(x => x < edge.left.x)..ends.partition_point(
      x => x < edge.right.x
    ) {
      piece = edge.part(ends[at], ends[at + 1]) else continue
      is_covered = tops[at] is some(other) and other.middle().y > piece.middle().y
      if not is_covered { tops[at] = piece }
    }
  }

  Skyline { ledges: tops.filter_map(top => top), highest }
}

// The edges that have their stone beneath them.
fn upward_edges(outlines: [List<Vec>]) -> List<Ledge> {
  var edges = List<Ledge>()
  for stone, outline in outlines {
    for at, right in outline {
      left = outline[(at + 1) % outline.size]
      if left.x < right.x { edges.push(Ledge { stone, left, right }) }
    }
  }

  edges
}

pub fn Skyline.leftmost(self) -> F64 { @ledges[0].left.x }

pub fn Skyline.rightmost(self) -> F64 { @ledges[@ledges.size - 1].right.x }

pub fn Skyline.between(self, from: F64, to: F64) -> List<Ledge> {
  @ledges.filter_map(ledge => ledge.part(from, to))
}

pub fn Skyline.below(self, level: F64) -> List<Ledge> {
  @ledges.filter_map(ledge => ledge.part_below(level))
}

// Where a vertical first meets the ring.
pub data Landing { stone: Int, point: Vec }

// A vertical that's exactly at a joint lands on the stone on its right.
pub fn Skyline.landing(self, x: F64) -> Landing {
  require @leftmost() - hair <= x <= @rightmost() + hair

  first = @ledges.partition_point(ledge => ledge.right.x < x - hair)
  end = @ledges.partition_point(ledge => ledge.left.x <= x + hair)
  landings = @ledges[first..end].map(ledge => Landing {
    stone: ledge.stone,
    point: Vec(x, ledge.at(x.clamp(ledge.left.x, ledge.right.x)).y),
  })

  top = landings.map(it => it.point.y).max() else panic("the ledges have no gap")
  landings.last_where(it => it.point.y >= top - hair) else panic("one is the top")
}
