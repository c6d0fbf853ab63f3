// The band of masonry between the inner and the outer curve.
import ../statics/arch { Point }
import ./curve { Curve, follow, handle_count }
import ./vec { Vec }

// An arch has to fit on the drawing sheet, and be thick enough to see. These are in millimetres.
pub const max_reach = 4200
pub const max_height = 4700
const min_local_thickness = 50.0

// Weights are whole newtons, so the stones of a much shorter ring could weigh nothing.
const min_length = 100.0

pub type Face = inner | outer

pub data Shape { inner: Curve, outer: Curve }

pub fn Shape.handle(self, face: Face, index: Int) -> Point {
  if face == :inner { @inner[index] } else { @outer[index] }
}

pub fn Shape.pair(self, index: Int) -> Rung {
  Rung { inner: Vec.at(@inner[index]), outer: Vec.at(@outer[index]) }
}

// The mean distance between the two curves' handles.
pub fn Shape.thickness(self) -> F64 {
  var total = 0.0
  for index in 0..handle_count { total += (@pair(index).outer - @pair(index).inner).length() }
  total / F64(handle_count)
}

// The same centre line, with more or less stone round it.
pub fn Shape.with_thickness(self, thickness: F64) -> Shape {
  factor = thickness / @thickness()
  pairs = List.filled_by(handle_count, index => @pair(index))
  inner = pairs.map(pair => pair.middle().toward(pair.inner, factor))
  outer = pairs.map(pair => pair.middle().toward(pair.outer, factor))

  // A sloping springing grows downward, so the arch is lifted to keep that on the sheet.
  var lift = Vec(0.0, 0.0)
  for handle in inner + outer { lift.y = max(lift.y, -handle.y) }
  Shape {
    inner: inner.map(handle => (handle + lift).rounded()),
    outer: outer.map(handle => (handle + lift).rounded()),
  }
}

// A straight cut across the ring.
pub data Rung { inner: Vec, outer: Vec }

pub fn Rung.middle(self) -> Vec { @inner.toward(@outer, 0.5) }

// How far across the rung a point is, from 0 at the inner end to 1 at the outer.
pub fn Rung.fraction_at(self, point: Vec) -> F64 {
  along = @outer - @inner
  (point - @inner).dot(along) / along.dot(along)
}

// The distance to the part of the rung's line that's between two fractions.
pub fn Rung.distance_to(self, point: Vec, low: F64, high: F64) -> F64 {
  (@inner.toward(@outer, @fraction_at(point).clamp(low, high)) - point).length()
}

// A ladder of close rungs that never folds or crosses itself, so it can be cut into any number of
// stones. Each rung's place is how far along the centre line it is, from 0 to 1.
pub type Ring { pub readonly rungs: List<Rung>, places: List<F64> }

// This is none if nothing could be built to the shape.
pub fn Ring.from_shape(shape: Shape) -> Ring? {
  if not (shape.inner + shape.outer).all(point => is_on_sheet(Vec.at(point))) { return none }
  if shape.inner[0].x >= shape.inner[handle_count - 1].x { return none }

  (inner, outer) = (follow(shape.inner), follow(shape.outer))
  rungs = List.filled_by(inner.size, at => Rung { inner: inner[at], outer: outer[at] })
  if not is_sound(rungs) { return none }

  var distances: List<F64> = [0.0], length = 0.0
  for at in 1..rungs.size {
    length += (rungs[at].middle() - rungs[at - 1].middle()).length()
    distances.push(length)
  }

  if length < min_length { return none }
  Ring { rungs, places: distances.map(distance => distance / length) }
}

pub fn Ring.rung_at(self, place: F64) -> Rung {
  next = @places.partition_point(other => other < place).clamp(1, @places.size - 1)
  fraction = (place - @places[next - 1]) / (@places[next] - @places[next - 1])
  (from, to) = (@rungs[next - 1], @rungs[next])
  Rung {
    inner: from.inner.toward(to.inner, fraction),
    outer: from.outer.toward(to.outer, fraction),
  }
}

// An outline has a rung at each end. The first closes it, and the other is half way round.
pub spec fn runs_between(outline: [Vec], first: Rung, last: Rung) -> Bool {
  half = outline.size / 2
  half >= 2
    and identical(outline[0], first.inner)
    and identical(outline[half - 1], last.inner)
    and identical(outline[half], last.outer)
    and identical(outline[outline.size - 1], first.outer)
}

// The outline of the part between two places.
pub fn Ring.outline_between(self, from: F64, to: F64) -> List<Vec> {
  claim runs_between(result, @rung_at(from), @rung_at(to))

  var part: List<Rung> = [@rung_at(from)]
  for at, place in @places {
    if from < place < to { part.push(@rungs[at]) }
  }

  part.push(@rung_at(to))
  outline_of(part)
}

// Whether any point of a straight piece is further than `limit` from the stone.
pub fn Ring.is_left_by(self, from: Vec, to: Vec, limit: F64) -> Bool {
  (outline, length) = (outline_of(@rungs), (to - from).length())
  var along = 0.0
  loop {
    gap = distance_outside(outline, from + (to - from).with_length(along))
    if gap > limit { return true }
    if along == length { return false }

    // The gap grows no faster than the point moves, so this can't step over more than a hair.
    along = min(along + max(limit - gap, 0.5), length)
  }
}

pub fn encloses(outline: [Vec], point: Vec) -> Bool { locate(outline, point).is_inside }

// How far a point is from an outline. It's negative inside.
fn distance_outside(outline: [Vec], point: Vec) -> F64 {
  Location { distance, is_inside } = locate(outline, point)
  if is_inside { -distance } else { distance }
}

data Location { distance: F64, is_inside: Bool }

// A point is inside if an odd number of edges pass to its right. One that's exactly on an upright
// joint is in the stone on the left. The distance is found in the same pass, which is quicker.
fn locate(outline: [Vec], point: Vec) -> Location {
  var distance = F64.infinity(), is_inside = false
  for at, from in outline {
    to = outline[(at + 1) % outline.size]
    distance = min(distance, Rung { inner: from, outer: to }.distance_to(point, 0.0, 1.0))
    is_abreast = (from.y >= point.y) != (to.y >= point.y)
    if is_abreast and side(from, to, point) * (to.y - from.y) >= 0.0 { is_inside = not is_inside }
  }

  Location { distance, is_inside }
}

// This goes anticlockwise: along the inner curve, and back along the outer.
fn outline_of(rungs: [Rung]) -> List<Vec> {
  rungs.map(rung => rung.inner) + rungs.reversed().map(rung => rung.outer)
}

fn is_sound(rungs: [Rung]) -> Bool {
  for at in 1..rungs.size {
    if not is_open_strip(rungs[at - 1], rungs[at]) { return false }
  }

  outline = outline_of(rungs)
  outline.all(is_on_sheet) and not crosses_itself(outline)
}

fn is_on_sheet(point: Vec) -> Bool {
  point.x.round().abs() <= F64(max_reach) and 0.0 <= point.y.round() <= F64(max_height)
}

// Whether both curves advance from one rung to the next, with enough stone between them.
fn is_open_strip(left: Rung, right: Rung) -> Bool {
  [right.inner - left.inner, right.outer - left.outer].all(advance => {
    direction = advance.with_length(1.0)
    [left, right].all(rung => direction.cross(rung.outer - rung.inner) >= min_local_thickness)
  })
}

fn crosses_itself(outline: [Vec]) -> Bool {
  for later in 2..outline.size {
    (c, d) = (outline[later], outline[(later + 1) % outline.size])
    (left, right) = (min(c.x, d.x), max(c.x, d.x))
    for earlier in 0..later - 1 {
      (a, b) = (outline[earlier], outline[earlier + 1])
      if (a.x < left and b.x < left) or (a.x > right and b.x > right) { continue }
      if side(a, b, c) * side(a, b, d) < 0.0 and side(c, d, a) * side(c, d, b) < 0.0 { return true }
    }
  }

  false
}

// This is positive if a point is to the left of a line, and negative if it's to the right.
fn side(from: Vec, to: Vec, point: Vec) -> F64 {
  (to.x - from.x) * (point.y - from.y) - (to.y - from.y) * (point.x - from.x)
}
