// Positions and directions that needn't be whole millimetres.
import ../statics/arch { Point }

pub const pi = 3.141592653589793

pub data Vec { x: F64, y: F64 }
pub Vec is vector

pub fn Vec.new(x: F64, y: F64) -> Vec { Vec { x, y } }

pub fn Vec.at(point: Point) -> Vec { Vec(F64(point.x), F64(point.y)) }

pub fn nearest_int(number: F64) -> Int {
  claim if number.abs() <= 1e9 { (F64(result) - number).abs() <= 0.500001 }

  number.round().to_int() else panic("a measurement isn't finite")
}

pub fn Vec.rounded(self) -> Point {
  claim result.x == nearest_int(@x) and result.y == nearest_int(@y)

  Point { x: nearest_int(@x), y: nearest_int(@y) }
}

pub fn Vec.length(self) -> F64 { (@x * @x + @y * @y).sqrt() }

pub fn Vec.dot(self, other: Vec) -> F64 { @x * other.x + @y * other.y }

// This is positive if `other` points to the left of this one.
pub fn Vec.cross(self, other: Vec) -> F64 { @x * other.y - @y * other.x }

pub fn Vec.toward(self, other: Vec, fraction: F64) -> Vec { self + (other - self) * fraction }

pub fn Vec.with_length(self, length: F64) -> Vec {
  if @length() == 0.0 { self } else { self * (length / @length()) }
}

// Angles are in radians, anticlockwise.
pub fn Vec.turned(self, angle: F64) -> Vec {
  (cos, sin) = (angle.cos(), angle.sin())
  Vec(@x * cos - @y * sin, @x * sin + @y * cos)
}

pub fn Vec.angle_to(self, other: Vec) -> F64 { @cross(other).atan2(@dot(other)) }
