// The ellipsoid method in three dimensions. The answer is known to be in an ellipsoid, and each
// cut through its centre throws half away and wraps a smaller one round the rest.

pub data Triple { a: F64, b: F64, c: F64 }
pub Triple is vector

pub fn Triple.new(a: F64, b: F64, c: F64) -> Triple { Triple { a, b, c } }

pub fn Triple.dot(self, other: Triple) -> F64 { @a * other.a + @b * other.b + @c * other.c }

pub fn Triple.cross(self, other: Triple) -> Triple {
  Triple(@b * other.c - @c * other.b, @c * other.a - @a * other.c, @a * other.b - @b * other.a)
}

// It's kept as three radii and not as a matrix, so that rounding can't turn it inside out.
pub type Ellipsoid { pub readonly centre: Triple, radii: List<Triple> }

pub fn Ellipsoid.ball(radius: F64) -> Ellipsoid {
  Ellipsoid {
    centre: Triple(0.0, 0.0, 0.0),
    radii: [Triple(radius, 0.0, 0.0), Triple(0.0, radius, 0.0), Triple(0.0, 0.0, radius)],
  }
}

// A flat one, whose points all have the same `a`. No cut moves it out of that plane.
pub fn Ellipsoid.disc(a: F64, radius: F64) -> Ellipsoid {
  Ellipsoid {
    centre: Triple(a, 0.0, 0.0),
    radii: [Triple(0.0, 0.0, 0.0), Triple(0.0, radius, 0.0), Triple(0.0, 0.0, radius)],
  }
}

// Throws away the half that `worse` points into.
pub fn Ellipsoid.cut(edit self, worse: Triple) {
  along = Triple(@radii[0].dot(worse), @radii[1].dot(worse), @radii[2].dot(worse))
  width = along.dot(along).sqrt()
  if width == 0.0 { return }

  furthest = (@radii[0] * along.a + @radii[1] * along.b + @radii[2] * along.c) / width
  @centre -= furthest / 4.0

  // It shrinks to three quarters across the cut, and swells a little in every other direction.
  swell = (9.0 / 8.0).sqrt()
  for edit radius in @radii {
    radius = radius * swell + furthest * ((0.75 - swell) * radius.dot(worse) / width)
  }
}
