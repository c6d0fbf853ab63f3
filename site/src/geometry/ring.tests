import ./compass { circular }

fn semicircle() -> Shape { circular(3000.0, 500.0, 90.0, 0.0) }

test "handles on two circles give those circles, with rungs that point at the centre" {
  ring = Ring.from_shape(semicircle()) else panic("it's sound")
  for rung in ring.rungs {
    expect (rung.inner.length() - 3000.0).abs() < 1.0
    expect (rung.inner.with_length(3500.0) - rung.outer).length() < 1.0
  }

  expect ring.rung_at(0.25).inner.rounded() == Point { x: -2121, y: 2121 }
}

test "curves that cross, touch or leave the sheet make no ring" {
  var shape = semicircle()
  shape.outer[3].y = each(2500, 3000, 3040, 4701)
  expect Ring.from_shape(shape) is none
}

test "a handle that's on top of its neighbour, or past it, makes no ring" {
  var shape = semicircle()
  shape.inner[1] = semicircle().inner[each(0, 2, 3)]
  expect Ring.from_shape(shape) is none
}

test "a figure of eight crosses itself, and a square doesn't" {
  (a, b, c, d) = (Vec(0.0, 0.0), Vec(1.0, 0.0), Vec(1.0, 1.0), Vec(0.0, 1.0))
  expect crosses_itself([a, b, d, c]) and not crosses_itself([a, b, c, d])
}
