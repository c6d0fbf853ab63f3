// An upright joint at the crown.
const crown = Rung { inner: Vec(0.0, 1000.0), outer: Vec(0.0, 1500.0) }

test "a crack opens on the face opposite its hinge" {
  expect crack(crown, :inner).map(corner => corner.rounded().y) == [1510, 1000, 1510]
  expect crack(crown, :outer).map(corner => corner.rounded().y) == [990, 1500, 990]
}

test "a stone that leans down on its neighbour is shown slipping down past it" {
  force = Vec(100.0, -900.0)
  (left, right) = (slip_arrow(crown, force, 1.0), slip_arrow(crown, force, -1.0))
  expect left[0].x < 0.0 and left[1].y < left[0].y
  expect right[0].x > 0.0 and right[1].y > right[0].y
}
