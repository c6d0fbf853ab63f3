import ../statics/samples { gable }

test "a pin that's put on a joint stays on it" {
  count = each(3..=41)
  for joint in 1..count {
    moved: Pins = [centred[0], Pin.on_joint(joint, count, 0), centred[2]]
    expect joints_of(moved, count) == [0, joint, count]
  }
}

test "pins that crowd together get a joint each" {
  expect joints_of([centred[0], centred[0], centred[0]], 3) == [0, 1, 2]
  expect joints_of([centred[2], centred[2], centred[2]], 3) == [1, 2, 3]
}

test "pins on the faces are exactly at the corners, and so inside" {
  trial =
    try_pins(gable(), [Pin.on_joint(0, 2, 0), Pin.on_joint(1, 2, whole), Pin.on_joint(2, 2, 0)])
  expect trial.waypoints.map(it => (it.point.x, it.point.y)) == [(-1500, 0), (0, 2500), (1500, 0)]
  expect trial.is_accepted()
}
