import ./arch { CarriedWeight }
import ./samples { gable, gable_line, waypoint }

fn newtons(force: Force) -> (Int, Int) {
  (Int(force.rightward / force.scale), Int(force.upward / force.scale))
}

test "the thrust balances half the arch about its foot" {
  // 1000 N acts 1 m in from the foot, and the thrust acts 2 m above it.
  line = gable_line(gable(), 2000, 2000)
  expect newtons(line.force_across(gable(), 0)) == (500, 1000)
  expect newtons(line.force_across(gable(), 1)) == (500, 0)
  expect newtons(line.force_across(gable(), 2)) == (500, -1000)
}

test "a load at three quarters of the span puts a quarter of itself on the left abutment" {
  loaded = gable(loads: [CarriedWeight { stone: 1, newtons: 800, x: 1000 }])
  line = gable_line(loaded, 2000, 2000)
  expect newtons(line.force_across(loaded, 0)) == (700, 1200)
  expect newtons(line.force_across(loaded, 2)) == (700, -1600)
}

test "three points in a row give no line" {
  (a, b, c) = (waypoint(0, -2000, 0), waypoint(1, 0, 100), waypoint(2, 2000, 200))
  expect line_through(gable(), a, b, c) is none
}
