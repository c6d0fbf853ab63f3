import ../statics/arch { CarriedWeight }
import ../statics/samples { gable, gable_line, judge_gable }
import ../statics/verdict { judge }

test "a reading gives the force, where it bears and how much friction it needs" {
  foot = read_joints(judge_gable(2250, 2000))[0]
  expect foot.force == Vec(625.0, 1000.0)
  expect foot.bearing == Bearing { point: Vec(-2250.0, 0.0), across: 0.75, friction_used: 0.625 }
}

test "a hinge forms on the face that the line reaches" {
  expect read_joints(judge_gable(1500, 2490)).map(it => it.hinge) == [:inner, :outer, :inner]
  expect read_joints(judge_gable(1530, 2470)).all(it => it.hinge is none)
}

test "a run of joints that the line leaves has just one hinge" {
  var readings = List<Reading>()
  for joint, across in [0.5, 1.1, 1.4, 1.0, -0.2, 0.5, 1.0] {
    bearing = Bearing { point: Vec(0.0, 0.0), across, friction_used: 0.0 }
    readings.push(Reading { joint, force: Vec(1.0, 0.0), bearing, escapes: false, slides: false })
  }

  mark_hinges(edit readings)
  expect readings.map(it => it.hinge) == [none, none, :outer, none, :inner, none, :outer]
}

test "a joint that's pulled apart has no bearing, and isn't said to slide" {
  readings = read_joints(judge_gable(500, 2000))
  expect readings[1].bearing is none and readings[1].escapes and not readings[1].slides
  expect most_used(readings, it => it.friction_used) is none
}

test "the line turns under each stone's weight, and a load draws that corner toward itself" {
  loaded = gable(loads: [CarriedWeight { stone: 1, newtons: 1000, x: 0 }])
  judged = judge(loaded, gable_line(loaded, 2000, 2000))
  expect path(judged).map(it => (it.point.x, it.point.y))
    == [(-2000.0, 0.0), (-1000.0, 1500.0), (0.0, 2000.0), (500.0, 2250.0), (2000.0, 0.0)]
}

test "a line that hangs in tension is still drawn through its three points" {
  drawn = path(judge_gable(2000, -1000)).map(it => it.point)
  expect [Vec(-2000.0, 0.0), Vec(0.0, -1000.0), Vec(2000.0, 0.0)].all(point => drawn.has(point))
}
