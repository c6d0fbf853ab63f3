import ../geometry/vec { Vec }
import ../study/reading { Bearing }

expect kilonewtons(-20.0) == "0.0 kN"
expect joint_names([4]) == "joint 4"
expect joint_names([4, 5]) == "joints 4 and 5"
expect joint_names([4, 5, 6]) == "joints 4–6"
expect joint_names([0, 4, 5, 6, 7, 9]) == "joints 0, 4–7 and 9"

test "a limit that's only just broken doesn't read as kept" {
  expect [0.0, 0.07, 0.991, 1.0, 1.0000000000001].map(percent_used)
    == ["0%", "7%", "100%", "100%", "101%"]
}

test "a joint's state ends with the face that it touches" {
  bearing = Bearing { point: Vec(0.0, 0.0), across: 0.99, friction_used: 1.2 }
  joint = Reading {
    joint: 4,
    force: Vec(1.0, 0.0),
    bearing,
    escapes: false,
    slides: true,
    touches: :outer,
  }

  expect joint_state(joint) == "inside, slides, touches outer face"
}
