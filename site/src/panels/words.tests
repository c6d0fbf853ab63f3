expect kilonewtons(-20.0) == "0.0 kN"
expect joint_names([4]) == "joint 4"
expect joint_names([4, 5]) == "joints 4 and 5"
expect joint_names([4, 5, 6]) == "joints 4–6"
expect joint_names([0, 4, 5, 6, 7, 9]) == "joints 0, 4–7 and 9"

test "a limit that's only just broken doesn't read as kept" {
  expect [0.0, 0.07, 0.991, 1.0, 1.0000000000001].map(percent_used)
    == ["0%", "7%", "100%", "100%", "101%"]
}
