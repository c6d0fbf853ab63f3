import ./samples { gable }

test "a load counts with the stone that it hangs from, even if it hangs past that stone's joint" {
  arch = gable(loads: [CarriedWeight { stone: 1, newtons: 500, x: -10 }])
  expect arch.burden_before(0) == Burden { newtons: 0, moment: 0 }
  expect arch.burden_before(1) == Burden { newtons: 1000, moment: -1_000_000 }
  expect arch.burden_before(2) == Burden { newtons: 2500, moment: -5000 }
  expect arch.total_weight() == 2500
}

test "a stone's fill counts with that stone, at its own centre" {
  arch = Arch { ..gable(), fill: [CarriedWeight { stone: 0, newtons: 300, x: -2000 }] }
  expect arch.burden_before(0) == Burden { newtons: 0, moment: 0 }
  expect arch.burden_before(1) == Burden { newtons: 1300, moment: -1_600_000 }
  expect arch.total_weight() == 2300
}
