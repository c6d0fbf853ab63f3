import ./samples { judge_gable }

test "a line may touch a face, but not pass it by a millimetre" {
  expect judge_gable(2000, 2500).is_accepted and not judge_gable(2000, 2501).is_accepted
  expect judge_gable(2000, 1500).is_accepted and not judge_gable(2000, 1499).is_accepted
  expect judge_gable(2500, 2000).is_accepted and not judge_gable(2501, 2000).is_accepted
  expect judge_gable(1500, 2000).is_accepted and not judge_gable(1499, 2000).is_accepted
}

test "a line may use all of the friction, but no more" {
  // Each bed carries 1000 N and is pushed sideways by 500 N.
  expect judge_gable(2000, 2000, friction: 50).is_accepted

  slipping = judge_gable(2000, 2000, friction: 49)
  expect not slipping.is_accepted
  expect slipping.contacts.map(contact => contact.grips) == [false, true, false]
  expect slipping.contacts.all(contact => contact.is_inside())
}

test "a force that pulls through the middle of a joint isn't inside it" {
  crown = judge_gable(500, 2000).contacts[1]
  expect crown.on_inner == crown.on_outer and crown.pressure() < 0
  expect not crown.is_inside()
}
