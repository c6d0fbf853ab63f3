import ./presets { Preset, opening }

fn with_crown_raised(plan: Study, millimetres: Int) -> Study {
  plan.reshaped([:outer], crown, Point { x: 0, y: millimetres }, true)
}

test "a handle that's moved ends a run of thickness changes, unless it's put back" {
  moved = with_crown_raised(opening.with_thickness(10), 20)
  expect moved.with_thickness(56).shape == moved.shape.with_thickness(560.0)
  expect with_crown_raised(moved, -20).with_thickness(56) == opening.with_thickness(56)
}

test "choosing the semicircle again after a change of thickness gives the opening study" {
  semicircle = Preset.semicircle
  expect opening.with_thickness(40).with_new_arch(semicircle.shape(), semicircle.pins()) == opening
}
