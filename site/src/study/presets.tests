import ../search/search { search }
import ./masonry { build }
import ./pins { centred, try_pins }

test "every preset can be built, and all but the horseshoe hold a line" {
  preset = each(Preset.all)
  built = build(Study { shape: preset.shape() }) else panic("it can't be built")
  expect (search(built.arch, centred, :safest) is :found(_)) == (preset != :horseshoe)
}

test "the opening puzzle isn't solved, and can be" {
  built = build(opening) else panic("it can't be built")
  expect not try_pins(built.arch, opening.pins).is_accepted()
  expect search(built.arch, opening.pins, :safest) is :found(_)
}

test "every preset can be made as thin and as thick as the slider goes" {
  shape = each(Preset.all).shape().with_thickness(each(100.0, 1200.0))
  expect build(Study { shape }) is not none
}
