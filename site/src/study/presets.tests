import ../search/search { search }
import ./built { arch_of }
import ./masonry { build }
import ./pins { centred, try_pins }

test "every preset can be built, and all but the horseshoe hold a line" {
  preset = each(Preset.all)
  loaded = arch_of(Study { shape: preset.shape() })
  expect (search(loaded, centred, :safest) is :found(_)) == (preset != :horseshoe)
}

test "the opening puzzle isn't solved, and can be" {
  loaded = arch_of(opening)
  expect not try_pins(loaded, opening.pins).is_accepted()
  expect search(loaded, opening.pins, :safest) is :found(_)
}

test "every preset can be made as thin and as thick as the slider goes" {
  shape = each(Preset.all).shape().with_thickness(each(100.0, 1200.0))
  expect build(Study { shape }) is not none
}
