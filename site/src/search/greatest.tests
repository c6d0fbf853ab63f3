import ../study/assorted { heaviest_arch, random_filled, random_lintel, random_study }
import ../study/built { analysed, arch_of }
import ../study/presets { Preset, opening }
import ../study/study { Load }
import ./model { most_slippery, thrust_range }
import ./showing { Showing }

fn limit(plan: Study, index: Int = 0) -> Int? {
  (try greatest_load(analysed(plan), index)).study.loads[index].kilonewtons
}

fn with_a_load(plan: Study) -> Study {
  if plan.loads.is_empty() { plan.with_new_load() } else { plan }
}

// The weights that pass a test, each on an arch that's built afresh.
fn weights_where(plan: Study, index: Int, passes: fn(Arch) -> Bool) -> List<Int> {
  List.filled_by(150, at => at + 1).filter(kilonewtons => {
    var weighed = copy plan
    weighed.loads[index].kilonewtons = kilonewtons
    passes(arch_of(weighed))
  })
}

// Those at which the model has a line that uses no more than `allowance` of its limits.
fn model_weights(plan: Study, index: Int = 0, allowance: F64 = 1.0) -> List<Int> {
  weights_where(plan, index, loaded => thrust_range(loaded, allowance) is not none)
}

test "on each of the eight shapes, the greatest load is the model's" {
  plan = Study { ..opening, shape: each(Preset.all).shape() }
  expect limit(plan) == model_weights(plan).last()
}

test "a load that balances another is found, though lighter and heavier weights both fail" {
  plan = Study {
    ..opening,
    loads: [
      Load { place: 370, kilonewtons: 100 },
      Load { place: 630, kilonewtons: each(1, 100, 150) },
    ],
  }

  expect model_weights(plan, index: 1) == List.filled_by(46, at => 73 + at)
  expect limit(plan, index: 1) == 118
}

test "the greatest load can be at either end of the slider, when no other weight will do" {
  heavy = Study {
    ..opening,
    loads: [Load { place: 630, kilonewtons: 1 }, Load { place: 370, kilonewtons: 150 }],
  }

  expect model_weights(heavy) == [150] and limit(heavy) == 150

  light = Study {
    shape: Preset.pointed.shape().with_thickness(235.0),
    loads: [Load { place: 500, kilonewtons: 20 }],
  }

  expect model_weights(light) == [1] and limit(light) == 1
}

test "the model has a line at the greatest load, and none that uses 98% at a heavier one" (
  seed: u32,
) {
  set_time_limit(120s)
  plan = with_a_load(each(random_study(seed), random_filled(seed), random_lintel(seed)))
  if build(plan) is none { return }  // Some lintels are too thin or too wide to build.

  index = seed % plan.loads.size
  found = limit(plan, index: index)
  expect (found else 0) >= (model_weights(plan, index: index, allowance: 0.98).last() else 0)
  if found is some(kilonewtons) {
    expect thrust_range(arch_of(plan.with_weight(index, kilonewtons)), 1.0) is not none
  }
}

test "the greatest load is the weight that someone would reach by searching at every one" {
  set_time_limit(120s)
  seed = each(0..20)
  plan = with_a_load(each(random_study(seed), random_filled(seed)))
  by_hand = weights_where(plan, 0, loaded => search(loaded, plan.pins, :safest) is :found(_))
  expect limit(plan) == by_hand.last()
}

// A load on a springing hardly moves the line, so a tight arch stays tight at every weight.
fn loaded_on_springing(loose: Study) -> Study { with_a_load(loose).with_place(0, 0) }

fn barely_fitting(loose: Study, thickness: F64) -> Study {
  plan = loaded_on_springing(loose)
  Study { ..plan, shape: plan.shape.with_thickness(thickness), stone_count: 41 }
}

test "a line that's found at one weight is tried at the heavier ones that the search missed" {
  plan = barely_fitting(random_filled(1648), 237.0)
  expect not search_succeeds(arch_with(analysed(plan), 0, 150), plan.pins)
  expect limit(plan) == 150
}

test "where the search misses every line, no greatest load is found" {
  set_time_limit(120s)
  plan = barely_fitting(random_study(1188), 198.0)
  expect model_weights(plan).size == 150 and limit(plan) is none
  expect weights_where(plan, 0, loaded => search_succeeds(loaded, plan.pins)).is_empty()
}

// Each search starts from the points that the one before it left, as it would on the page.
test "going up and down the slider, with a search at each weight, never beats the greatest load" {
  set_time_limit(120s)
  plan = most_slippery(loaded_on_springing(random_filled(each(300..312))), 1.0)
  var shown = Showing(analysed(plan)), heaviest: Int? = none
  for step in 0..300 {
    weight = min(step + 1, 300 - step)
    shown = Showing(analysed(shown.analysis.study.with_weight(0, weight))).searched(:safest)
    if shown.report is some(:found(_)) { heaviest = max(heaviest else 0, weight) }
  }

  expect (limit(plan) else 0) >= (heaviest else 0)
}

test "asking for the greatest load a second time changes nothing" {
  set_time_limit(120s)
  hard = [barely_fitting(random_filled(1648), 237.0), barely_fitting(random_study(1188), 198.0)]
  plan = each(List.filled_by(30, seed => with_a_load(random_filled(seed))) + hard)
  once = Showing(analysed(plan)).with_greatest_load(0)
  expect once.with_greatest_load(0).analysis.study == once.analysis.study
}

test "the heaviest arch carries the slider's end, under the heaviest fill and loads" {
  load = Load { place: each(0, 250, 500), kilonewtons: 150, mounting: each(:hung, :on_top) }
  expect limit(heaviest_arch(load).with_weight(5, 1), index: 5) == 150
}
