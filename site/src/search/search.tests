import ../geometry/compass { circular, flat }
import ../statics/samples { gable }
import ../study/masonry { build }
import ../study/pins { Pin, centred }
import ../study/study { Fill, Load, Loads, StoneCount, Study }
import ../statics/arch { Friction }
import ../study/assorted { heavy_footed, random_filled, random_lintel, random_study }
import ../study/built { arch_of }
import ./model { least_used, most_slippery, thrust_range }

fn found(loaded: Arch, goal: Goal) -> List<Reading>? {
  :found(trial) = search(loaded, centred, goal) else return none
  read_joints(try trial.verdict)
}

// A semicircle whose centre line has a radius of 3 m.
fn semicircle(thickness: F64, friction: Friction = 100) -> Arch {
  shape = circular(3000.0 - thickness / 2.0, thickness, 90.0, 0.0)
  arch_of(Study { shape, stone_count: 40, friction })
}

test "a semicircle needs to be 10.75% of its radius thick, as Milankovitch found" {
  expect found(semicircle(326.0), :safest) is not none
  expect found(semicircle(319.0), :safest) is none
}

test "the thinnest semicircle has hinges at the crown, 54° to each side and the springings" {
  readings = found(semicircle(326.0), :safest) else panic("it stands")
  hinges = readings.filter_map(it => it.hinge.map(face => (it.joint, face)))
  expect hinges == [(0, :outer), (8, :inner), (20, :outer), (32, :inner), (40, :outer)]
}

test "the thinnest semicircle needs a friction coefficient of 0.396" {
  expect found(semicircle(326.0, friction: 40), :safest) is not none
  expect found(semicircle(326.0, friction: 39), :safest) is none
}

test "the extreme thrusts of the gable are those worked out by hand" {
  // The weight acts 0.5 to 1.5 m from the foot, and the thrust 1.5 to 2.5 m above it.
  (goal, friction, expected) = each(
    (Goal.least_thrust, 100, 200.0),
    (Goal.most_thrust, 100, 1000.0),
    (Goal.most_thrust, 60, 600.0),
  )
  readings = found(gable(friction: friction), goal) else panic("it stands")
  expect (readings[0].force.x / expected - 1.0).abs() < 0.005
}

test "a search leaves a line alone if it's already better than the optimiser's" {
  // These pins are on the faces, which the optimiser keeps a little clear of.
  (goal, feet, crown) = each((Goal.least_thrust, 0, 1000), (Goal.most_thrust, 1000, 0))
  grazing: Pins = [Pin.on_joint(0, 2, feet), Pin.on_joint(1, 2, crown), Pin.on_joint(2, 2, feet)]
  expect search(gable(), grazing, goal) == :found(try_pins(gable(), grazing))
}

test "the search for the most thrust stops at ten times the weight, and knows that it has" {
  shallow = arch_of(Study { shape: circular(2500.0, 398.0, 30.0, 0.0), stone_count: 4 })
  :found(trial) = search(shallow, centred, :most_thrust) else panic("it stands")
  expect ceiling_reached(trial) == 10 and ceiling_reached(try_pins(shallow, centred)) is none
  expect (-cost(trial, :most_thrust) / F64(shallow.total_weight())).is_near(10.0, 0.2)
}

test "the ceiling counts the fill and the loads on top" {
  loaded = arch_of(Study {
    shape: flat(2400.0, 750.0, 2000.0),
    fill: Fill { is_on: true, depth_centimetres: 100, kilonewtons_per_cubic_metre: 20 },
    loads: [Load { place: 370, kilonewtons: 20, mounting: :on_top }],
  })

  // The stones weigh 86.3 kN, and the fill 113.3.
  trial = search(loaded, centred, :most_thrust).trial()
  expect ceiling_reached(trial) == 10
    and (-cost(trial, :most_thrust) / 219_600.0).is_near(10.0, 0.2)
}

type Thickness = Int where 200 <= it <= 1200
type Sweep = Int where 30 <= it <= 90
type FewStones = Int where 3 <= it <= 12

test "no line on a grid of pins beats the search" (
  thickness: Thickness,
  sweep: Sweep,
  count: FewStones,
  friction: Friction,
  loads: Loads,
  goal: Goal,
) {
  shape = circular(2500.0, F64(thickness), F64(sweep), 0.0)
  loaded = arch_of(Study { shape, stone_count: count, friction, loads })
  outcome = search(loaded, centred, goal)
  grid = [60, 280, 500, 720, 940]
  for left in grid {
    for middle in grid {
      for right in grid {
        trial = try_pins(loaded, [
          Pin { place: 0, across: left },
          Pin { place: 500, across: middle },
          Pin { place: 1000, across: right },
        ])

        // The search keeps a little clear of the limits, so it needn't match a line that doesn't.
        if cost(trial, :safest) > 0.98 { continue }
        :found(best) = outcome else panic("the search missed a line")
        if goal == :most_thrust and ceiling_reached(best) is not none { continue }
        expect cost(best, goal) <= cost(trial, goal) + max(0.02 * cost(trial, goal).abs(), 0.01)
      }
    }
  }
}

test "the most thrust isn't left far short where rounding spoils the boldest line" {
  loads: Loads = [Load { place: 380, kilonewtons: 80 }, Load { place: 0, kilonewtons: 16 }]
  shape = circular(2500.0, 200.0, 30.0, 0.0)
  loaded = arch_of(Study { shape, stone_count: 5, friction: 41, loads })
  most = thrust_range(loaded, 0.97)?.1 else panic("it stands")
  expect -cost(search(loaded, centred, :most_thrust).trial(), :most_thrust) >= most
}

test "a heavy load on a springing doesn't hide a line from any goal" {
  loaded = arch_of(heavy_footed)
  expect not try_pins(loaded, heavy_footed.pins).is_accepted()
  expect Goal.all.all(goal => search(loaded, heavy_footed.pins, goal) is :found(_))

  // A separate linear program gave 96.4%.
  expect (least_used(loaded) else 0.0).is_near(0.964, 0.001)
  expect cost(search(loaded, heavy_footed.pins, :safest).trial(), :safest) < 0.97
}

// The lines for which the model leaves this much of every limit don't "only just fit".
const comfortable = 0.98

fn is_comfortable(plan: Study) -> Bool {
  thrust_range(build(plan)?.arch else return false, comfortable) is not none
}

// The same ring, as thin as it can be while a line still fits comfortably.
fn thinnest(plan: Study) -> Study {
  var best = plan, low = 0.0, high = plan.shape.thickness()
  for _ in 0..9 {
    middle = (low + high) / 2.0
    thinner = Study { ..plan, shape: plan.shape.with_thickness(middle) }
    if is_comfortable(thinner) { (best, high) = (thinner, middle) } else { low = middle }
  }

  best
}

test "every goal finds a line if one uses 98% of its limits, however the ring is bent" (seed: u32) {
  plan = each(random_study(seed), random_filled(seed))
  if not is_comfortable(plan) { return }

  for tight in [plan, thinnest(plan), most_slippery(plan, comfortable)] {
    loaded = arch_of(tight)
    expect Goal.all.all(goal => search(loaded, centred, goal) is :found(_))
  }
}

test "every goal finds a line if one uses 98% of its limits, however hard it pushes" (seed: u32) {
  plan = random_lintel(seed)
  if not is_comfortable(plan) { return }

  for tight in [plan, most_slippery(plan, comfortable)] {
    loaded = arch_of(tight)
    expect Goal.all.all(goal => search(loaded, centred, goal) is :found(_))
  }
}

// Each of these needs some part of pinning.stet: moving off the springings, a second start, a pin
// beside the nearest one, or care for a line that uses over 99.5% of its limits.
const hard_seeds: List<Int> = [957, 2619, 3385, 7925, 8391, 92903, 135565, 119162, 37227, 67237]

fn seeds() -> List<Int> { List.filled_by(200, seed => seed) + hard_seeds }

test "the safest line is within a point of the model's, and none is found where it has none" {
  set_time_limit(120s)
  for plan in seeds().map(random_study) + List.filled_by(200, random_filled) {
    loaded = arch_of(plan)
    outcome = search(loaded, centred, :safest)
    expect (outcome is :found(_)) == (thrust_range(loaded, 1.0) is not none)

    // A lintel gets safer the harder it's pushed, so the safest is taken from a bounded range.
    best = least_used(loaded, max_thrust: 10.0) else continue
    expect cost(outcome.trial(), :safest).is_near(best, 0.01)
  }
}

test "the extreme thrusts are as far out as the model's at 97% of the limits, and not past 100%" {
  set_time_limit(120s)
  for plan in List.filled_by(200, random_study) + List.filled_by(200, random_filled) {
    loaded = arch_of(plan)
    inner = thrust_range(loaded, 0.97) else continue
    outer = thrust_range(loaded, 1.0) else panic("more room holds more lines")
    least = search(loaded, centred, :least_thrust).trial()
    most = search(loaded, centred, :most_thrust).trial()
    expect outer.0 - 0.01 <= cost(least, :least_thrust) <= inner.0
    expect ceiling_reached(most) is not none
      or inner.1 <= -cost(most, :most_thrust) <= outer.1 + 0.01
  }
}

// How much more of its limits a line uses than the model's safest with the same thrust.
fn needless_risk(trial: Trial, loaded: Arch) -> F64 {
  thrust = times_weight(trial)
  cost(trial, :safest) - (least_used(loaded, max_thrust: thrust, min_thrust: thrust) else 1.0)
}

test "at its ceiling, the most thrust is as safe as the model's line with that thrust" (seed: u32) {
  plan = each(random_study(seed), random_lintel(seed))
  loaded = build(plan)?.arch else return  // Some lintels are too thin or too wide to build.
  :found(trial) = search(loaded, centred, :most_thrust) else return

  // A line that's nearly straight can't be pinned down, so it may be left as the search met it.
  if ceiling_reached(trial) is none or times_weight(trial) > 100.0 { return }

  // A line that's a millimetre out uses this much more of the thickness.
  expect needless_risk(trial, loaded) <= 0.01 + 2.0 / plan.shape.thickness()
}

test "a thin lintel with a heavy load on its springing keeps both its thrust and its safety" {
  loaded = arch_of(random_lintel(3967305263))
  trial = search(loaded, centred, :most_thrust).trial()
  expect ceiling_reached(trial) == 10 and needless_risk(trial, loaded) <= 0.04
}

fn lintel(depth: F64, stone_count: StoneCount = 15, friction: Friction = 60) -> Arch {
  arch_of(Study { shape: flat(2400.0, depth, 2000.0), stone_count, friction })
}

fn left_share(trial: Trial) -> F64 {
  judged = trial.verdict else panic("there's a line")
  read_joints(judged)[0].force.y / F64(judged.arch.total_weight())
}

test "a level lintel's most thrust rests on both supports alike, and asking again changes nothing" {
  set_time_limit(120s)
  loaded = lintel(each(200.0, 750.0), each(3, 9, 15, 24, 41), each(60, 100))
  trial = search(loaded, centred, :most_thrust).trial()
  expect times_weight(trial).is_near(10.0, 0.2) and left_share(trial).is_near(0.5, 0.01)
  expect search(loaded, trial.pins, :most_thrust).trial() == trial
}

test "a tilted line that's at the ceiling or beyond is levelled, and keeps its thrust" {
  loaded = lintel(750.0)
  (crown, thrust) = each((574, 10.1), (546, 15.1))
  tilted = try_pins(loaded, [
    Pin { place: 0, across: 620 },
    Pin { place: 500, across: crown },
    Pin { place: 1000, across: 380 },
  ])
  expect tilted.is_accepted()
    and times_weight(tilted).is_near(thrust, 0.1)
    and left_share(tilted) < 0.2

  level = search(loaded, tilted.pins, :most_thrust).trial()
  expect (times_weight(level) / thrust).is_near(1.0, 0.02) and left_share(level).is_near(0.5, 0.01)
}
