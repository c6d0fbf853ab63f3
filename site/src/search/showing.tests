import ../geometry/ring { Rung }
import ../geometry/vec { Vec }
import ../study/assorted { heaviest_arch, random_filled, random_study }
import ../study/built { analysed }
import ../study/masonry { hook_at }
import ../study/pieces { stones_left }
import ../study/pins { Pin, Pins, max_across, min_across }
import ../study/reading { Reading }
import ../study/slices { fill_by_slices, load_by_slices, measure }
import ../study/standing { outer_at }
import ../study/study { Fill, Load, max_load_kilonewtons, max_stones }

// The harm to rule out is a line that's said to fit, when the stones on the screen couldn't stand
// that way. So this goes by their outlines and the forces that are shown, and not by the judge.
test "a line that's found holds every drawn stone still, by pushing on its two faces" (
  seed: u32,
  goal: Goal,
) {
  shown = Showing(analysed(each(random_study(seed), random_filled(seed)))).searched(goal)
  if shown.report is not some(:found(_)) { return }

  (plan, built, readings) = (shown.analysis.study, shown.analysis.masonry, shown.analysis.readings)
  outlines = built.stones.map(stone => stone.outline)
  var from_above = plan.loads.filter(load => load.mounting == :on_top).map(load => {
    load_by_slices(plan, outlines, load, outer_at(built.ring, load.place).x)
  })

  if plan.fill.is_on { from_above.push(fill_by_slices(plan, outlines)) }
  for at, stone in built.stones {
    (outline, half) = (stone.outline, stone.outline.size / 2)
    left = push_on(readings[at], outline[0], outline[outline.size - 1], plan.friction)
    right = push_on(readings[at + 1], outline[half - 1], outline[half], plan.friction)

    // Each weight is its newtons and its x.
    (area, centre) = measure(outline)
    var weights: List<(F64, F64)> = [
      (area * F64(plan.material.kilonewtons_per_cubic_metre) * 1000.0, centre),
    ]
    for load in plan.loads.filter(it => it.mounting == :hung) {
      if min(load.place * plan.stone_count / 1000, plan.stone_count - 1) == at {
        weights.push((F64(load.kilonewtons) * 1000.0, hook_at(built.ring, load.place).x))
      }
    }

    // A share can be a newton and a half out, and be far from the stone's centre.
    var doubt = 0.0, turning_doubt = 0.0
    for shares in from_above {
      weights.push(shares[at])
      doubt += 1.6
      turning_doubt += 1.6 * (shares[at].1 - stone.centre.x).abs()
    }

    var force = left.force - right.force
    var turning = (left.point - stone.centre).cross(left.force)
      - (right.point - stone.centre).cross(right.force)
    for (newtons, x) in weights {
      force.y -= newtons
      turning -= newtons * (x - stone.centre.x)
    }

    // Weights are rounded to a newton, and their places to a millimetre.
    expect force.length() <= 0.501 + doubt
    expect turning.abs()
      <= 0.501 * (F64(weights.size) + (left.force.y - right.force.y)) + turning_doubt
  }
}

data Push { force: Vec, point: Vec }

// A joint's force and where it acts, which has to be on the face and within the angle of friction.
fn push_on(joint: Reading, inner: Vec, outer: Vec, friction: Int) -> Push {
  point = joint.bearing?.point else panic("the joint is being pulled apart")
  face = outer - inner

  // The judge's corners are rounded to a millimetre, which moves each by up to 0.71 mm.
  expect Rung { inner, outer }.distance_to(point, 0.0, 1.0) <= 0.71
  slant = Vec(face.y, -face.x).angle_to(joint.force).abs()
  expect slant <= (F64(friction) / 100.0).atan() + (1.42 / face.length()).asin()
  Push { force: joint.force, point }
}

test "the heaviest arch is judged and searched without overflow, with its pins as far out as they go" {
  load = Load { place: each(0, 500, 1000), kilonewtons: max_load_kilonewtons }
  far: Pins = [
    Pin { place: 0, across: max_across },
    Pin { place: 500, across: each(min_across, max_across) },
    Pin { place: 1000, across: max_across },
  ]
  shown = Showing(analysed(Study { ..heaviest_arch(load), fill: Fill { is_on: false }, pins: far }))

  expect shown.analysis.masonry.arch.total_weight() > 1_700_000
  expect not shown.analysis.trial.is_accepted() and shown.analysis.path().size > max_stones
  expect Goal.all.all(goal => shown.searched(goal).report is some(:found(_)))
  expect stones_left(shown.searched(:safest).analysis).is_empty()
}

test "the heaviest arch is judged and searched without overflow, under fill and loads on top" {
  load = Load { place: each(0, 250, 500), kilonewtons: max_load_kilonewtons, mounting: :on_top }
  far: Pins = [0, 500, 1000].map(place => Pin { place, across: max_across })
  shown = Showing(analysed(Study { ..heaviest_arch(load), pins: far }))

  expect shown.analysis.masonry.arch.total_weight() > 2_200_000
  expect not shown.analysis.trial.is_accepted() and shown.analysis.path().size > max_stones
  expect Goal.all.all(goal => shown.searched(goal).report is some(:found(_)))
}

test "wherever the pins are on any ring, the drawn line is finite and their forces pass through them" (
  seed: u32,
  a: Pin,
  b: Pin,
  c: Pin,
) {
  shown = analysed(Study { ..each(random_study(seed), random_filled(seed)), pins: [a, b, c] })
  if shown.trial.verdict is none { return }

  expect shown.path().all(point => point.length().is_finite())
  for waypoint in shown.trial.waypoints {
    joint = shown.readings[waypoint.joint]
    gap = (joint.bearing?.point else continue) - Vec.at(waypoint.point)
    expect gap.cross(joint.force.with_length(1.0)).abs() < 1e-6 * (1.0 + gap.length())
  }
}
