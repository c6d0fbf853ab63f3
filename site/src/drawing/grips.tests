import ../geometry/ring { Shape }
import ../study/analysis { analyse }
import ../study/assorted { wedge }
import ../study/built { analysed }
import ../study/pins { Pin, joints_of }
import ../study/presets { Preset, opening }
import ../study/study { Fill, Load, StoneCount }

const start = analysed(opening)

test "a press takes the nearest grip, or the stones, or nothing" {
  expect grip_at(start, Vec(-3400.0, 50.0), 300.0) == Grip.pin(0)
  expect grip_at(start, Vec(-3700.0, 0.0), 300.0) == Grip.handle(:outer, 0)
  expect grip_at(start, Vec(2858.0, 1650.0), 300.0) == Grip.pair(5)
  expect grip_at(start, Vec(0.0, 500.0), 300.0) is none
}

test "a pin snaps to a face, and stops short of its neighbour" {
  expect dragged(start, :pin(0), Vec(-290.0, 0.0), true).pins[0] == Pin { place: 0, across: 1000 }
  expect joints_of(dragged(start, :pin(0), Vec(5000.0, 3000.0), true).pins, 15) == [7, 8, 15]
}

test "moving one pin never moves another" (count: StoneCount, a: Pin, b: Pin, c: Pin, joint: i8) {
  index = each(0..3)
  plan = Study { ..opening, stone_count: count, pins: [a, b, c] }
  moved = plan.with_pin(index, joint, 123).pins
  for other in [0, 1, 2].filter(it => it != index) {
    expect joints_of(moved, count)[other] == joints_of(plan.pins, count)[other]
    expect moved[other].across == plan.pins[other].across
  }
}

test "a mirrored drag moves the twin, keeps the crown in the middle and stays above the springing" {
  feet = dragged(start, :handle(:outer, 0), Vec(-200.0, -90.0), true).shape
  expect [feet.outer[0], feet.outer[6]] == [Point { x: -3800, y: 0 }, Point { x: 3800, y: 0 }]
  expect feet.inner == opening.shape.inner
  expect dragged(start, :pair(3), Vec(70.0, 100.0), true).shape.inner[3] == Point { x: 0, y: 3100 }
  expect dragged(start, :pair(0), Vec(-200.0, 0.0), false).shape.outer[6].x == 3600
}

test "a dragged load stays under the pointer" {
  moved = analysed(dragged(start, :load(0), Vec(3000.0, 0.0), true))
  expect (root_of(moved, 0).x - root_of(start, 0).x - 3000.0).abs() < 15.0
}

test "a dragged load on top stays under the pointer, and never slips under an overhang" {
  plan = Study {
    shape: each(Preset.all).shape(),
    fill: Fill { is_on: each(true, false) },
    loads: [Load { place: 500, kilonewtons: 20, mounting: :on_top }],
  }

  from = analysed(plan)
  for right in [-5000.0, -2000.0, 1000.0, 5000.0] {
    moved = analysed(dragged(from, :load(0), Vec(right, 0.0), true))
    (top, outer) = (moved.masonry.top, outer_at(moved.masonry.ring, moved.study.loads[0].place))
    expect top.landing(outer.x).point.y.is_near(outer.y, 1e-3)

    // On a steep bare haunch it stops a little short, as a hung load does.
    slack = if plan.fill.is_on { 10.0 } else { 70.0 }
    pointer = root_of(from, 0).x + right
    expect root_of(moved, 0).x.is_near(pointer.clamp(top.leftmost(), top.rightmost()), slack)
  }
}

fn filled(shape: Shape, depth_centimetres: Int) -> Analysis {
  analysed(Study { shape, fill: Fill { is_on: true, depth_centimetres } })
}

test "a press takes the surface anywhere along it, but not from a handle or the stones" {
  expect grip_at(start, Vec(4400.0, 3900.0), 300.0) is none

  deep = filled(opening.shape, 30)
  for x in [-3600.0, 1200.0, 4400.0] { expect grip_at(deep, Vec(x, 3950.0), 300.0) == Grip.surface }
  expect grip_at(deep, Vec(0.0, 3900.0), 300.0) == Grip.handle(:outer, 3)
  expect grip_at(deep, Vec(-3000.0, 3200.0), 300.0) is none
  expect grip_at(filled(opening.shape, -195), Vec(2858.0, 1650.0), 300.0) == Grip.pair(5)
}

test "a dragged surface goes to the nearest step, and stops at the ends of its range" {
  depths = [24.0, 26.0, -480.0, 9000.0, -9000.0].map(up => {
    dragged(filled(opening.shape, 30), :surface, Vec(700.0, up), true).fill.depth_centimetres
  })

  expect depths == [30, 35, -20, 150, -300]
}

test "a surface that's below the sheet can be dragged up from the ground" {
  sunk = filled(wedge, -300)
  expect grip_at(sunk, Vec(4400.0, sheet.ground), 300.0) == Grip.surface
  expect dragged(sunk, :surface, Vec(0.0, 1900.0 - sheet.ground), true).fill.depth_centimetres == 0
}

type Handle = Int where 0 <= it < handle_count

test "however an arch is bent, its stones are solid and weigh the same as when it's cut in three" (
  preset: Preset,
  count: StoneCount,
  drags: List<(Face, Handle, i8, i8)>,
) {
  var shown = analysed(Study { shape: preset.shape(), stone_count: count })
  for (face, index, right, up) in drags {
    plan = dragged(shown, :handle(face, index), Vec(F64(right), F64(up)) * 6.0, false)
    shown = analyse(plan) else continue
  }

  coarse = analysed(Study { ..shown.study, stone_count: 3 })
  expect shown.masonry.stones.all(stone => stone.newtons > 0)
  expect (shown.masonry.arch.total_weight() - coarse.masonry.arch.total_weight()).abs()
    <= (count + 3) / 2
}
