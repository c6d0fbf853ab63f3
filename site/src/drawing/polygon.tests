import ../study/built { analysed }
import ../study/pins { Pin }
import ../study/presets { Preset }
import ../study/reading { corners }
import ../study/study { Fill, Loads, StoneCount, Study }

test "each ray is its joint's force to scale, is parallel to the line there, and is in view" (
  preset: Preset,
  stone_count: StoneCount,
  fill: Fill,
  loads: Loads,
  a: Pin,
  b: Pin,
  c: Pin,
) {
  plan = Study { shape: preset.shape(), stone_count, fill, loads, pins: [a, b, c] }
  shown = analysed(plan)
  turns = corners(shown.trial.verdict else return)
  drawn = lay_out(shown.masonry.arch, shown.readings[0].force)
  for joint, division in drawn.divisions {
    ray = Vec(division.x - drawn.pole.x, drawn.pole.y - division.y)
    expect (ray - shown.readings[joint].force * drawn.units_per_newton).length() < 1e-6
    if 0 < joint < turns.size {
      link = turns[joint] - turns[joint - 1]
      expect ray.cross(link).abs() < 1e-6 * (1.0 + turns[joint].length())
    }
  }

  // The stretches go end to end, and each stone's starts at its own ray.
  for at in 1..drawn.stretches.size {
    expect drawn.stretches[at].top.is_near(drawn.stretches[at - 1].bottom, 1e-6)
  }

  tops = drawn.stretches.filter(it => it.source == :stone).map(it => it.top)
  expect tops == drawn.divisions[..stone_count].map(it => it.y)
  expect (drawn.stretches.last()?.bottom else 0.0).is_near(drawn.divisions[stone_count].y, 1e-6)
  expect (drawn.divisions + [drawn.pole]).all(it => 0.0 < it.x < width and 0.0 < it.y < height)
}
