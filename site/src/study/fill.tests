import ../geometry/vec { pi }
import ./assorted { random_filled, wedge }
import ./built { masonry_of }
import ./masonry { Masonry }
import ./presets { Preset }
import ./slices { fill_by_slices }
import ./study { Study }

fn filled(preset: Preset, depth_centimetres: Int = 30) -> Masonry {
  masonry_of(Study { shape: preset.shape(), fill: Fill { is_on: true, depth_centimetres } })
}

fn kilonewtons(built: Masonry) -> List<Text> {
  built.arch.fill.map(share => (F64(share.newtons) / 1000.0).to_fixed(1))
}

test "the semicircle's fill is a rectangle less a half circle, shared by what's over each stone" {
  built = filled(:semicircle)
  expect F64(built.fill?.newtons else 0).is_near((7.2 * 3.9 - pi * 3.6 * 3.6 / 2.0) * 18e3, 100.0)
  expect kilonewtons(built)[..8] == ["4.8", "11.5", "14.1", "13.5", "10.8", "7.6", "5.1", "4.2"]
  expect kilonewtons(built) == kilonewtons(built).reversed()
}

test "below the crown, only the haunches carry fill" {
  carrying = filled(:semicircle, depth_centimetres: -180).arch.fill.filter(it => it.newtons > 0)
  expect carrying.map(share => share.stone) == [0, 1, 2, 12, 13, 14]
}

test "the horseshoe's end stones are under the overhang, and carry nothing" {
  built = filled(:horseshoe)
  expect built.arch.fill[0].newtons == 0 and built.arch.fill[14].newtons == 0

  // Over a true circle, the stones next to them would each carry 3725 N.
  expect [1, 13].all(stone => 3700 <= built.arch.fill[stone].newtons <= 3760)
}

test "a slope's shares have the weights and centres of their trapezium and triangle" {
  // The surface is 300 mm over the left end, and meets the slope in the middle of the second stone.
  fill = Fill { is_on: true, depth_centimetres: -30, kilonewtons_per_cubic_metre: 10 }
  shares = masonry_of(Study { shape: wedge, stone_count: 3, fill }).arch.fill
  expect shares.map(share => share.newtons) == [4000, 500, 0]
  expect shares[0].x == -2167 and shares[1].x == -667
}

test "fill that's switched off weighs nothing, whatever its settings" (chosen: Fill) {
  bare = Study { shape: wedge }
  expect masonry_of(Study { ..bare, fill: Fill { ..chosen, is_on: false } }).arch
    == masonry_of(bare).arch
}

test "on any ring, each stone's share has the weight and the centre that slices give" (seed: u32) {
  plan = random_filled(seed)
  built = masonry_of(plan)
  sliced = fill_by_slices(plan, built.stones.map(stone => stone.outline))
  for stone, (newtons, x) in sliced {
    share = built.arch.fill[stone]
    expect F64(share.newtons).is_near(newtons, 1.6)
    if share.newtons > 0 { expect F64(share.x).is_near(x, 0.501) }
  }

  expect F64(built.arch.fill.sum(it => it.newtons)).is_near(sliced.sum(it => it.0), 1.1)
}
