import ../study/built { masonry_of }
import ../study/masonry { Masonry }
import ../study/presets { Preset }
import ../study/study { Study, max_stones, min_stones }
import ./gaps { gap_between, widest_slip_stroke }

// An upright joint at the crown.
const crown = Rung { inner: Vec(0.0, 1000.0), outer: Vec(0.0, 1500.0) }

test "a crack opens on the face opposite its hinge" {
  expect crack(crown, :inner).map(corner => corner.rounded().y) == [1510, 1000, 1510]
  expect crack(crown, :outer).map(corner => corner.rounded().y) == [990, 1500, 990]
}

test "a stone that leans down on its neighbour is shown slipping down past it" {
  force = Vec(100.0, -900.0)
  (left, right) = (slip_arrow(crown, force, 1.0, 600.0), slip_arrow(crown, force, -1.0, 600.0))
  expect left[0].x < 0.0 and left[1].y < left[0].y
  expect right[0].x > 0.0 and right[1].y > right[0].y
}

test "between close joints, the barbs alone show which way each stone slips" {
  force = Vec(100.0, -900.0)
  (left, right) = (slip_arrow(crown, force, 1.0, 200.0), slip_arrow(crown, force, -1.0, 200.0))
  expect left.map(it => (it.rounded().x, it.rounded().y)) == [(0, 1420), (0, 1080), (-70, 1190)]
  expect right.map(it => (it.rounded().x, it.rounded().y)) == [(0, 1080), (0, 1420), (70, 1310)]
}

// A joint's bed and its two arrows, as they'd be drawn if it slid outward or inward.
fn slip_mark(built: Masonry, joint: Int, way: F64) -> List<List<Vec>> {
  bed = built.bed(joint)
  force = (bed.outer - bed.inner) * way
  arrows = [1.0, -1.0].map(side => slip_arrow(bed, force, side, built.room_at(joint)))
  [[bed.inner, bed.outer], arrows[0], arrows[1]]
}

test "on each shape as it starts, no two slide marks overlap, whichever way the joints slide" {
  set_time_limit(120s)
  shape = each(Preset.all).shape()
  (way, other_way) = (each(1.0, -1.0), each(1.0, -1.0))
  for stone_count in min_stones..=max_stones {
    built = masonry_of(Study { shape, stone_count })
    for joint in 1..=stone_count {
      for other in 0..joint {
        gap = gap_between(slip_mark(built, joint, way), slip_mark(built, other, other_way))
        expect gap / sheet.millimetres_per_unit > widest_slip_stroke
      }
    }
  }
}
