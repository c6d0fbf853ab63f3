// Chooses which joints are numbered, so that no two numbers overlap. Lengths are the sheet's units.
import ../geometry/vec { Vec }
import ../study/masonry { Masonry }
import ./sheet

// These are fractions of the font's size, and allow for a broad typeface.
const digit_width = 0.62
const line_height = 1.25

pub data JointNumber { key joint: Int, at: Vec }

// Where there isn't room for all, the springings come first, and then the even joints.
pub fn joint_numbers(built: Masonry, font_size: F64) -> List<JointNumber> {
  last = built.stones.size
  numbers = List.filled_by(last + 1, joint => {
    bed = built.bed(joint)
    JointNumber { joint, at: sheet.place(bed.outer + (bed.outer - bed.inner).with_length(115.0)) }
  })

  var shown = List<JointNumber>()
  for number in numbers.sorted_by(it => (0 < it.joint < last, it.joint % 2)) {
    if not shown.any(other => overlap(number, other, font_size)) { shown.push(number) }
  }

  shown.sorted_by(it => it.joint)
}

fn overlap(one: JointNumber, other: JointNumber, font_size: F64) -> Bool {
  (gap, digits) = ((one.at - other.at) / font_size, "{one.joint}{other.joint}".size)
  gap.x.abs() < F64(digits) * digit_width / 2.0 and gap.y.abs() < line_height
}
