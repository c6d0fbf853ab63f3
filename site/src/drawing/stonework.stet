// The ground, the abutments and the stones.
import ../geometry/vec { Vec }
import ../screen
import ../study/masonry { Masonry }
import ./numbering { joint_numbers }
import ./outlines
import ./sheet

pub view Backdrop(top: F64) {
  ground = sheet.place(Vec(0.0, sheet.ground)).y

  <defs>
    <pattern id="grid" width="50" height="50" patternUnits="userSpaceOnUse">
      <path class="grid-line" d="M 50 0 H 0 V 50"/>
    </pattern>
    <pattern id="courses" width="56" height="44" patternUnits="userSpaceOnUse">
      <rect class="course" width="56" height="44"/>
      <path class="course-line" d="M 0 21 H 56 M 0 43 H 56 M 14 0 V 21 M 42 21 V 43"/>
    </pattern>
  </defs>
  <rect x={sheet.left} y={top} width={sheet.width} height={sheet.bottom - top} fill="url(#grid)"/>
  <rect class="ground" x={sheet.left} y={ground} width={sheet.width} height="60"/>
  <g class="scale-bar">
    <path d="M 300 {ground + 20.0} v 6 h 100 v -6"/>
    <text x="408" y={ground + 27.0}>"1 m"</text>
  </g>
}

pub view Stonework(built: Masonry) {
  <polygon
    class="abutment"
    points={sheet.points(outlines.abutment(built.ring.rung_at(0.0), -1.0))}
  />
  <polygon class="abutment" points={sheet.points(outlines.abutment(built.ring.rung_at(1.0), 1.0))}/>
  for index, stone in built.stones key index {
    // The tints follow no pattern that the eye can see.
    <polygon class="stone tint-{index * 7 % 11 % 3}" points={sheet.points(stone.outline)}/>
  }
}

pub view JointNumbers(built: Masonry) {
  font_size = if screen.is_narrow { 18.0 } else { 11.0 }

  <g class="joint-numbers" aria-hidden="true" style.font-size="{font_size}px">
    for number in joint_numbers(built, font_size) {
      <text x={number.at.x} y={number.at.y}>"{number.joint}"</text>
    }
  </g>
}
