// The line of thrust, and the marks that it leaves on the joints.
import ../geometry/ring { Face, Rung }
import ../study/analysis { Analysis }
import ../study/pieces { dashed_ends, pieces_of }
import ../study/reading { Reading, Vertex }
import ./outlines
import ./sheet

pub view ThrustLine(shown: Analysis) {
  for joint in shown.readings {
    <Damage
      bed={shown.masonry.bed(joint.joint)}
      room={shown.masonry.room_at(joint.joint)}
      joint={joint}
    />
  }

  pieces = pieces_of(shown)

  <polyline class="thrust-halo" points={sheet.points(shown.path())}/>
  for at, piece in pieces key at {
    <polyline
      class="thrust"
      class.dashed={piece.is_dashed}
      points={sheet.points([piece.from.point, piece.to.point])}
    />
  }
  for joint in shown.readings {
    <Crossing bed={shown.masonry.bed(joint.joint)} joint={joint}/>
    if joint.touches is some(face) { <Touch shown={shown} joint={joint.joint} face={face}/> }
  }
  for end in dashed_ends(pieces) key end.joint { <Stroke shown={shown} end={end}/> }
}

// A diamond on the face. If there's a pin on the joint, it's large enough to show round that.
view Touch(shown: Analysis, joint: Int, face: Face) {
  bed = shown.masonry.bed(joint)
  at = sheet.place(if face == :inner { bed.inner } else { bed.outer })
  size = if shown.has_pin_on(joint) { 20 } else { 6 }

  <g transform="translate({at.x} {at.y})">
    <polygon class="touch" data-joint={joint} points="{-size},0 0,{size} {size},0 0,{-size}"/>
  </g>
}

view Stroke(shown: Analysis, end: Vertex) {
  (force, room) = (shown.readings[end.joint].force, shown.masonry.room_at(end.joint))
  ends = outlines.stroke(end.point, force, room, shown.has_pin_on(end.joint))

  <polyline class="stroke" data-joint={end.joint} points={sheet.points(ends)}/>
}

view Damage(bed: Rung, room: F64, joint: Reading) {
  if joint.hinge is some(face) {
    <polyline class="crack" points={sheet.points(outlines.crack(bed, face))}/>
  }
  if joint.bearing is none {
    <polyline
      class="pulled"
      data-joint={joint.joint}
      points={sheet.points([bed.inner, bed.outer])}
    />
  }
  if joint.slides {
    <g class="slip" data-joint={joint.joint}>
      <polyline points={sheet.points([bed.inner, bed.outer])}/>
      <polyline points={sheet.points(outlines.slip_arrow(bed, joint.force, 1.0, room))}/>
      <polyline points={sheet.points(outlines.slip_arrow(bed, joint.force, -1.0, room))}/>
    </g>
  }
}

view Crossing(bed: Rung, joint: Reading) {
  bearing = joint.bearing else return
  at = sheet.place(bearing.point)

  if joint.escapes {
    corner = if bearing.across > 0.5 { bed.outer } else { bed.inner }
    <polyline class="overshoot" points={sheet.points([corner, bearing.point])}/>
  }
  <circle
    class="crossing"
    class.escape={joint.escapes}
    data-joint={joint.joint}
    cx={at.x}
    cy={at.y}
    r="3.2"
  />
  if joint.hinge is some(face) {
    pivot = sheet.place(outlines.crack(bed, face)[1])
    <circle
      class="hinge"
      class.overrun={joint.escapes}
      data-joint={joint.joint}
      cx={pivot.x}
      cy={pivot.y}
      r="6"
    />
  }
}
