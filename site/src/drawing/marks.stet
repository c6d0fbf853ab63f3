// The line of thrust, and the marks that it leaves on the joints.
import ../geometry/ring { Rung }
import ../study/analysis { Analysis }
import ../study/reading { Reading }
import ./outlines
import ./sheet

pub view ThrustLine(shown: Analysis) {
  for joint in shown.readings {
    <Damage bed={shown.masonry.bed(joint.joint)} joint={joint}/>
  }

  points = sheet.points(shown.path())

  <polyline class="thrust-halo" points={points}/>
  <polyline class="thrust" points={points}/>
  for joint in shown.readings {
    <Crossing bed={shown.masonry.bed(joint.joint)} joint={joint}/>
  }
}

view Damage(bed: Rung, joint: Reading) {
  if joint.hinge is some(face) {
    <polyline class="crack" points={sheet.points(outlines.crack(bed, face))}/>
  }
  if joint.bearing is none {
    <polyline
      class="pulled"
      data-joint={joint.joint}
      points={sheet.points([bed.inner, bed.outer])}
    />
  }
  if joint.slides {
    <g class="slip" data-joint={joint.joint}>
      <polyline points={sheet.points([bed.inner, bed.outer])}/>
      <polyline points={sheet.points(outlines.slip_arrow(bed, joint.force, 1.0))}/>
      <polyline points={sheet.points(outlines.slip_arrow(bed, joint.force, -1.0))}/>
    </g>
  }
}

view Crossing(bed: Rung, joint: Reading) {
  bearing = joint.bearing else return
  at = sheet.place(bearing.point)

  if joint.escapes {
    corner = if bearing.across > 0.5 { bed.outer } else { bed.inner }
    <polyline class="overshoot" points={sheet.points([corner, bearing.point])}/>
  }
  <circle
    class="crossing"
    class.escape={joint.escapes}
    data-joint={joint.joint}
    cx={at.x}
    cy={at.y}
    r="3.2"
  />
  if joint.hinge is some(face) {
    pivot = sheet.place(outlines.crack(bed, face)[1])
    <circle
      class="hinge"
      class.overrun={joint.escapes}
      data-joint={joint.joint}
      cx={pivot.x}
      cy={pivot.y}
      r="6"
    />
  }
}
