// Draws the things that can be moved: the curves' handles, the fill's level and the pins.
import ../geometry/curve { handle_count }
import ../geometry/ring { Face }
import ../geometry/vec { Vec }
import ../study/analysis { Analysis }
import ./grips { Grip }
import ./hand
import ./sheet

const pin_letters: List<Text> = ["A", "B", "C"]

pub view Handles(shown: Analysis) {
  for face in Face.all {
    for index in 0..handle_count {
      grip = Grip.handle(face, index)
      root = Vec.at(shown.study.shape.handle(face, index))
      <polyline class="stalk" points={sheet.points([root, grips.position(shown, grip)])}/>
      <Movable
        grip={grip}
        at={grips.position(shown, grip)}
        label="Handle {index + 1} of the {face.name} curve"
      >
        <rect class="knob handle" x="-5" y="-5" width="10" height="10" rx="2"/>
      </Movable>
    }
  }
}

// This goes right across, so it shows where the surface is even if there's no fill under it.
pub view FillLevel(shown: Analysis) {
  if shown.masonry.fill is none { return }

  at = grips.position(shown, :surface)

  <polyline class="level" points={sheet.points([Vec(shown.masonry.top.leftmost(), at.y), at])}/>
  <Movable grip={:surface} at={at} label="Surface of the fill">
    <path class="knob level-knob" d="M 0 -13 L 8 -4 V 4 L 0 13 L -8 4 V -4 Z"/>
  </Movable>
}

pub view Pins(shown: Analysis) {
  for index, letter in pin_letters key index {
    // A pin hides its joint's dot, so it takes on the dot's colour.
    escapes = shown.readings.get(shown.trial.waypoints[index].joint)?.escapes else false
    <Movable grip={:pin(index)} at={grips.position(shown, :pin(index))} label="Point {letter}">
      <g class="pin" class.outside={escapes}>
        <circle class="knob" r="12"/><text y="4.5">{letter}</text>
      </g>
    </Movable>
  }
}

// The drawing as a whole hears the pointer, so that a near miss still takes hold of something.
pub view Movable(grip: Grip, at: Vec, label: Str, children: view()) {
  <g
    class="movable"
    class.held={hand.held == grip}
    transform="translate({sheet.place(at).x} {sheet.place(at).y})"
    tabindex="0"
    role="button"
    aria-label={label}
    aria-description="Drag it, or use the arrow keys."
    on.keydown={hand.nudge(grip, event)}
  >
    children()
  </g>
}
