// The main drawing.
import ../bench
import ./earthwork { Earthwork }
import ./hand
import ./inspector { InspectedJoint }
import ./loads { Loads }
import ./marks { ThrustLine }
import ./movables { FillLevel, Handles, Pins }
import ./sheet
import ./stonework { Backdrop, JointNumbers, Stonework }

pub view Elevation() {
  <svg
    class="elevation {bench.current.study.material.name}"
    viewBox="{sheet.left} {hand.sheet_top} {sheet.width} {sheet.bottom - hand.sheet_top}"
    role="group"
    aria-label="The arch and its line of thrust"
    class.tall={hand.sheet_top < sheet.usual_top}
    class.dragging={hand.held is not none}
    on.pointerdown={hand.press(event)}
    on.pointermove={hand.move(event)}
    on.pointerup={hand.release(event)}
    on.pointerleave={if not event.touch { inspector.look_at(none) }}
    on.pointercancel={hand.abandon(event)}
  >
    <Backdrop top={hand.sheet_top}/>
    <Earthwork built={bench.current.masonry}/>
    <Stonework built={bench.current.masonry}/>
    <FillLevel shown={bench.current}/>
    <Loads shown={bench.current}/>
    <Handles shown={bench.current}/>
    <JointNumbers built={bench.current.masonry}/>
    <ThrustLine shown={bench.current}/>
    <InspectedJoint top={hand.sheet_top}/>
    <Pins shown={bench.current}/>
    <text
      class="prompt"
      class.blocked={bench.is_blocked}
      x={sheet.left + 18.0}
      y={sheet.bottom - 18.0}
    >
      if bench.is_blocked {
        "The curves can’t touch, fold or leave the sheet."
      } else if bench.current.study.fill.is_on {
        "Drag A, B, C, a handle, the stones, a weight or the surface."
      } else {
        "Drag A, B and C, the square handles, the stones or a weight."
      }
    </text>
  </svg>
}
