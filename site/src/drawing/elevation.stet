// The main drawing.
import ../bench
import ./marks { ThrustLine }
import ./sheet
import ./stonework { Backdrop, Stonework }

pub view Elevation() {
  <svg
    class="elevation {bench.current.study.material.name}"
    viewBox="{sheet.left} {sheet.top} {sheet.width} {sheet.height}"
    role="group"
    aria-label="The arch and its line of thrust"
  >
    <Backdrop/>
    <Stonework built={bench.current.masonry}/>
    <ThrustLine shown={bench.current}/>
  </svg>
}
