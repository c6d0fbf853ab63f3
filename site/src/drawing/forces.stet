// The drawing of the force polygon.
import ../bench
import ../panels/words
import ./inspector
import ./polygon { Polygon }

pub view ForcePolygon() {
  shown = bench.current

  <svg
    class="forces {shown.study.material.name}"
    viewBox="0 0 {polygon.width} {polygon.height}"
    role="img"
    aria-label="The force polygon"
  >
    if shown.readings.first() is some(first) {
      drawn = polygon.lay_out(shown.masonry.arch, first.force)
      <Rays drawn={drawn}/>
      <LoadLine drawn={drawn}/>
      <Measures drawn={drawn} thrust={first.force.x}/>
    } else {
      <text x={polygon.width / 2.0} y={polygon.height / 2.0} text-anchor="middle">
        "No line, so no polygon"
      </text>
    }
  </svg>
}

view Rays(drawn: Polygon) {
  pole = drawn.pole
  (first, last) = (drawn.divisions[0], drawn.divisions[drawn.divisions.size - 1])

  <path class="fan" d="M {pole.x} {pole.y} L {first.x} {first.y} L {last.x} {last.y} Z"/>
  for joint, end in drawn.divisions key joint {
    state = bench.current.readings.get(joint) else continue
    <line
      class="ray"
      class.escaping={state.escapes}
      class.sliding={state.slides}
      class.inspected={inspector.reading?.joint == joint}
      data-joint={joint}
      x1={pole.x}
      y1={pole.y}
      x2={end.x}
      y2={end.y}
    />
  }
  <circle class="pole" cx={pole.x} cy={pole.y} r="4.5"/>
  <text
    x={pole.x + (if pole.x < first.x { -15.0 } else { 15.0 })}
    y={pole.y + 4.5}
    text-anchor="middle"
  >
    "O"
  </text>
}

view LoadLine(drawn: Polygon) {
  x = drawn.divisions[0].x

  for at, stretch in drawn.stretches key at {
    // A short stretch has a finer outline, which would otherwise hide its colour.
    height = stretch.bottom - stretch.top
    <rect
      class={stretch.source.class}
      x={x}
      y={stretch.top}
      width="11"
      height={height}
      style.stroke-width="{min(height / 5.0, 1.2)}px"
    />
  }
  for joint in [0, drawn.divisions.size - 1] {
    <text x={x + 16.0} y={drawn.divisions[joint].y + 4.5}>"{joint}"</text>
  }
}

// The pole's distance from the load line is the thrust, which also gives the drawing its scale.
view Measures(drawn: Polygon, thrust: F64) {
  (from, to) = (drawn.pole.x, drawn.divisions[0].x)
  level = polygon.height - 28.0

  <line class="guide" x1={from} y1={drawn.pole.y} x2={from} y2={level}/>
  <g class="scale-bar">
    <path d="M {from} {level - 6.0} v 6 H {to} v -6"/>
    <text x={(from + to) / 2.0} y={level + 18.0} text-anchor="middle">
      "Thrust {words.kilonewtons(thrust)}"
    </text>
  </g>
}
