// The joint that's being looked at, which stands out in the arch, the polygon and the table.
import ../bench
import ../geometry/vec { Vec }
import ../panels/words
import ./grips { nearest_of }
import ./outlines
import ./sheet

const reach_millimetres = 500.0

// The joint that's under the pointer, and the one that the slider is on while it has the focus.
var chosen: Int? = none
var picked: Int? = none

live wanted = if @chosen is none { @picked } else { @chosen }
pub live reading = bench.current.readings.first_where(it => it.joint == @wanted)

pub fn look_at(joint: Int?) { @chosen = joint }

pub fn look_near(point: Vec) {
  built = bench.current.masonry
  joint = nearest_of(0, built.stones.size, at => built.bed(at).distance_to(point, 0.0, 1.0))
  is_near = built.bed(joint).distance_to(point, 0.0, 1.0) <= reach_millimetres
  @chosen = if is_near { joint } else { none }
}

pub view InspectedJoint(top: F64) {
  shown = @reading else return
  bed = bench.current.masonry.bed(shown.joint)

  <polyline class="inspected-bed" points={sheet.points([bed.inner, bed.outer])}/>
  if shown.bearing is some(bearing) {
    <polyline
      class="force-arrow"
      points={sheet.points(outlines.arrow(bearing.point, shown.force))}
    />
  }
  <text class="readout" x={sheet.left + 18.0} y={top + 30.0}>{words.joint_summary(shown)}</text>
}

// This does for the keys and for a finger what pointing at a joint does.
pub view JointPicker() {
  live joint = @reading?.joint else 0

  <label class="slider">
    <span>"Pick out a joint"</span>
    <b>{@reading.map(it => "{it.joint}") else "–"}</b>
    <input
      type="range"
      aria-label="Pick out a joint"
      aria-valuetext={@reading.map(words.joint_summary)}
      disabled={bench.current.readings.is_empty()}
      min="0"
      max={bench.current.study.stone_count}
      value={@joint}
      on.focus={@picked = @joint}
      on.input={(@chosen, @picked) = (none, value)}
      on.blur={@picked = none}
    />
  </label>
}
