// The working, joint by joint.
import fields
import extra/data_table { Column, column }
import ../bench
import ../drawing/inspector
import ../screen
import ../study/analysis { Analysis }
import ../study/reading { Reading }
import ./words

// Forces are in newtons. The clearance is in millimetres, and is negative outside the stone.
pub data JointRow {
  joint: Int,
  weight: F64,
  force: F64,
  clearance: F64?,
  friction: F64?,
  state: Text,
  is_at_fault: Bool,
}

pub JointRow is fields.Fields

fn row_for(shown: Analysis, reading: Reading) -> JointRow {
  bed = shown.masonry.bed(reading.joint)
  length = (bed.outer - bed.inner).length()
  JointRow {
    joint: reading.joint,
    weight: F64(shown.masonry.arch.burden_before(reading.joint).newtons),
    force: reading.force.length(),
    clearance: reading.bearing.map(it => min(it.across, 1.0 - it.across) * length),
    friction: reading.bearing?.friction_used,
    state: words.joint_state(reading),
    is_at_fault: reading.escapes or reading.slides,
  }
}

fn wide_columns() -> List<Column> {
  [
    column("joint", "Joint", width: 72),
    column("weight", "Weight so far", width: 130, numeric: true),
    column("force", "Force", width: 100, numeric: true),
    column("clearance", "From a face", width: 135, numeric: true),
    column("friction", "Friction used", width: 130, numeric: true),
    column("state", "State", width: 215, cell_class: "wrap"),
  ]
}

// The first four fit a phone that's 390 pixels wide, and the forces are a scroll away.
fn narrow_columns() -> List<Column> {
  [
    column("joint", "Joint", width: 60),
    column("clearance", "From a face", width: 76, numeric: true, cell_class: "wrap"),
    column("friction", "Friction used", width: 78, numeric: true, cell_class: "wrap"),
    column("state", "State", width: 122, cell_class: "wrap"),
    column("weight", "Weight so far", width: 90, numeric: true),
    column("force", "Force", width: 100, numeric: true),
  ]
}

pub view JointTable() {
  live rows = bench.current.readings.map(reading => row_for(bench.current, reading))
  live columns = if screen.is_narrow { narrow_columns() } else { wide_columns() }
  live table = data_table.table(@rows, row => "{row.joint}", @columns, is_paged: false)

  <section class="joints">
    <h2>"Joint by joint"</h2>
    if screen.is_narrow and not @rows.is_empty() {
      <p class="hint">"Scroll sideways for the weight and the force."</p>
    }
    <data_table.Table
      table={@table}
      label="Joints"
      empty="There’s no line to measure."
      cards={false}
      class.pin-first={screen.is_narrow}
    >
      view row(index, row) {
        <data_table.TableRow
          table={@table}
          index={index}
          row={row}
          cell={Cell}
          data-joint={row.record.joint}
          class.inspected={inspector.reading?.joint == row.record.joint}
          on.pointerenter={inspector.look_at(row.record.joint)}
          on.pointerleave={inspector.look_at(none)}
        />
      }
    </data_table.Table>
  </section>
}

view Cell(row: JointRow, field: Text) {
  match field {
    "joint" => "{row.joint}"
    "weight" => "{words.kilonewtons(row.weight)}"
    "force" => "{words.kilonewtons(row.force)}"
    "clearance" => "{row.clearance.map(words.clearance) else "–"}"
    "friction" => "{row.friction.map(words.percent_used) else "–"}"
    else => <span class.over={row.is_at_fault}>{row.state}</span>
  }
}
