import widgets/shortcuts
import widgets/toasts
import ./sharing
import ./bench
import ./drawing/elevation { Elevation }
import ./drawing/forces { ForcePolygon }
import ./drawing/inspector { JointPicker }
import ./panels/controls { FillControls, LoadControls, ShapeControls, StoneControls }
import ./panels/finder { Finder }
import ./panels/help { Legend }
import ./panels/joints { JointTable }
import ./panels/others { OtherStudies }
import ./panels/results { Banner, Figures, WeightParts }
import ./panels/toolbar { Toolbar }

view Page() {
  var listener = shortcuts.Listener()

  task open_link { sharing.open_link() }

  <div
    class="page"
    class.accepted={bench.current.trial.is_accepted()}
    on.keydown={
      if @listener.press(event, toolbar.commands) is some(order) { toolbar.carry_out(order) }
    }
  >
    <header class="masthead">
      <hgroup>
        <h1>"Stone Arch Thrust Line"</h1>
        <p>"An arch of loose blocks can stand if a line of compression fits inside it."</p>
      </hgroup>
      <Toolbar/>
    </header>
    <main class="bench">
      <section class="board" aria-label="Drawing">
        <Elevation/>
        <Legend/>
        <Banner/>
        <Figures/>
        <WeightParts/>
      </section>
      <div class="side answers">
        <Finder/>
        <section>
          <h2>"Force polygon"</h2>
          <ForcePolygon/>
          <JointPicker/>
          <p class="hint">
            "The weights are stacked to scale: each stone, then its fill and its loads. "
            "Each ray from O is the force across one joint."
          </p>
        </section>
      </div>
      <div class="side choices">
        <ShapeControls/>
        <StoneControls/>
        <FillControls/>
        <LoadControls/>
        <OtherStudies/>
      </div>
      <JointTable/>
    </main>
    <toasts.ToastList/>
  </div>
}
