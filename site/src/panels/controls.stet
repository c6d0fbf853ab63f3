// The controls for the shape, the stones, the fill and the loads.
import icons { Icon }
import ../bench
import ../drawing/hand
import ../drawing/sheet
import ../geometry/curve { follow }
import ../geometry/ring { Shape }
import ../geometry/vec { nearest_int }
import ../screen
import ../study/presets { Preset }
import ../study/study {
  Fill, Material, Mounting, Study, depth_step, max_depth, max_fill_weight, max_load_kilonewtons,
  max_loads, max_stones, max_thickness_setting, min_depth, min_fill_weight, min_stones,
  min_thickness_setting,
}
import ./words

live plan = bench.current.study

pub view ShapeControls() {
  centimetres = nearest_int(@plan.shape.thickness() / 10.0)

  <section>
    <h2>"Shape"</h2>
    <div class="presets">
      for preset in Preset.all { <PresetButton preset={preset}/> }
    </div>
    <Slider
      label="Thickness"
      shown="{centimetres} cm"
      amount={centimetres}
      low={min_thickness_setting}
      high={max_thickness_setting}
      on.slide={bench.preview(@plan.with_thickness(value))}
    />
    <label>
      <input
        type="checkbox"
        role="switch"
        checked={hand.mirrors}
        on.change={hand.set_mirrors(checked)}
      />
      "Drag both sides at once"
    </label>
  </section>
}

view PresetButton(preset: Preset) {
  live shape = preset.shape()

  <button
    class="plain"
    aria-pressed={@plan.shape == @shape}
    on.click={bench.change(@plan.with_new_arch(@shape, preset.pins()))}
  >
    <Thumbnail shape={@shape}/>
    {preset.label}
  </button>
}

pub view Thumbnail(shape: Shape) {
  live outline = sheet.points(follow(shape.inner) + follow(shape.outer).reversed())

  <svg class="thumbnail" viewBox="-420 -460 840 480" aria-hidden="true">
    <polygon points={@outline}/>
  </svg>
}

pub view StoneControls() {
  <section>
    <h2>"Stones"</h2>
    <Slider
      label="Number of stones"
      shown="{@plan.stone_count}"
      amount={@plan.stone_count}
      low={min_stones}
      high={max_stones}
      on.slide={bench.preview(Study { ..@plan, stone_count: value })}
    />
    <Slider
      label="Friction coefficient"
      shown={(F64(@plan.friction) / 100.0).to_fixed(2)}
      amount={@plan.friction}
      low={5}
      high={100}
      on.slide={bench.preview(Study { ..@plan, friction: value })}
    />
    <select
      aria-label="Material"
      value={@plan.material}
      on.change={bench.change(Study { ..@plan, material: value })}
    >
      for material in Material.all {
        <option value={material.name}>
          "{material.label}, {material.kilonewtons_per_cubic_metre} kN/m³"
        </option>
      }
    </select>
  </section>
}

pub view FillControls() {
  chosen = @plan.fill

  <section>
    <h2>"Fill"</h2>
    <label>
      <input
        type="checkbox"
        role="switch"
        checked={chosen.is_on}
        on.change={bench.change(Study { ..@plan, fill: Fill { ..@plan.fill, is_on: checked } })}
      />
      "Fill over the arch"
    </label>
    if chosen.is_on {
      <Slider
        label="Depth at the crown"
        shown={words.metres(F64(chosen.depth_centimetres * 10))}
        amount={chosen.depth_centimetres}
        low={min_depth}
        high={max_depth}
        step={depth_step}
        on.slide={set_fill(Fill { ..@plan.fill, depth_centimetres: value })}
      />
      <Slider
        label="Weight of the fill"
        shown="{chosen.kilonewtons_per_cubic_metre} kN/m³"
        amount={chosen.kilonewtons_per_cubic_metre}
        low={min_fill_weight}
        high={max_fill_weight}
        on.slide={set_fill(Fill { ..@plan.fill, kilonewtons_per_cubic_metre: value })}
      />
    }
  </section>
}

fn set_fill(fill: Fill) { bench.preview(Study { ..@plan, fill }) }

pub view LoadControls() {
  <section tabindex="-1">
    <header>
      <h2>"Loads"</h2>
      <button
        class="small"
        disabled={@plan.loads.size == max_loads}
        on.click={bench.change(@plan.with_new_load())}
      >
        <Icon name={icons.plus}/>"Hang a load"
      </button>
    </header>
    if @plan.loads.is_empty() {
      <p class="hint">
        "The arch carries only its own weight{if @plan.fill.is_on { " and the fill" } else { "" }}."
      </p>
    }
    for index, load in @plan.loads key index {
      <div class="load">
        <Slider
          label="Load {index + 1}"
          shown="{load.kilonewtons} kN"
          amount={load.kilonewtons}
          low={1}
          high={max_load_kilonewtons}
          on.slide={bench.preview(@plan.with_weight(index, value))}
        />
        <button
          class="ghost icon small"
          aria-label="Remove load {index + 1}"
          on.click={bench.change(@plan.without_load(index))}
        >
          <Icon name={icons.x}/>
        </button>
        <div class="mounting">
          <select
            aria-label="Position of load {index + 1}"
            value={load.mounting}
            on.change={bench.change(@plan.with_mounting(index, value))}
          >
            for mounting in Mounting.all { <option value={mounting.name}>{mounting.label}</option> }
          </select>
          <button
            class="small"
            aria-label="Greatest load for load {index + 1}"
            on.click={find_greatest_load(index)}
          >
            "Greatest load"
          </button>
          if bench.current.masonry.loads.get(index)?.footing is some(footing) {
            <span class="hint">{words.spread(footing.width)}</span>
          }
        </div>
      </div>
    }
  </section>
}

// On a phone the verdict is far above the loads. It may not all fit, and it starts with the answer.
fn find_greatest_load(index: Int) {
  bench.find_greatest_load(index)
  if screen.is_narrow or screen.is_short { Window.scroll_to("verdict") }
}

// The drawing follows the thumb, and the whole slide is one step to undo.
view Slider(
  label: Str,
  shown: Str,
  amount: Int,
  low: Int,
  high: Int,
  step: Int = 1,
  on.slide: Int,
) {
  <label class="slider">
    <span>{label}</span>
    <b>{shown}</b>
    <input
      type="range"
      aria-label={label}
      aria-valuetext={shown}
      min={low}
      max={high}
      step={step}
      value={amount}
      on.input={
        bench.begin(:slider(label))
        on.slide(value)
      }
      on.change={bench.finish()}
      on.pointerup={bench.finish()}
      on.pointercancel={bench.finish()}
    />
  </label>
}
