// Draws the loads, whether they're hung or on top.
import ../geometry/vec { Vec }
import ../panels/words
import ../study/analysis { Analysis }
import ../study/masonry { Masonry }
import ./grips
import ./movables { Movable }
import ./sheet

pub view Loads(shown: Analysis) {
  for index, load in shown.study.loads key index {
    (root, at) = (grips.root_of(shown, index), grips.position(shown, :load(index)))
    is_hung = load.mounting == :hung
    <Spread built={shown.masonry} load={index}/>
    <polyline
      class={if is_hung { "chain" } else { "post" }}
      points={sheet.points([root, Vec(root.x, at.y)])}
    />
    <circle class="iron" cx={sheet.place(root).x} cy={sheet.place(root).y} r="3.5"/>
    <Movable
      grip={:load(index)}
      at={at}
      label={if is_hung { "Hanging load {index + 1}" } else { "Load {index + 1} on top" }}
    >
      <g class="weight">
        // This outline's size is weight_half_size in grips.stet.
        <path
          class="knob iron"
          d="M -15 -17 H 15 L 21 17 H -21 Z"
          transform="scale({grips.weight_scale(load.kilonewtons)})"
        />
        <text y="0">"{load.kilonewtons}"</text>
        <text class="unit" y="11">"kN"</text>
      </g>
    </Movable>
  }
}

// A load's spread through the fill, as a wedge down to each stone that takes a part of it.
view Spread(built: Masonry, load: Int) {
  footing = built.loads[load].footing else return
  ledges = footing.ledges(built.top)

  if ledges.is_empty() { return }

  for part in built.loads[load].parts key part.stone {
    stone = part.stone
    floor = ledges.filter(it => it.stone == stone).flat_map(it => [it.left, it.right])
    <g class="spread" data-stone={stone}>
      <title>
        "{words.kilonewtons(F64(part.newtons))} of load {load + 1}, between joints {stone} and {stone + 1}"
      </title>
      <polygon points={sheet.points([footing.point] + floor)}/>
      <polyline points={sheet.points(floor)}/>
    </g>
  }
}
