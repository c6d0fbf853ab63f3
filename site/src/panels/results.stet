// The verdict and the main figures.
import icons { Icon }
import ../bench
import ../study/figures { figures_of }
import ./words

pub view Banner() {
  <div id="verdict" class="banner" role="status">
    <Icon
      name={if bench.current.trial.is_accepted() { icons.circle_check } else { icons.circle_alert }}
    />
    <div>
      <h2>{words.headline(bench.shown)}</h2>
      if words.load_limit(bench.shown) is some(sentence) { <p class="load-limit">{sentence}</p> }
      <p>
        if bench.report is some(report) {
          <span class="origin">"{words.origin(report, bench.goal)} "</span>
        }
        <span class="findings">{words.findings(bench.current)}</span>
      </p>
      <p class="meaning">{words.meaning(bench.shown)}</p>
    </div>
  </div>
}

pub view Figures() {
  line = figures_of(bench.current)
  weight = F64(bench.current.masonry.arch.total_weight())

  <dl class="figures">
    <Force label="Total weight" newtons={weight}/>
    <Force label="Thrust" newtons={line.thrust}/>
    <Force label="Left support" newtons={line.left_support}/>
    <Force label="Right support" newtons={line.right_support}/>
    <Limit label="Thickness used" used={line.thickness_used}/>
    <Limit label="Friction used" used={line.friction_used}/>
  </dl>
}

// Each part has its colour in the force polygon beside it.
pub view WeightParts() {
  (loaded, material) = (bench.current.masonry.arch, bench.current.study.material)

  <div class="parts {material.name}">
    <span>"Of the total weight:"</span>
    <dl>
      <Force label="Stones" newtons={F64(loaded.stones_weight())}/>
      <Force label="Fill" newtons={F64(loaded.fill_weight())}/>
      <Force label="Loads" newtons={F64(loaded.loads_weight())}/>
    </dl>
  </div>
}

view Force(label: Str, newtons: F64?) {
  <div><dt>{label}</dt><dd>{newtons.map(words.kilonewtons) else "–"}</dd></div>
}

view Limit(label: Str, used: F64?) {
  <div>
    <dt>{label}</dt>
    <dd class.over={(used else 0.0) > 1.0}>{used.map(words.percent_used) else "–"}</dd>
  </div>
}
