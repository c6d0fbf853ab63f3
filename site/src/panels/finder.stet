// The controls of the search.
import ../bench
import ../search/search { Goal }
import ../study/pins { centred }
import ../study/study { Study }

pub view Finder() {
  <section>
    <header>
      <h2>"Search"</h2>
      <button class="ghost small" on.click={centre_pins()}>"Centre the points"</button>
    </header>
    <div class="goals">
      for goal in Goal.all {
        <button class.primary={goal == :safest} on.click={bench.search_for(goal)}>
          {goal.label}
        </button>
      }
    </div>
    <label>
      <input
        type="checkbox"
        role="switch"
        checked={bench.keeps_searching}
        on.change={bench.set_keeps_searching(checked)}
      />
      "Search again at every change"
    </label>
  </section>
}

fn centre_pins() {
  bench.set_keeps_searching(false)
  bench.change(Study { ..bench.current.study, pins: centred })
}
