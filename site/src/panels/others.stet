// The kept studies that aren't on the bench: those that a link or another tab took the place of.
import icons { Icon }
import widgets/toasts
import ../bench
import ../kept
import ../study/shelf { is_worth_keeping }
import ../study/study { Study }
import ./controls { Thumbnail }

pub view OtherStudies() {
  live others = kept.studies.reversed().filter(it => it != bench.committed and is_worth_keeping(it))

  if @others.is_empty() { return }

  <section tabindex="-1">
    <h2>"Your other studies"</h2>
    for index, plan in @others key index {
      <div class="other">
        <Thumbnail shape={plan.shape}/>
        <span>"{plan.stone_count} stones, "<br/>{plan.loads.size.with_noun("load", "loads")}</span>
        <button class="small" aria-label="Open study {index + 1}" on.click={open(plan)}>
          "Open"
        </button>
        <button
          class="ghost icon small"
          aria-label="Discard study {index + 1}"
          on.click={discard(plan)}
        >
          <Icon name={icons.x}/>
        </button>
      </div>
    }
  </section>
}

fn open(plan: Study) {
  if not bench.open(plan) { toasts.show("That arch can’t be built.", kind: :error) }
}

action discard(plan: Study) {
  overlap if running

  kept.discard(plan)
  if await toasts.show_with_button("Discarded a study.", "Bring it back") { kept.put_back(plan) }
}
