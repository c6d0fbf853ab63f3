import ./presets { opening }

fn with_stones(stone_count: Int) -> Study { Study { ..opening, stone_count } }

// The stones of each study that's kept, once a tab has gone through these versions in turn.
fn kept_after(earlier: [Entry], versions: [Version]) -> List<Int> {
  var tab = Tab("this"), kept: List<Entry> = copy earlier
  for at in 1..versions.size {
    (from, to) = (versions[at - 1], versions[at])
    (kept, tab) = (tab.save(kept, from, to), tab.after_save(kept, from, to))
  }

  studies_in(kept).map(it => it.stone_count)
}

const first = Version(with_stones(15))
const edited = first.edited(with_stones(16))
const linked = edited.opened(with_stones(17))

test "a tab's edits replace its own study, and leave another tab's" {
  expect kept_after([Entry(first.study, "other")], [first, edited, edited.edited(with_stones(20))])
    == [15, 20]
}

test "opening a study replaces none, and neither does undoing that" {
  expect kept_after([], [first, edited, linked]) == [16, 17]
  expect kept_after([], [first, edited, linked, edited]) == [17, 16]
}

test "edits that pass through one of their tab's other studies leave it kept" {
  passing = [16, 14, 13].map(count => linked.edited(with_stones(count)))
  expect kept_after([], [first, edited, linked] + passing) == [16, 13]
}
