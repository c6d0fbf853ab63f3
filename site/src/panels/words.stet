// How results are put into words.
import ../search/search { Goal, Outcome, ceiling_reached }
import ../search/showing { Showing }
import ../study/analysis { Analysis }
import ../study/pieces { stones_left }
import ../study/reading { Reading }
import ../study/study { max_load_kilonewtons }

pub fn kilonewtons(newtons: F64) -> Text {
  if newtons.abs() < 50.0 { return "0.0 kN" }  // Otherwise a tiny pull would read as "-0.0".
  "{(newtons / 1000.0).to_fixed(1)} kN"
}

pub fn metres(millimetres: F64) -> Text {
  "{(millimetres / 1000.0).to_fixed(2).replace("-", "−")} m"
}

pub fn spread(millimetres: F64) -> Text {
  if millimetres < 1e-6 { return "Doesn’t spread" }
  "Spreads over {if millimetres < 5.0 { "less than 0.01 m" } else { metres(millimetres) }}"
}

// This rounds up, so that a line that's just over a limit never reads as 100%.
pub fn percent_used(fraction: F64) -> Text {
  if fraction > 9.99 { return "over 999%" }
  percent =
    (fraction * 100.0 - 1e-9).ceil().to_int_clamped(if fraction > 1.0 { 101 } else { 0 }, 999)
  "{percent}%"
}

// Names joints, which are given in order, as in "joints 0, 4–7 and 9".
pub fn joint_names(joints: [Int]) -> Text {
  var parts = List<Text>(), start = 0
  while start < joints.size {
    var end = start + 1
    while end < joints.size and joints[end] == joints[end - 1] + 1 { end += 1 }

    is_run = end - start >= 3
    parts.push(if is_run { "{joints[start]}–{joints[end - 1]}" } else { "{joints[start]}" })
    start = if is_run { end } else { start + 1 }
  }

  last = parts.pop() else return "no joints"
  noun = if joints.size == 1 { "joint" } else { "joints" }
  if parts.is_empty() { "{noun} {last}" } else { "{noun} {parts.join(", ")} and {last}" }
}

pub fn headline(shown: Showing) -> Text {
  claim (result == "This line fits") == shown.analysis.trial.is_accepted()
  claim (result == "No line found") == (shown.report is some(:no_line(_)))

  trial = shown.analysis.trial
  if shown.report is some(:no_line(_)) { return "No line found" }
  if trial.verdict is none { return "These points give no line" }
  if trial.is_accepted() { "This line fits" } else { "This line doesn’t fit" }
}

// Where the line came from, if it was a search.
pub fn origin(report: Outcome, goal: Goal) -> Text {
  :found(trial) = report else return "This is the search’s nearest miss."
  if goal != :least_thrust and ceiling_reached(trial) is some(ceiling) {
    beyond = if goal == :safest { "a safer line may need more" } else { "more may fit" }
    return "The search stops at a thrust of {ceiling} times the weight, and {beyond}."
  }

  match goal {
    :safest => "This is the safest line found."
    :least_thrust => "This line has the least thrust found."
    :most_thrust => "This line has the most thrust found."
  }
}

// What came of asking for a load's greatest weight. It doesn't say that more would bring the arch
// down, since a search that fails hasn't shown that.
pub fn load_limit(shown: Showing) -> Text? {
  claim (result is none) == (shown.tested_load is none)

  index = try shown.tested_load
  (load, weight) = ("load {index + 1}", shown.analysis.study.loads[index].kilonewtons)
  if not shown.analysis.trial.is_accepted() {
    tried = "any weight from 1 to {max_load_kilonewtons} kN"
    return "No line was found with {load} at {tried}, so it stays at {weight} kN."
  }

  carried = "The arch can carry {load} at {weight} kN"
  if weight == max_load_kilonewtons {
    return "{carried}, and the slider ends there, so no heavier weight was tried."
  }

  "{carried}, which is the greatest weight for which a line was found."
}

// What the line does at the joints, and between them.
pub fn findings(shown: Analysis) -> Text {
  if shown.trial.verdict is none { return "A, B and C are in a straight row." }

  readings = shown.readings
  var sentences: List<Text> = [
    sentence("It escapes at", readings, it => it.escapes and it.bearing is not none),
    sentence("It slides at", readings, it => it.slides),
    sentence("It would have to pull on", readings, it => it.bearing is none),
    sentence("It would open a hinge at", readings, it => it.hinge is not none),
    sentence("It also touches a face at", readings, it => it.touches is not none),
    departures(stones_left(shown)),
  ]

  // This names the line, since the sentence before it may be about the search.
  if shown.trial.is_accepted() {
    sentences.insert(
      0,
      "The line stays inside all {readings.size} joints and within the friction limit.",
    )
  }

  sentences.filter(it => not it.is_empty()).join(" ")
}

fn sentence(opening: Str, readings: [Reading], applies: fn(Reading) -> Bool) -> Text {
  joints = readings.filter(applies).map(it => it.joint)
  if joints.is_empty() { "" } else { "{opening} {joint_names(joints)}." }
}

fn departures(stones: [Int]) -> Text {
  var places = stones.map(stone => "between joints {stone} and {stone + 1}")
  last = places.pop() else return ""
  named = if places.is_empty() { last } else { "{places.join(", ")}, and {last}" }
  "It leaves the stone {named}. Only the joints are checked."
}

const can_stand = "So the arch can stand, as long as its abutments hold."

const may_yet_stand =
  "A failed search doesn’t show that the arch must fall. Try another shape, thickness or load."

// What that does and doesn't say about the arch.
pub fn meaning(shown: Showing) -> Text {
  claim (result == can_stand) == shown.analysis.trial.is_accepted()
  claim if shown.report is some(:no_line(_)) { result == may_yet_stand }

  trial = shown.analysis.trial
  if shown.report is some(:no_line(_)) { return may_yet_stand }
  if trial.verdict is none { return "Move one of them out of the row." }
  if trial.is_accepted() { return can_stand }

  "Another line may still fit. Drag A, B and C, or search for one."
}

pub fn joint_state(joint: Reading) -> Text {
  if joint.bearing is none { return "pulled apart" }

  var parts: List<Text> = [if joint.escapes { "escapes" } else { "inside" }]
  if joint.slides { parts.push("slides") }
  if joint.hinge is some(face) { parts.push("{face.name} hinge") }
  if joint.touches is some(face) { parts.push("touches {face.name} face") }
  parts.join(", ")
}

pub fn joint_summary(joint: Reading) -> Text {
  "Joint {joint.joint}: {kilonewtons(joint.force.length())}, {joint_state(joint)}"
}

// An escape is rounded up, so that it never reads as nothing.
pub fn clearance(millimetres: F64) -> Text {
  if millimetres < 0.0 { return "{(-millimetres).ceil().to_fixed(0)} mm outside" }
  "{millimetres.to_fixed(0)} mm"
}
