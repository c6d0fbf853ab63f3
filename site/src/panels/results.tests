// The expected numbers were worked out separately, from the formulas for sectors of a ring.
import test_tabs { css, open_tab }
import ../steps { figure, findings, headline, is_about, number }

with test_tabs

test "the opening line's faults are named, and marked at the same joints" {
  tab = open_tab("/")
  expect headline(tab) == "This line doesn’t fit"
  expect findings(tab)
    == "It escapes at joints 3 and 10–13. It would open a hinge at joints 3 and 12. It also touches a face at joint 2."
  expect tab.count(css(".elevation .escape")) == 5 and tab.count(css(".elevation .hinge")) == 2
  expect [3, 10, 11, 12, 13].all(joint => tab.count(css(".escape[data-joint='{joint}']")) == 1)
  expect is_about(number(tab, ".escape[data-joint='12']", "cx"), 233.2)
  expect is_about(number(tab, ".escape[data-joint='12']", "cy"), -169.5)
  expect is_about(number(tab, ".hinge[data-joint='12']", "cx"), 242.7)
}

test "the opening line touches a face beside one of its hinges, and nowhere else" {
  tab = open_tab("/")
  expect tab.texts(css("tr[data-joint='2'] td"))[3..]
    == ["3 mm", "5%", "inside, touches inner face"]
  expect tab.texts(css("td")).count(cell => cell.contains("touches")) == 1
  expect tab.count(css(".elevation .touch")) == 1 and tab.count(css(".elevation .crack")) == 2
  expect tab.texts(css(".legend li:has(.touch)")) == ["touches"]

  // The inner face has a radius of 3 m, and joint 2 is 24° up it.
  expect tab.attribute(css("g:has(> .touch[data-joint='2'])"), "transform")
    == "translate(-274 -122)"
}

test "the least thrust has three hinges and three cracks, and touches a face beside each" {
  tab = open_tab("/")
  tab.click("Remove load 1")
  tab.click("Least thrust")
  expect figure(tab, "Thrust") == 21.7 and tab.count(css(".elevation .crack")) == 3
  expect findings(tab).ends_with(
    "It would open a hinge at joints 2, 7 and 13. It also touches a face at joints 3, 8 and 12."
  )
  expect tab.count(css(".elevation .touch")) == 3
  for (joint, face) in [(3, "inner"), (8, "outer"), (12, "inner")] {
    expect tab.count(css(".touch[data-joint='{joint}']")) == 1
    expect tab.texts(css("tr[data-joint='{joint}'] td")).last() == "inside, touches {face} face"
  }

  // B is on joint 8, and mustn't hide its mark.
  mark = tab.bounding_box(css(".touch[data-joint='8']"))
  expect mark.width > 1.4 * tab.bounding_box(css("[aria-label='Point B'] circle")).width
}

test "a line that fits says where it leaves the stone, and one that doesn't fit never does" {
  tab = open_tab("/")
  tab.click("Remove load 1")
  tab.type("Number of stones", "3")
  expect headline(tab) == "This line fits" and figure(tab, "Thrust") == 22.2
  expect findings(tab)
    .ends_with("limit. It leaves the stone between joints 1 and 2. Only the joints are checked.")

  tab.type("Thickness", "10")
  expect headline(tab) == "This line fits"
  expect findings(tab).ends_with(
    "It leaves the stone between joints 0 and 1, between joints 1 and 2, and between joints 2 and 3. Only the joints are checked."
  )

  tab.type("Friction coefficient", "20")
  expect findings(tab) == "It slides at joints 0–3."
}

test "the opening arch's six figures are those that the formulas give" {
  tab = open_tab("/")
  expect is_about(figure(tab, "Total weight"), 156.848, within: 0.06)
  expect figure(tab, "Thrust") == 30.4
  expect figure(tab, "Left support") == 82.0 and figure(tab, "Right support") == 74.8
  expect is_about(figure(tab, "Thickness used"), 139.04, within: 1.0)
  expect figure(tab, "Friction used") == 68.0
}

test "points that give no line give no figures but the weight" {
  tab = open_tab("/")
  tab.click("Flat")
  tab.click("Centre the points")
  expect tab.texts(css(".figures dd")) == ["106.3 kN", "–", "–", "–", "–", "–"]
}
