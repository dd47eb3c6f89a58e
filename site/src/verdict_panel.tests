import test_tabs { BrowserTab, css, open_tab }
import ./sound/speaker { Speaker }
import ./visitor { SilentSpeaker, bar, finding, gates, hint, pick, tally }

with test_tabs, Speaker = SilentSpeaker {}

const invitation = "Can you find a way? Each goal may need a layout of its own."

fn red_grains(tab: BrowserTab) -> Text { tab.attribute(css(".defeats"), "d") else "" }

test "the first layout is one gate short, and the right gate mends it" {
  tab = open_tab("/")
  expect finding(tab)
    == "The sea can defeat it: 12 of the 256 tunes of green and white come out unsorted."
  expect tally(tab) == "18/6 against 19/6"
  pick(tab, ["F6", "G6"])
  expect finding(tab)
    == "It sorts every tune: All 256 tunes of green and white come out rising, and so every other tune must too."
  expect tally(tab) == "19/6 against 19/6" and red_grains(tab) == ""
  tab.click("Undo")
  pick(tab, ["G6", "H6"])
  expect finding(tab).starts_with("The sea can defeat it: 12 of")
}

// With only the gates AC and AB, only green-white-green goes wrong. With AC alone, so does
// white-green-white.
test "there's a red grain for each tune that comes out unsorted" {
  tab = open_tab("/")
  for _ in 0..5 { tab.click("Fewer pieces") }
  pick(tab, ["B3"])
  expect finding(tab).ends_with("1 of the 8 tunes of green and white comes out unsorted.")
  expect red_grains(tab) == "M2.5 0.5h0"
  pick(tab, ["A2"])
  expect red_grains(tab) == "M2.5 0.5h0M1.5 1.5h0"
}

test "a suggested gate mends the first layout, and a needless one is pointed out" {
  tab = open_tab("/")
  tab.click("Add a gate for me")
  expect gates(tab, 6) == "BC DE FG" and tab.count(css(".idle, .idle-note")) == 0
  expect gates(tab, 6, kind: ".suggested") == "FG"
  expect hint(tab) == "Added a gate between lanes F and G, in column 6."
  expect tab.is_visible("No layout for 8 pieces can do it with fewer gates.")
  pick(tab, ["A7", "C7"])
  expect gates(tab, 7, kind: ".idle") == "AC" and tab.count(css(".gate.idle")) == 1
  expect tab.is_visible("It can be done with 1 gate fewer.") and tab.is_visible(invitation)
  expect tab.is_visible("Dashed gates never swap anything. You have 1.")
}

test "a full board explains why no gate can be suggested" {
  tab = open_tab("/")
  for _ in 0..5 { tab.click("Fewer pieces") }
  pick(tab, ["B3"])
  for column in 3..=24 { pick(tab, ["A{column}", "B{column}"]) }
  tab.click("Add a gate for me")
  expect hint(tab).starts_with("The board is full")
}

test "empty columns count and New doesn't, and a layout that doesn't sort gets no remark" {
  tab = open_tab("/#dcba.ab..cd.")
  expect tab.texts(css(".tally dt"))
    == ["Gates", "Fewest that can sort", "Columns", "Fewest that can sort"]
  expect tally(tab) == "2/4 against 5/3" and tab.count(css(".remark")) == 0
}

test "every number of pieces has its published goals" {
  tab = open_tab("/#ba")
  for goals in "1/1 3/3 5/3 9/5 12/5 16/6 19/6 25/7 29/7 35/8 39/8".words() {
    expect tally(tab) == "0/0 against {goals}"
    if tab.is_enabled("More pieces") { tab.click("More pieces") }
  }
}

fn remarks_on(link: Str) -> List<Text> { open_tab("/#{link}").texts(css(".remarks p")) }

test "a layout that sorts is told how far it is from each goal" {
  fewest_gates = "No layout for 4 pieces can do it with fewer gates."
  fewest_columns = "No layout for 4 pieces can do it with fewer columns."
  expect remarks_on("dcba.abcd.acbd.bc") == [fewest_gates, fewest_columns]
  expect remarks_on("dcba.abcd.acbd.adbc")
    == ["It can be done with 1 gate fewer.", fewest_columns, invitation]
  expect remarks_on("dcba.ab..cd.ac.bd.bc")
    == [fewest_gates, "It can be done with 3 columns fewer.", invitation]
}

test "grains stay small with few pieces, and a red one can still be picked" {
  set_time_limit(120s)
  tab = open_tab("/")
  for (link, across) in [("ba", 2.0), ("cba", 4.0), ("dcba", 4.0)] {
    tab.visit("/#{link}")
    expect tab.bounding_box(css("figure svg")).width == 24.0 * across
  }

  tab.point_at(css("figure svg"), 1.5, 1.5)
  tab.pointer_down()
  tab.pointer_up()
  expect bar(tab, 0) == "4 1 4 1"
}
