import test_tabs { BrowserTab, css, open_tab }
import ./sound/speaker { Speaker }
import ./visitor { SilentSpeaker, finding, gates, hint, pick }

with test_tabs, Speaker = SilentSpeaker {}

fn red_grains(tab: BrowserTab) -> Text { tab.attribute(css(".defeats"), "d") else "" }

test "the first layout is one gate short, and the right gate mends it" {
  tab = open_tab("/")
  expect finding(tab)
    == "The sea can defeat it: 12 of the 256 tunes of green and white come out unsorted."
  expect tab.texts(css(".tally dd")) == ["18", "19"]
  pick(tab, ["F6", "G6"])
  expect finding(tab)
    == "It sorts every tune: All 256 tunes of green and white come out rising, and so every other tune must too."
  expect tab.texts(css(".tally dd")) == ["19", "19"] and red_grains(tab) == ""
  tab.click("Undo")
  pick(tab, ["G6", "H6"])
  expect finding(tab).starts_with("The sea can defeat it: 12 of")
}

// With only the gates AC and AB, only green-white-green goes wrong. With AC alone, so does
// white-green-white.
test "there's a red grain for each tune that comes out unsorted" {
  tab = open_tab("/")
  for _ in 0..5 { tab.click("Fewer pieces") }
  pick(tab, ["B3"])
  expect finding(tab).ends_with("1 of the 8 tunes of green and white comes out unsorted.")
  expect red_grains(tab) == "M2.5 0.5h0"
  pick(tab, ["A2"])
  expect red_grains(tab) == "M2.5 0.5h0M1.5 1.5h0"
}

test "a suggested gate mends the first layout, and a needless one is pointed out" {
  tab = open_tab("/")
  tab.click("Add a gate for me")
  expect gates(tab, 6) == "BC DE FG" and tab.count(css(".idle, .idle-note")) == 0
  expect gates(tab, 6, kind: ".suggested") == "FG"
  expect hint(tab) == "Added a gate between lanes F and G, in column 6."
  expect tab.is_visible("No layout for 8 pieces can do it with fewer gates.")
  pick(tab, ["A7", "C7"])
  expect gates(tab, 7, kind: ".idle") == "AC" and tab.count(css(".gate.idle")) == 1
  expect tab.is_visible("It can be done with 1 gate fewer. Can you find a way?")
  expect tab.is_visible("Dashed gates never swap anything. You have 1.")
}

test "a full board explains why no gate can be suggested" {
  tab = open_tab("/")
  for _ in 0..5 { tab.click("Fewer pieces") }
  pick(tab, ["B3"])
  for column in 3..=24 { pick(tab, ["A{column}", "B{column}"]) }
  tab.click("Add a gate for me")
  expect hint(tab).starts_with("The board is full")
}

test "a suggestion that's undone is no longer announced" {
  tab = open_tab("/")
  tab.click("Add a gate for me")
  tab.click("Undo")
  expect hint(tab).starts_with("Pick two pegs")
}
