import test_tabs { BrowserTab, open_tab }
import ./sound/speaker { Speaker }
import ./visitor { SilentSpeaker, bar, finding, gates, hint, outcome, pick, stored_songs, tally }

with test_tabs, Speaker = SilentSpeaker {}

test "Pack is one change to the same song, with one Undo" {
  tab = open_tab("/#dcba.ab..cd.ac.bd.bc")
  expect tally(tab) == "5/6 against 5/3" and tab.is_enabled("Pack")
  tab.press_in("Pack", "enter")
  expect [gates(tab, 1), gates(tab, 2), gates(tab, 3)] == ["AB CD", "AC BD", "BC"]
  expect tally(tab) == "5/3 against 5/3" and stored_songs(tab) == ["dcba.abcd.acbd.bc"]
  expect tab.is_disabled("Pack") and tab.is_focused("Pack")
  tab.press("enter")
  tab.click("Undo")
  expect tally(tab) == "5/6 against 5/3" and stored_songs(tab) == ["dcba.ab..cd.ac.bd.bc"]
}

test "Pack is unavailable when it would change nothing" {
  tab = open_tab(each("/", "/#dcba.ab.bc.cd", "/#dcba.cdab", "/#ba"))
  expect tab.is_disabled("Pack")
  tab.press_in("Pack", "enter")
  expect stored_songs(tab) == []
}

test "Pack drops an empty last column, and keeps a dashed gate" {
  tab = open_tab("/#ba.ab.ab.")
  tab.click("Pack")
  expect tally(tab) == "2/2 against 1/1" and gates(tab, 2, kind: ".idle") == "AB"
}

test "the sea's tune stays through Pack, and ends in the same bar" {
  tab = open_tab("/#cdab.ab.cd.ac.bd")
  tab.click("Play a tune that defeats it")
  tab.click("Stop")
  (tune, last_bar) = (bar(tab, 0), bar(tab, 4))
  tab.click("Pack")
  expect tally(tab) == "4/2 against 5/3" and finding(tab).contains(": 4 of the 16 tunes")
  expect outcome(tab).starts_with("The sea answers")
  expect bar(tab, 0) == tune and bar(tab, 2) == last_bar
}

test "there can be from two to twelve pieces, and Undo brings back a lane's gates" {
  tab = open_tab("/")
  for _ in 0..4 { tab.click("More pieces") }
  expect tab.is_visible("12 pieces") and tab.is_disabled("More pieces")
  expect bar(tab, 0) == "8 7 5 3 10 12 11 9 6 1 4 2"
  for _ in 0..10 { tab.click("Fewer pieces") }
  expect tab.is_visible("2 pieces") and tab.is_disabled("Fewer pieces")
  expect bar(tab, 0) == "1 2" and gates(tab, 1) == "AB"
  for _ in 0..2 { tab.click("Undo") }
  expect gates(tab, 1) == "AC BD"
}

test "a shuffle always changes the tune, even with two pieces" {
  tab = open_tab("/")
  for _ in 0..6 { tab.click("Fewer pieces") }
  for expected in ["2 1", "1 2", "2 1", "1 2"] {
    tab.click("Shuffle")
    expect bar(tab, 0) == expected
  }
}

test "Undo and Redo step through the changes, and drop a half-placed gate" {
  tab = open_tab("/")
  expect tab.is_disabled("Undo") and tab.is_disabled("Redo")
  pick(tab, ["B6", "A7", "B7", "C8"])
  tab.click("Undo")
  expect bar(tab, 7) == "" and gates(tab, 6) == "DE"
  expect hint(tab).starts_with("Pick two pegs")
  tab.click("Undo")
  expect gates(tab, 6) == "BC DE" and tab.is_disabled("Undo")
  tab.click("Redo")
  expect gates(tab, 6) == "DE"
}

fn click_until_disabled(tab: BrowserTab, button: Str) -> Int {
  var clicks = 0
  while tab.is_enabled(button) {
    tab.click(button)
    clicks += 1
  }

  clicks
}

test "Undo and Redo keep just 200 steps" {
  set_time_limit(120s)
  tab = open_tab("/#ba")
  for _ in 0..201 { tab.click("Shuffle") }
  expect click_until_disabled(tab, "Undo") == 200 and bar(tab, 0) == "1 2"
  expect click_until_disabled(tab, "Redo") == 200 and stored_songs(tab) == ["ab"]
}
