import test_tabs { css, open_tab }
import ./sound/speaker { Speaker }
import ./visitor { SilentSpeaker, bar, gates }

with test_tabs, Speaker = SilentSpeaker {}

test "a piece can be dragged to another lane, and the bars follow" {
  tab = open_tab("/")
  tab.drag(css("#bar-0 li:first-child"), css("#bar-0 li:last-child"))
  expect bar(tab, 0) == "2 8 7 5 3 6 1 4"
  expect bar(tab, 1) == "2 5 7 8 1 4 3 6"
  tab.click("Undo")
  expect bar(tab, 0) == "8 7 5 3 6 1 4 2"
}

test "the keyboard can move a piece" {
  tab = open_tab("/")
  tab.focus(css("#bar-0 li:last-child button"))
  for key in ["space", "up", "up", "space"] { tab.press(key) }
  expect bar(tab, 0) == "7 5 8 3 6 1 4 2"
}

test "there can be from two to twelve pieces, and Undo brings back a lane's gates" {
  tab = open_tab("/")
  for _ in 0..4 { tab.click("More pieces") }
  expect tab.is_visible("12 pieces") and tab.is_disabled("More pieces")
  expect bar(tab, 0) == "8 7 5 3 10 12 11 9 6 1 4 2"
  for _ in 0..10 { tab.click("Fewer pieces") }
  expect tab.is_visible("2 pieces") and tab.is_disabled("Fewer pieces")
  expect bar(tab, 0) == "1 2" and gates(tab, 1) == "AB"
  for _ in 0..2 { tab.click("Undo") }
  expect gates(tab, 1) == "AC BD"
}

test "a shuffle always changes the tune, even with two pieces" {
  tab = open_tab("/")
  for _ in 0..6 { tab.click("Fewer pieces") }
  for expected in ["2 1", "1 2", "2 1", "1 2"] {
    tab.click("Shuffle")
    expect bar(tab, 0) == expected
  }
}
