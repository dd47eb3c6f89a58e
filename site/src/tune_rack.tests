import test_tabs { css, open_tab }
import ./sound/speaker { Speaker }
import ./visitor { SilentSpeaker, bar }

with test_tabs, Speaker = SilentSpeaker {}

test "a piece can be dragged to another lane, and the bars follow" {
  tab = open_tab("/")
  tab.drag(css("#bar-0 li:first-child"), css("#bar-0 li:last-child"))
  expect bar(tab, 0) == "2 8 7 5 3 6 1 4"
  expect bar(tab, 1) == "2 5 7 8 1 4 3 6"
  tab.click("Undo")
  expect bar(tab, 0) == "8 7 5 3 6 1 4 2"
}

test "the keyboard can move a piece" {
  tab = open_tab("/")
  tab.focus(css("#bar-0 li:last-child button"))
  for key in ["space", "up", "up", "space"] { tab.press(key) }
  expect bar(tab, 0) == "7 5 8 3 6 1 4 2"
}
