import test_tabs { open_tab, wait }
import ./sound/speaker { Speaker }
import ./visitor { SilentSpeaker, bar, gates, heard, peg, pick, use_column_menu }

with test_tabs, Speaker = SilentSpeaker {}

test "a column can be inserted and removed" {
  tab = open_tab("/")
  use_column_menu(tab, 4, "Insert a column before")
  expect gates(tab, 4) == "" and bar(tab, 4) == bar(tab, 3) and gates(tab, 5) == "CE DF"
  use_column_menu(tab, 5, "Remove this column")
  expect gates(tab, 5) == "BE DG" and bar(tab, 7) == ""
}

test "the song can be played from a column" {
  tab = open_tab("/")
  use_column_menu(tab, 6, "Play from here")
  wait(2s)
  expect heard() == "(1) 2 x 3 4 x 5 (6) (7) (8) resolution"
}

test "a full board has no spare column, and takes no more" {
  tab = open_tab("/")
  for _ in 0..5 { tab.click("Fewer pieces") }
  for column in 4..=24 { pick(tab, ["A{column}", "B{column}"]) }
  expect tab.is_visible(peg("A24")) and not tab.is_visible(peg("A25"))
  tab.click("Options for column 1")
  expect tab.is_disabled("Insert a column before")
}
