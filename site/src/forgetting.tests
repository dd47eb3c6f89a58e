// Forgetting a size's records.
import test_tabs { BrowserTab, open_tab }
import ./sound/speaker { Speaker }
import ./visitor {
  SilentSpeaker, book, book_row, open_and_solve, pick, solved_song, stored_records, stored_songs,
  tally,
}

with test_tabs, Speaker = SilentSpeaker {}

fn ask_to_forget(tab: BrowserTab, lanes: Int) {
  tab.click("Records")
  tab.click("Forget your records for {lanes} pieces")
}

test "two tabs share their records, and forgetting them asks first and leaves the songs" {
  (first, second) = (open_tab("/#cdab.abcd.acbd"), open_tab("/#cdab.abcd.acbd.ad"))
  for tab in [first, second] { pick(tab, ["B3", "C3"]) }
  for tab in [first, second] { expect book(tab, 4) == "5/3* 5/3*, 2 of 22" }
  ask_to_forget(first, 4)
  expect first.is_visible("Forget your records for 4 pieces?")
  if each(true, false) { first.click("Keep them") } else { first.press("escape") }
  expect book_row(first, 4) == "5/3* 5/3*"
  first.click("Forget your records for 4 pieces")
  first.click("Forget them")
  expect book_row(first, 4) == "- -" and book(second, 4) == "- -, 0 of 22"
  expect stored_songs(first) == ["cdab.abcd.acbd.adbc", solved_song]
  for button in ["Undo", "Redo"] { second.click(button) }
  expect book(second, 4) == "- -, 0 of 22"
  pick(second, ["A3"])
  expect book(second, 4) == "5/3* 5/3*, 2 of 22" and book_row(first, 4) == "5/3* 5/3*"
}

test "forgetting leaves the board and the other sizes, and Undo doesn't bring the records back" {
  pick(open_tab("/#ba"), ["A1", "B1"])
  tab = open_and_solve()
  ask_to_forget(tab, 4)
  tab.click("Forget them")
  tab.press("escape")
  expect tally(tab) == "5/3 against 5/3" and book(tab, 2) == "1/1* 1/1*, 2 of 22"
  tab.click("Undo")
  tab.reload()
  expect book(tab, 4) == "- -, 2 of 22"
}

test "the keyboard can forget records and keeps its place, and a held key doesn't say yes" {
  tab = open_and_solve()
  tab.press_in("Records", "enter")
  tab.focus("Start 4 pieces")
  tab.press("tab")
  tab.key_down("enter")
  tab.key_repeat("enter")
  tab.key_up("enter")
  expect stored_records(tab, 4) == [solved_song, solved_song]
  if tab.is_visible("Keep them") { tab.press("escape") }
  for key in ["enter", "tab", "enter"] { tab.press(key) }
  expect book_row(tab, 4) == "- -" and tab.is_focused("Start 4 pieces")
}

test "a record that another tab sets while the page is asking isn't forgotten" {
  tab = open_and_solve(link: "cdab.abcd.acbd.ad")
  ask_to_forget(tab, 4)
  expect tab.screen().contains("Fewest gates: 6 gates in 3 columns.")
  _ = open_and_solve()
  tab.click("Forget them")
  expect tab.is_visible("Nothing was forgotten, since another tab has changed those records.")
  expect book_row(tab, 4) == "5/3* 5/3*"
}

test "records can be forgotten while the storage is full, and a damaged one goes with them" {
  tab = open_and_solve()
  tab.store(:local, "record/4/gates", "damaged")
  tab.set_storage_full(true)
  ask_to_forget(tab, 4)
  tab.click("Forget them")
  expect stored_records(tab, 4) == ["", ""]
}
