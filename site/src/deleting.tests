// Deleting the saved songs that Layouts offers.
import test_tabs { BrowserTab, open_blank_tab, open_tab }
import ./sound/speaker { Speaker }
import ./visitor {
  SilentSpeaker, ask_to_delete, bar, delete, gate_count, pick, saved_songs, stored_songs,
}

with test_tabs, Speaker = SilentSpeaker {}

const four_pieces = "Your song 3 4 1 2 Saved with 1 gate in 1 column"
const three_pieces = "Your song 2 1 3 Saved with 1 gate in 1 column"

// Saves a song with one gate from each link, and then opens the tune 2 1.
fn save_songs(links: [Str]) -> BrowserTab {
  tab = open_tab("/")
  for link in links {
    tab.visit("/#{link}")
    pick(tab, ["A1", "B1"])
  }

  tab.visit("/#ba")
  tab
}

test "the page asks before it deletes a song, and leaves the board and the other songs alone" {
  tab = save_songs(["bac", "cdab"])
  expect saved_songs(tab) == [four_pieces, three_pieces]
  ask_to_delete(tab, 0)
  expect tab.is_visible("Delete your song 3 4 1 2?")
    and tab.is_visible("It has 1 gate in 1 column.")
  if each(true, false) { tab.click("Keep it") } else { tab.press("escape") }
  expect saved_songs(tab) == [four_pieces, three_pieces]
  delete(tab, 0)
  expect bar(tab, 0) == "2 1" and saved_songs(tab) == [three_pieces]
  other = open_tab("/")
  expect bar(other, 0) == "2 1 3" and gate_count(other) == 1 and saved_songs(other) == []
}

test "with no song left the first one opens, and a tab that still has a deleted one can save it anew" {
  first = save_songs(["bac", "cdab"])
  delete(first, 0)
  second = open_tab("/")
  delete(first, 0)
  third = open_tab("/")
  expect bar(third, 0) == "8 7 5 3 6 1 4 2" and gate_count(third) == 18 and saved_songs(third) == []
  expect bar(second, 0) == "2 1 3"
  pick(second, ["B2", "C2"])
  fourth = open_tab("/")
  expect bar(fourth, 0) == "2 1 3" and gate_count(fourth) == 2 and saved_songs(fourth) == []
}

test "the keyboard can delete a song, and a key that's held down doesn't say yes" {
  tab = save_songs(["bac", "cdab"])
  tab.press_in("Layouts", "enter")
  tab.press("end")
  expect tab.is_focused("Delete your song 2 1 3, with 1 gate in 1 column")
  tab.key_down("enter")
  tab.key_repeat("enter")
  tab.key_up("enter")
  expect stored_songs(tab) == ["cdab.ab", "bac.ab"]
  for key in ["escape", "enter", "end", "up", "up", "enter", "tab", "enter"] { tab.press(key) }
  expect stored_songs(tab) == ["bac.ab"] and tab.is_focused("Layouts")
}

test "deleting a song leaves one that's identical" {
  tab = save_songs(["bac", "cdab", "bac"])
  (at, newer, older) = each((0, four_pieces, three_pieces), (2, three_pieces, four_pieces))
  delete(tab, at)
  expect saved_songs(tab) == [newer, older]
}

test "a deleted song that Undo brings to the board is saved only once it's changed" {
  tab = save_songs(["bac", "bac"])
  delete(tab, 0)
  tab.click("Undo")
  expect bar(tab, 0) == "2 1 3" and stored_songs(tab) == ["bac.ab"]
  pick(tab, ["B2", "C2"])
  expect stored_songs(tab) == ["bac.ab.bc", "bac.ab"]
}

test "a deleted song doesn't return with a reload or other work, even if an older page saved it" {
  tab = open_blank_tab()
  tab.store(:local, "shelf", each(none, some(`{"songs":["bac.ab"]}`)))
  tab.store(:local, "song", `"bac.ab"`)
  tab.visit("/#ba")
  other = open_tab("/#cdab")
  delete(tab, 0)
  tab.reload()
  expect saved_songs(tab) == [] and gate_count(open_tab("/")) == 18
  pick(other, ["A1", "B1"])
  expect saved_songs(tab) == [four_pieces]
}

test "a song that another tab changes while the page is asking isn't deleted, and nor is any other" {
  tab = save_songs(["bac", "cdab"])
  other = open_tab("/#bac.ab")
  ask_to_delete(tab, 1)
  pick(other, ["B2", "C2"])
  tab.click("Delete")
  expect tab.is_visible("Nothing was deleted, since another tab has changed or deleted that song.")
  expect stored_songs(tab) == ["bac.ab.bc", "cdab.ab"]
}
