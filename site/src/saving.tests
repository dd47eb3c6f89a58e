import test_tabs { open_tab }
import ./sound/speaker { Speaker }
import ./visitor {
  SilentSpeaker, bar, choose_layout, gate_count, gates, is_stored, mended_line, mended_song,
  open_and_mend, open_and_solve, pick, saved_songs, solved_line, stored_songs,
}

with test_tabs, Speaker = SilentSpeaker {}

test "the song is still there after a reload" {
  tab = open_tab("/")
  pick(tab, ["F6", "G6", "B6"])
  tab.click("Undo")
  tab.reload()
  expect gates(tab, 6) == "BC DE FG" and bar(tab, 0) == "8 7 5 3 6 1 4 2"
}

test "a change that's redone is saved again" {
  tab = open_and_mend()
  tab.click("Undo")
  tab.click("Redo")
  tab.reload()
  expect gates(tab, 6) == "BC DE FG"
}

test "changing a friend's song doesn't lose one's own" {
  open_and_mend().close()
  tab = open_tab("/#cdab.abcd")
  pick(tab, ["B2", "C2"])
  expect is_stored(tab, "cdab.abcd.bc") and is_stored(tab, mended_song)
}

test "a tab that was left open doesn't save over the work of another" {
  left_open = open_tab("/")
  open_and_mend().close()
  left_open.click("Shuffle")
  expect is_stored(left_open, mended_song)
}

test "going between links with Undo and Redo doesn't replace one's own song" {
  tab = open_and_mend()
  tab.visit("/#cdab.abcd")
  tab.visit("/#bac.ab")
  for button in each(["Undo"][..], ["Undo", "Undo", "Redo"][..]) { tab.click(button) }
  expect bar(tab, 0) == "3 4 1 2"
  expect is_stored(tab, mended_song) and bar(open_tab("/"), 0) == "8 7 5 3 6 1 4 2"
}

const still_saved = "Your other song is still saved. It’s under Layouts."

test "one's own song can be taken up again after a friend's, and is then changed in its place" {
  open_and_mend().close()
  tab = open_tab("/#cdab.abcd")
  pick(tab, ["B2", "C2"])
  expect tab.is_visible(still_saved)
  tab.reload()
  expect bar(tab, 0) == "3 4 1 2"
  expect saved_songs(tab) == [mended_line]
  choose_layout(tab, "Your song 8 7 5 3 6 1 4 2")
  tab.reload()
  expect gates(tab, 6) == "BC DE FG"
  pick(tab, ["B6"])
  expect saved_songs(tab) == ["Your song 3 4 1 2 Saved with 3 gates in 2 columns"]
}

test "working on one song leaves no others behind" {
  tab = open_and_mend()
  for button in ["Shuffle", "More pieces", "Undo", "Undo", "Undo", "Redo"] { tab.click(button) }
  expect saved_songs(tab) == [] and not tab.is_visible(still_saved) and tab.address() == "/"
}

test "a song that another tab saved is kept, even if this tab wasn't told" {
  tab = open_and_mend()
  tab.store(:local, "song", `"bac.ab"`, is_heard: false)
  tab.click("Shuffle")
  expect saved_songs(tab) == ["Your song 2 1 3 Saved with 1 gate in 1 column"]
}

test "Undo in one song leaves another that was identical" {
  open_and_solve().close()
  tab = open_and_solve()
  tab.click("Undo")
  expect gate_count(tab) == 4 and saved_songs(tab) == [solved_line]
  tab.reload()
  expect gate_count(tab) == 4 and saved_songs(tab) == [solved_line]
}

test "a further gate in one song leaves another that was identical" {
  open_and_solve().close()
  tab = open_and_solve()
  pick(tab, ["A4", "B4"])
  expect gate_count(tab) == 6 and saved_songs(tab) == [solved_line]
}

test "a link opens the saved song that it matches, or the one changed last if several do" {
  open_and_solve().close()
  pick(open_tab("/#ba"), ["A1", "B1"])
  open_and_solve().close()
  tab = open_tab(each("/#cdab.abcd.acbd.bc", "/#cdab.cdab.acbd.bc"))
  pick(tab, ["B3"])
  expect stored_songs(tab) == ["cdab.abcd.acbd.", "ba.ab", "cdab.abcd.acbd.bc"]
}

test "the older of two identical songs can be chosen and changed, even after its link is copied" {
  open_and_solve().close()
  pick(open_tab("/#ba"), ["A1", "B1"])
  tab = open_and_solve()
  choose_layout(tab, "Your song 3 4 1 2")
  tab.click("Copy link")
  pick(tab, ["B3"])
  expect stored_songs(tab) == ["cdab.abcd.acbd.", "cdab.abcd.acbd.bc", "ba.ab"]
}

test "two tabs that change one song in different ways keep both results" {
  first = open_and_mend()
  second = open_tab("/")
  pick(first, ["A7", "B7"])
  pick(second, ["A1"])
  tab = open_tab("/")
  expect gate_count(tab) == 18
  expect saved_songs(tab) == ["Your song 8 7 5 3 6 1 4 2 Saved with 20 gates in 7 columns"]
  second.click("Undo")
  first.click("Undo")
  expect stored_songs(tab) == [mended_song, mended_song]
}
