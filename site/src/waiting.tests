// Songs that have to wait, because the storage was full when they were changed.
import test_tabs { BrowserTab, open_tab, role }
import ./sound/speaker { Speaker }
import ./visitor {
  SilentSpeaker, choose_layout, delete, dismiss_warning, gates, is_stored, is_warned, mended_song,
  open_and_mend, open_and_solve, pick, saved_songs, stored_songs,
}

with test_tabs, Speaker = SilentSpeaker {}

// This leaves dcba.ab stored, dcba.abcd waiting, and the storage full.
fn fail_to_save() -> BrowserTab {
  tab = open_tab("/#dcba")
  pick(tab, ["A1", "B1"])
  tab.set_storage_full(true)
  pick(tab, ["C1", "D1"])
  expect is_warned(tab)
  dismiss_warning(tab)
  expect not is_warned(tab)
  tab
}

test "a tab whose save failed goes on saving, after another tab has saved a song" {
  tab = fail_to_save()
  tab.set_storage_full(false)
  other = open_tab("/#cba")
  pick(other, ["A1", "B1"])
  other.close()
  pick(tab, ["A2", "C2", "B2", "D2", "B3", "C3"])
  choose_layout(tab, "Bare sand")
  tab.reload()
  expect saved_songs(tab) == [
    "Your song 4 3 2 1 Saved with 5 gates in 3 columns",
    "Your song 3 2 1 Saved with 1 gate in 1 column",
  ]
}

test "if another tab changes a song that's waiting, both results are kept" {
  tab = fail_to_save()
  tab.set_storage_full(false)
  pick(open_tab("/#dcba.ab"), ["B2", "C2"])
  pick(tab, ["A2", "C2"])
  expect stored_songs(tab) == ["dcba.abcd.ac", "dcba.ab.bc"]
}

test "a song that another tab deletes stays deleted when the waiting one is stored" {
  other = open_tab("/#cba")
  pick(other, ["A1", "B1"])
  other.visit("/#ba")
  tab = fail_to_save()
  tab.set_storage_full(false)
  delete(other, 1)
  pick(tab, ["A2", "C2"])
  expect stored_songs(tab) == ["dcba.abcd.ac"] and saved_songs(tab) == []
  expect saved_songs(other) == ["Your song 4 3 2 1 Saved with 3 gates in 2 columns"]
}

test "each failed save warns, and a waiting song is marked until another song's change stores it" {
  tab = fail_to_save()
  pick(tab, ["A2", "C2"])
  expect is_warned(tab)
  choose_layout(tab, "Ripples")
  expect saved_songs(tab) == ["Your song 4 3 2 1 Not saved, with 3 gates in 2 columns"]
  tab.set_storage_full(false)
  expect gates(tab, 1) == "AB CD"
  pick(tab, ["A1"])
  expect not is_warned(tab)
  expect saved_songs(tab) == ["Your song 4 3 2 1 Saved with 3 gates in 2 columns"]
  tab.reload()
  expect saved_songs(tab) == ["Your song 4 3 2 1 Saved with 3 gates in 2 columns"]
  expect stored_songs(tab).size == 2
}

test "Undo leads back to a song that waited, which is then changed in its own place" {
  tab = fail_to_save()
  choose_layout(tab, "Ripples")
  tab.set_storage_full(false)
  pick(tab, ["A1"])
  for _ in 0..2 { tab.click("Undo") }
  pick(tab, ["A2", "C2"])
  expect stored_songs(tab).size == 2 and stored_songs(tab)[0] == "dcba.abcd.ac"
}

test "a waiting song can be deleted, and takes its stored self with it once there's room" {
  tab = fail_to_save()
  tab.visit("/#cba")
  is_still_full = each(true, false)
  tab.set_storage_full(is_still_full)
  delete(tab, 0)
  expect saved_songs(tab) == [] and is_warned(tab) == is_still_full
  tab.set_storage_full(false)
  pick(tab, ["A1", "B1"])
  expect stored_songs(tab) == ["cba.ab"] and not is_warned(tab)
}

test "deleting another tab's song stores the one that's waiting" {
  tab = fail_to_save()
  tab.set_storage_full(false)
  pick(open_tab("/#cba"), ["A1", "B1"])
  delete(tab, 0)
  expect stored_songs(tab) == ["dcba.abcd"] and saved_songs(tab) == []
}

test "when the storage is full, the saved song stays, and the address keeps the new one" {
  tab = open_and_mend()
  tab.visit("/#cdab.abcd")
  tab.set_storage_full(true)
  pick(tab, ["B2", "C2"])
  expect tab.is_visible(role(:alert))
  tab.reload()
  expect gates(tab, 2) == "BC" and is_stored(tab, mended_song)
}

test "once the storage has room again, a song is saved in its own place" {
  tab = open_and_solve()
  tab.set_storage_full(true)
  pick(tab, ["A4", "B4"])
  tab.set_storage_full(false)
  pick(tab, ["C4", "D4"])
  expect stored_songs(tab) == ["cdab.abcd.acbd.bc.abcd"] and tab.address() == "/"
}

test "a waiting song that another tab deletes is saved anew, behind the next that's changed" {
  tab = open_tab("/#dcba")
  pick(tab, ["A1", "B1"])
  tab.set_storage_full(true)
  pick(tab, ["C1", "D1"])
  tab.set_storage_full(false)
  delete(open_tab("/#ba"), 0)
  expect stored_songs(tab) == [] and is_warned(tab)
  tab.visit("/#cba")
  pick(tab, ["A1", "B1"])
  expect stored_songs(tab) == ["cba.ab", "dcba.abcd"] and not is_warned(tab)
}
