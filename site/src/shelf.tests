// Opening songs as they were stored, by this version of the page or an older one.
import test_tabs { open_blank_tab, open_tab }
import ./sound/speaker { Speaker }
import ./visitor { SilentSpeaker, bar, choose_layout, pick, saved_songs, stored_ids, stored_songs }

with test_tabs, Speaker = SilentSpeaker {}

test "the older of two identical stored songs keeps its id when it's changed" {
  tab = open_blank_tab()
  tab.store(:local, "shelf", `{"songs":["bac.ab","cdab.abcd","bac.ab"],"ids":["x","y","z"]}`)
  tab.visit("/")
  expect bar(tab, 0) == "2 1 3"
  expect saved_songs(tab) == [
    "Your song 3 4 1 2 Saved with 2 gates in 1 column",
    "Your song 2 1 3 Saved with 1 gate in 1 column",
  ]
  choose_layout(tab, "Your song 2 1 3")
  pick(tab, ["B2", "C2"])
  expect stored_songs(tab) == ["bac.ab.bc", "bac.ab", "cdab.abcd"]
  expect stored_ids(tab) == ["z", "x", "y"]
}

test "songs that were saved without ids open in the same order, and are changed in their places" {
  tab = open_blank_tab()
  tab.store(:local, "shelf", `{"songs":["bac.ab","cdab","damaged","ba.ab"]}`)
  tab.store(:local, "song", `"bac.ab"`)
  tab.visit("/")
  expect bar(tab, 0) == "2 1 3"
  expect saved_songs(tab) == [
    "Your song 3 4 1 2 Saved with 0 gates in 0 columns",
    "Your song 2 1 Saved with 1 gate in 1 column",
  ]
  other = open_tab("/#ba.ab")
  pick(other, ["A2", "B2"])
  pick(tab, ["B2", "C2"])
  pick(other, ["A3", "B3"])
  expect stored_songs(tab) == ["ba.ab.ab.ab", "bac.ab.bc", "cdab", "damaged"]
}

test "the song that an older page changed last opens first, wherever it is on the shelf" {
  tab = open_blank_tab()
  tab.store(:local, "shelf", `{"songs":["cdab","bac.ab"]}`)
  tab.store(:local, "song", `"bac.ab"`)
  tab.visit("/")
  expect bar(tab, 0) == "2 1 3"
  pick(tab, ["B2", "C2"])
  expect stored_songs(tab) == ["bac.ab.bc", "cdab"] and tab.stored(:local, "song") is none
}

test "a damaged save gives way to the first song" {
  tab = open_tab("/")
  tab.store(:local, "song", each(`"aab.ab"`, "[", "7"))
  tab.reload()
  expect bar(tab, 0) == "8 7 5 3 6 1 4 2"
}
