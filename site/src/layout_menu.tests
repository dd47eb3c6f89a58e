import test_tabs { css, open_tab }
import ./sound/speaker { Speaker }
import ./visitor {
  SilentSpeaker, bar, choose_layout, finding, gate_count, mended_line, open_and_mend, pick,
  saved_songs, stored_songs,
}

with test_tabs, Speaker = SilentSpeaker {}

test "each ready-made layout sorts every tune, and leaves the tune as it was" {
  tab = open_tab("/")
  for (title, tally) in [
    ("Slow tide", "28"), ("Meeting currents", "19"), ("Ripples", "28"), ("Worn smooth", "19"),
  ] {
    choose_layout(tab, title)
    expect finding(tab).starts_with("It sorts every tune")
    expect tab.texts(css(".tally dd"))[0] == tally and bar(tab, 0) == "8 7 5 3 6 1 4 2"
  }
}

test "bare sand has only the tune and the spare column" {
  tab = open_tab("/")
  choose_layout(tab, "Bare sand")
  expect gate_count(tab) == 0 and bar(tab, 1) == ""
  expect finding(tab).contains("247 of the 256")
  pick(tab, ["A1", "H1"])
  expect bar(tab, 1) == "2 7 5 3 6 1 4 8"
}

test "a storm always leaves something to mend" {
  tab = open_tab("/")
  for gates_left in ["17", "15", "11", "8", "4", "2", "0"] {
    choose_layout(tab, "After the storm")
    expect finding(tab).starts_with("The sea can defeat it")
    expect tab.texts(css(".tally dd"))[0] == gates_left
    if tab.is_enabled("Fewer pieces") { tab.click("Fewer pieces") }
  }
}

test "looking at layouts costs no work, and leaves nothing behind" {
  tab = open_and_mend()
  for title in ["Ripples", "Slow tide", "Bare sand"] { choose_layout(tab, title) }
  tab.reload()
  expect gate_count(tab) == 0 and saved_songs(tab) == [mended_line]
  pick(tab, ["A1", "B1"])
  other = open_tab("/")
  expect gate_count(other) == 1 and saved_songs(other) == [mended_line]
}

test "each of the six choices opens a new song, which a reload still shows" {
  tab = open_tab("/")
  pick(tab, ["A7", "B7"])
  before = stored_songs(tab)
  (title, count) = each(
    ("Bare sand", 0),
    ("After the storm", 17),
    ("Slow tide", 28),
    ("Ripples", 28),
    ("Meeting currents", 19),
    ("Worn smooth", 19),
  )
  choose_layout(tab, title)
  tab.reload()
  expect gate_count(tab) == count and bar(tab, 0) == "8 7 5 3 6 1 4 2"
  expect stored_songs(tab) == before and saved_songs(tab).size == 1
}

test "Undo returns from a layout to the song that was left" {
  tab = open_and_mend()
  choose_layout(tab, "Bare sand")
  tab.click("Undo")
  pick(tab, ["A1"])
  expect gate_count(tab) == 18 and saved_songs(tab) == []
}

test "a layout is a new song even if a saved one is identical" {
  tab = open_tab("/#ba")
  pick(tab, ["A1", "B1"])
  for title in ["Bare sand", "Ripples"] { choose_layout(tab, title) }
  pick(tab, ["A2", "B2"])
  expect stored_songs(tab) == ["ba.ab.ab", "ba.ab"]
}

// The gate FG makes the first layout into Worn smooth.
test "choosing the layout that's on the board does nothing, in whatever order its gates were placed" {
  tab = open_tab("/")
  pick(tab, each(["F6", "G6"][..], ["B6", "F6", "G6", "B6", "C6"][..]))
  choose_layout(tab, "Worn smooth")
  expect saved_songs(tab) == [] and tab.address() == "/"
  tab.click("Undo")
  expect gate_count(tab) == 18
}
