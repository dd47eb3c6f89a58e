// Setting records, and storing them.
import test_tabs { BrowserTab, open_tab, wait }
import ./sound/speaker { Speaker }
import ./visitor {
  SilentSpeaker, choose_layout, drag_and_hold, finding, open_and_solve, outcome, peg, pick,
  solved_song, stored_records, use_column_menu,
}

with test_tabs, Speaker = SilentSpeaker {}

const both_set = "You set both your records with 4 pieces: 5 gates in 3 columns."

fn has_no_record(tab: BrowserTab) -> Bool {
  not tab.stored_keys(:local).any(key => key.starts_with("record/"))
    and not tab.screen().contains("You set")
}

test "a record is announced without stopping the song or moving the focus" {
  tab = open_tab("/#cdab.abcd.acbd")
  tab.click("Play my tune")
  pick(tab, ["B3", "C3"])
  wait(500ms)
  expect stored_records(tab, 4) == [solved_song, solved_song] and tab.is_visible(both_set)
  expect tab.is_visible("Stop") and tab.is_focused(peg("C3"))
}

test "removing a gate, inserting or removing a column, and packing each set a record" {
  tab = open_tab("/#cdab.abcd..acbd.adbc")
  expect has_no_record(tab)
  (step, song) = each(
    (1, "cdab.abcd..acbd.bc"),
    (2, "cdab..abcd..acbd.adbc"),
    (3, "cdab.abcd.acbd.adbc"),
    (4, "cdab.abcd.acbd.adbc"),
  )
  match step {
    1 => pick(tab, ["A4"])
    2 => use_column_menu(tab, 1, "Insert a column before")
    3 => use_column_menu(tab, 2, "Remove this column")
    else => tab.click("Pack")
  }

  expect stored_records(tab, 4) == [song, song]
}

test "moving a gate sets a record, but putting it back where it was doesn't" {
  tab = open_tab("/#cdab.abcd.acbd.bc.ab")
  for lane in ["B4", "D4"] {
    expect has_no_record(tab)
    drag_and_hold(tab, "B4", "C4")
    tab.point_at(peg(lane), 20.0, 20.0)
    tab.pointer_up()
  }

  expect stored_records(tab, 4) == ["{solved_song}.ad", "{solved_song}.ad"]
}

test "an edit that leaves some tune unsorted sets no record, and nor does one that's refused" {
  tab = open_tab("/#{solved_song}")
  pick(tab, ["A3", "B3"])
  tab.press("escape")
  tab.press_in("Pack", "enter")
  pick(tab, ["B3"])
  expect has_no_record(tab)
}

test "a suggestion, Undo, Redo, the tune, a layout, the size and a reload set no record" {
  tab = open_tab("/")
  tab.click("Add a gate for me")
  expect finding(tab).starts_with("It sorts") and has_no_record(tab)
  for button in ["Undo", "Redo", "Shuffle", "Ripples", "Fewer pieces"] {
    if button == "Ripples" { choose_layout(tab, button) } else { tab.click(button) }
    expect has_no_record(tab)
  }

  tab.reload()
  expect finding(tab).starts_with("It sorts") and has_no_record(tab)
}

test "a record keeps one's own tune, though the sea's was on the board" {
  tab = open_tab("/#cdab.abcd.acbd")
  tab.click("Play a tune that defeats it")
  expect outcome(tab).starts_with("The sea answers")
  pick(tab, ["B3", "C3"])
  tab.click("Shuffle")
  expect stored_records(tab, 4) == [solved_song, solved_song]
}

test "a tab that wasn't told of a better record doesn't replace it" {
  tab = open_tab("/#cdab.abcd.acbd.ad")
  tab.store(:local, "record/4/gates", solved_song, is_heard: false)
  pick(tab, ["B3", "C3"])
  expect stored_records(tab, 4) == [solved_song, "cdab.abcd.acbd.adbc"]
  expect tab.is_visible(
    "You set your record for fewest columns with 4 pieces: 6 gates in 3 columns."
  )
}

test "a record that's damaged, doesn't sort or is for another size is replaced, and no other" {
  tab = open_tab("/#cdab.abcd.acbd.ad")
  tab.store(:local, "record/4/gates", solved_song)
  tab.store(:local, "record/4/columns", each("\{", "", "cdab.abcd", "ba.ab"))
  pick(tab, ["B3", "C3"])
  expect stored_records(tab, 4) == [solved_song, "cdab.abcd.acbd.adbc"]
}

test "if a record can't be stored the page says so, the old one stays, and a later one is stored" {
  tab = open_and_solve(link: "cdab.abcd.acbd.ad")
  tab.set_storage_full(true)
  pick(tab, ["A3"])
  expect tab.is_visible(
    "This browser couldn’t store both your records with 4 pieces: 5 gates in 3 columns."
  )
  expect not tab.is_visible(both_set)
  expect stored_records(tab, 4) == ["cdab.abcd.acbd.adbc", "cdab.abcd.acbd.adbc"]
  tab.set_storage_full(false)
  tab.click("Undo")
  pick(tab, ["A3"])
  expect stored_records(tab, 4) == [solved_song, solved_song] and tab.is_visible(both_set)
}
