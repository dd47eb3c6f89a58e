import test_tabs { BrowserTab, css, open_tab, role }
import ./sound/speaker { Speaker }
import ./visitor {
  SilentSpeaker, book, columns, drag, finding, gate_count, gates, has_usual_hint, hint,
  open_touch_screen, pick, stored_records, stored_songs, tally,
}

with test_tabs, Speaker = SilentSpeaker {}

fn open_with_mirror(address: Str) -> BrowserTab {
  tab = open_tab(address)
  tab.click("Mirror")
  tab
}

test "the keyboard flips the switch once for each press, and shortcuts still work from it" {
  tab = open_tab("/#dcba")
  key = each("space", "enter")
  tab.focus(role(:switch, "Mirror"))
  tab.key_down(key)
  tab.key_repeat(key)
  tab.key_up(key)
  expect tab.is_checked("Mirror")
  pick(tab, ["A1", "B1"])
  tab.press_in("Mirror", key)
  expect not tab.is_checked("Mirror") and columns(tab) == ["AB CD"]
  tab.press("ctrl+z")
  expect not tab.is_checked("Mirror") and columns(tab) == []
}

test "switching is no step of Undo, and leaves Redo as it was" {
  tab = open_with_mirror("/")
  expect tab.is_disabled("Undo")
  pick(tab, ["A7", "B7"])
  tab.click("Undo")
  tab.click("Mirror")
  expect tab.is_disabled("Undo")
  tab.click("Redo")
  expect gates(tab, 7) == "AB GH" and not tab.is_checked("Mirror")
}

test "a gate and its twin are one step of Undo and Redo" {
  tab = open_with_mirror("/#dcba")
  pick(tab, ["A1", "B1", "A2", "C2", "B3", "C3"])
  expect columns(tab) == ["AB CD", "AC BD", "BC"]
    and finding(tab).starts_with("It sorts every tune")
  expect book(tab, 4) == "5/3* 5/3*, 2 of 22"
  for left in ["AB CD, AC BD", "AB CD", ""] {
    tab.click("Undo")
    expect columns(tab).join(", ") == left
  }

  tab.click("Redo")
  expect columns(tab) == ["AB CD"]
}

test "a gate that would sort by itself sets the record only with its twin" {
  tab = open_with_mirror("/")
  pick(tab, ["F7", "G7"])
  expect gates(tab, 7) == "BC FG" and gates(tab, 7, kind: ".idle") == "BC"
  expect hint(tab) == "Also placed its twin, BC, in column 7."
  expect book(tab, 8) == "20/7 20/7, 0 of 22"
  tab.click("Mirror")
  pick(tab, ["B7"])
  expect gates(tab, 7) == "FG" and book(tab, 8) == "19/7* 19/7, 1 of 22"
  expect has_usual_hint(tab)
}

test "removing a spare gate sets no record if its twin was needed" {
  tab = open_with_mirror("/#hgecfadb.acbdegfh.aebfcgdh.abcdefgh.cedf.bedg.bcde.bcfg")
  pick(tab, ["B7"])
  expect tally(tab) == "18/7 against 19/6" and stored_records(tab, 8) == ["", ""]
}

test "a twin that's already there isn't placed again, but is removed" {
  tab = open_with_mirror("/")
  pick(tab, ["F6", "G6"])
  expect tally(tab) == "19/6 against 19/6" and book(tab, 8) == "19/6* 19/6*, 2 of 22"
  expect has_usual_hint(tab)
  pick(tab, [each("F6", "G6")])
  expect hint(tab) == "Also removed its twin, BC, from column 6."
  expect gates(tab, 6) == "DE" and tally(tab) == "17/6 against 19/6"
  expect finding(tab).contains(": 24 of the 256 tunes")
  expect book(tab, 8) == "19/6* 19/6*, 2 of 22" and stored_songs(tab).size == 1
  tab.click("Undo")
  expect gates(tab, 6) == "BC DE FG"
  expect book(tab, 8) == "19/6* 19/6*, 2 of 22" and stored_songs(tab).size == 1
}

test "dragging places twins too, and Mirror outlasts a change of song but not a reload" {
  set_time_limit(120s)
  tab = open_with_mirror("/#edcba")
  drag(tab, "A1", "B1")
  expect hint(tab) == "Also placed its twin, DE, in column 1."
  drag(tab, "B2", "D2")
  expect columns(tab) == ["AB DE", "BD"] and has_usual_hint(tab)
  tab.click("Records")
  tab.click("Start 12 pieces")
  expect tab.is_checked("Mirror")
  pick(tab, ["A1", "I1"])
  expect columns(tab) == ["AI DL"]
  tab.reload()
  expect columns(tab) == ["AI DL"] and not tab.is_checked("Mirror")
}

test "the switch changes no song, and a twin in another column stays" {
  tab = open_with_mirror("/#fedcba.abcd.ef")
  expect columns(tab) == ["AB CD", "EF"] and tab.stored_keys(:local) == []
  pick(tab, ["A1"])
  expect columns(tab) == ["CD", "EF"] and has_usual_hint(tab)
  tab.click("Mirror")
  tab.click("Undo")
  expect columns(tab) == ["AB CD", "EF"] and not tab.is_checked("Mirror")
}

test "moving a gate's end, and a suggested gate, take no notice of Mirror" {
  set_time_limit(120s)
  tab = open_with_mirror("/#fedcba.abef")
  drag(tab, "B1", "C1")
  expect columns(tab) == ["AC EF"]
  tab.click("Add a gate for me")
  expect gate_count(tab) == 3
}

test "a moved gate gets no twin, even where one has room" {
  set_time_limit(120s)
  tab = open_with_mirror("/#fedcba.ab")
  drag(tab, "B1", "C1")
  expect columns(tab) == ["AC"]
}

test "a gate whose twin has no room is placed alone, and the hint says why" {
  tab = open_with_mirror("/#edcba.bd")
  pick(tab, ["A2", "C2"])
  expect columns(tab) == ["BD", "AC"]
  expect hint(tab) == "Placed without its twin, CE, since lane C already has a gate in column 2."
  tab.visit("/#fedcba.ce")
  expect has_usual_hint(tab)
  pick(tab, ["A1", "B1"])
  expect columns(tab) == ["AB CE"] and tab.count(css(".hint.refused")) == 1
  expect hint(tab) == "Placed without its twin, EF, since lane E already has a gate in column 1."
}

test "a gate that's refused brings no twin, and can still be finished" {
  tab = open_with_mirror("/#hgfedcba.bd")
  pick(tab, ["A1", "B1"])
  expect columns(tab) == ["BD"] and hint(tab).starts_with("Lane B already has a gate")
  pick(tab, ["C1"])
  expect columns(tab) == ["AC BD FH"]
}

test "on a phone, the switch is in view and the toolbar still has two rows" {
  set_time_limit(120s)
  tab = open_touch_screen("/#lkjihgfedcba")
  for width in [360, 390, 412] {
    tab.resize(width, 800)
    expect not tab.overflows_horizontally(css("html, .toolbar"))
    expect tab.bounding_box(css(".toolbar")).height <= 2.0 * tab.bounding_box("Records").height
  }

  tab.tap("Mirror")
  expect tab.is_checked("Mirror")
}

test "removing the top gate of twelve lanes takes its twin only while Mirror is on" {
  tab = open_tab("/#lkjihgfedcba.abkl")
  pick(tab, ["L1"])
  expect columns(tab) == ["AB"]
  tab.click("Undo")
  tab.click("Mirror")
  pick(tab, ["L1"])
  expect columns(tab) == [""] and hint(tab) == "Also removed its twin, AB, from column 1."
}
