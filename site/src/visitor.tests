// Helpers that the page tests share.
import json { Json }
import test_tabs { BrowserTab, css, open_blank_tab, open_tab, role }
import ./sound/score { Sound }
import ./sound/speaker { Speaker }
import ./sound/voices { Scale }

pub fn open_touch_screen(address: Str, width: Int = 1024, height: Int = 768) -> BrowserTab {
  tab = open_blank_tab()
  tab.add_touch_screen()
  tab.resize(width, height)
  tab.visit(address)
  tab
}

// The pieces of a bar, from the bottom lane up.
pub fn bar(tab: BrowserTab, at: Int) -> Text {
  pieces = tab.texts(css("#bar-{at} .glass"))
  is_top_down = tab.count(css("#bar-{at}.rack")) == 1
  (if is_top_down { pieces.reversed() } else { pieces }).join(" ")
}

// The lanes of each gate that's drawn in a column, from the bottom up.
pub fn gates(tab: BrowserTab, column: Int, kind: Str = ".gate") -> Text {
  count = tab.count(css("#column-{column} .gate"))
  var found = List<Text>()
  for place in 1..=count {
    target = css("#column-{column} {kind}:nth-child({place} of .gate)")
    if tab.count(target) == 1 { found.push(tab.attribute(target, "data-lanes") else "?") }
  }

  found.sorted().join(" ")
}

pub fn gate_count(tab: BrowserTab) -> Int { tab.count(css(".gate")) }

pub fn column_count(tab: BrowserTab) -> Int { tab.count(css(".stage:not(.first, .spare)")) }

// The gates of each column. New isn't one of them, and must have no gate drawn in it.
pub fn columns(tab: BrowserTab) -> List<Text> {
  count = column_count(tab)
  expect gates(tab, count + 1) == ""
  List.filled_by(count, at => gates(tab, at + 1))
}

pub fn use_column_menu(tab: BrowserTab, column: Int, item: Str) {
  tab.click("Options for column {column}")
  tab.click(item)
}

// A peg is named by its lane and its column, as in "F6".
pub fn peg(name: Str) -> Text { css("#peg-{name}") }

// This uses the keyboard, since a mouse on a peg needs Chromium, which takes seconds to start.
pub fn pick(tab: BrowserTab, names: [Str]) {
  for name in names { tab.press_in(peg(name), "enter") }
}

pub fn picked_count(tab: BrowserTab) -> Int { tab.count(css(".peg[aria-pressed=true]")) }

pub fn drag_and_hold(tab: BrowserTab, from: Str, to: Str) {
  tab.point_at(peg(from), 20.0, 20.0)
  tab.pointer_down()
  tab.point_at(peg(to), 20.0, 20.0)
}

pub fn drag(tab: BrowserTab, from: Str, to: Str) {
  drag_and_hold(tab, from, to)
  tab.pointer_up()
}

pub fn hint(tab: BrowserTab) -> Text { tab.texts(css(".hint")).join("") }

pub fn has_usual_hint(tab: BrowserTab) -> Bool {
  hint(tab).starts_with("Pick two pegs") and tab.count(css(".hint.refused")) == 0
}

// A speaker that makes no noise. What it was asked to play is in `Speaker.play.calls`.
pub data SilentSpeaker {}

pub SilentSpeaker is Speaker {
  fn warm_up(self) {}

  fn play(self, _sounds: [Sound], _scale: Scale, _due: F64) {}
}

// All that has been played, as in "8 7 x (5) resolution". A click is an x, and the refrain is in
// brackets.
pub fn heard() -> Text {
  Speaker.play.calls
    .flat_map(call => call.args.sounds.filter_map(sound => word_for(sound)))
    .join(" ")
}

fn word_for(sound: Sound) -> Text? {
  match sound {
    :chime(piece) => "{piece}"
    :refrain(piece) => "({piece})"
    :click(_) => "x"
    :downbeat => none
    :resolution => "resolution"
    :clash => "clash"
  }
}

pub fn finding(tab: BrowserTab) -> Text { tab.texts(css(".finding > *")).join(": ") }

// The board's gates and columns and then their goals, as in "18/6 against 19/6".
pub fn tally(tab: BrowserTab) -> Text {
  figures = tab.texts(css(".tally dd"))
  "{figures[0]}/{figures[2]} against {figures[1]}/{figures[3]}"
}

pub fn outcome(tab: BrowserTab) -> Text { tab.texts(css(".outcome p")).join("") }

pub fn choose_layout(tab: BrowserTab, title: Str) {
  tab.click("Layouts")
  tab.click(css(".choice b", text: title))
}

// Whether the browser's storage has the song that's written this way, under any key.
pub fn is_stored(tab: BrowserTab, song: Str) -> Bool {
  tab.stored_keys(:local).any(key => (tab.stored(:local, key) else "").contains("\"{song}\""))
}

data StoredShelf { songs: List<Text> = [], ids: List<Text> = [] }
StoredShelf is Json

fn stored_shelf(tab: BrowserTab) -> StoredShelf {
  json.decode<StoredShelf>(tab.stored(:local, "shelf") else "\{\}")
}

// All the songs that the browser's storage has on its shelf, in order.
pub fn stored_songs(tab: BrowserTab) -> List<Text> { stored_shelf(tab).songs }

pub fn stored_ids(tab: BrowserTab) -> List<Text> { stored_shelf(tab).ids }

// The saved songs that the Layouts menu offers.
pub fn saved_songs(tab: BrowserTab) -> List<Text> {
  tab.click("Layouts")
  offered = tab.texts(css(".saved"))
  tab.press("escape")
  offered
}

pub fn is_warned(tab: BrowserTab) -> Bool {
  tab.texts(role(:alert)).any(text => text.contains("be saved on this device"))
}

pub fn dismiss_warning(tab: BrowserTab) { tab.click(css("[role=alert] button", text: "Dismiss")) }

// The songs that the browser's storage has as one size's records, for gates and then for columns.
pub fn stored_records(tab: BrowserTab, lanes: Int) -> List<Text> {
  ["gates", "columns"].map(measure => tab.stored(:local, "record/{lanes}/{measure}") else "")
}

// What the open book gives for one size, as in "19/7* 19/7". A star marks a record that reaches its
// goal, and a dash stands for none.
pub fn book_row(tab: BrowserTab, lanes: Int) -> Text {
  ["gates", "columns"].map(measure => book_cell(tab, "#record-{lanes}-{measure}")).join(" ")
}

fn book_cell(tab: BrowserTab, cell: Str) -> Text {
  shown = tab.texts(css("{cell} > :first-child"))[0]
  if shown == "None yet" { return "-" }
  counts = shown.words().list().filter(word => word.to_int() is not none).join("/")
  if tab.count(css("{cell} .reached svg")) == 1 { "{counts}*" } else { counts }
}

// Opens the book, reads one size's records and the total, and closes it again.
pub fn book(tab: BrowserTab, lanes: Int) -> Text {
  tab.click("Records")
  found = "{book_row(tab, lanes)}, {tab.texts(css(".total b"))[0]}"
  tab.press("escape")
  found
}

pub fn open_record(tab: BrowserTab, lanes: Int, measure: Str) {
  tab.click("Records")
  tab.click(css("#record-{lanes}-{measure} button"))
}

// Begins to delete the saved song that Layouts offers in this place, and leaves the question open.
pub fn ask_to_delete(tab: BrowserTab, at: Int) {
  tab.click("Layouts")
  tab.click(css(".saved:nth-child({at + 1} of .saved) .delete"))
}

pub fn delete(tab: BrowserTab, at: Int) {
  ask_to_delete(tab, at)
  tab.click("Delete")
}

// The first song once the gate FG has mended it, as it's stored and as Layouts offers it.
pub const mended_song = "hgecfadb.acbdegfh.aebfcgdh.abcdefgh.cedf.bedg.bcdefg"
pub const mended_line = "Your song 8 7 5 3 6 1 4 2 Saved with 19 gates in 6 columns"

pub fn open_and_mend() -> BrowserTab {
  tab = open_tab("/")
  pick(tab, ["F6", "G6"])
  expect is_stored(tab, mended_song)
  tab
}

// The song that `open_and_solve` makes of its usual link, in the same two forms.
pub const solved_song = "cdab.abcd.acbd.bc"
pub const solved_line = "Your song 3 4 1 2 Saved with 5 gates in 3 columns"

// Opens a song of four pieces that only lacks BC in column 3, and places that gate.
pub fn open_and_solve(link: Str = "cdab.abcd.acbd") -> BrowserTab {
  tab = open_tab("/#{link}")
  pick(tab, ["B3", "C3"])
  tab
}
