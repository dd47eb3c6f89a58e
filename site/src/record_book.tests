import test_tabs { BrowserTab, css, open_blank_tab, open_tab, wait }
import ./sound/speaker { Speaker }
import ./visitor {
  SilentSpeaker, bar, book, book_row, choose_layout, delete, gate_count, gates, mended_line,
  open_and_mend, open_and_solve, open_record, open_touch_screen, outcome, pick, saved_songs,
  stored_songs, tally, use_column_menu,
}

with test_tabs, Speaker = SilentSpeaker {}

const first_tune = "8 7 5 3 6 1 4 2"

fn says_how_to_earn_one(tab: BrowserTab) -> Bool { tab.screen().contains("To earn one") }

test "an empty book has all eleven sizes with their goals, and says how to earn a record" {
  tab = open_tab("/")
  tab.click("Records")
  expect tab.texts(css(".book .pieces")) == List.filled_by(11, at => "{at + 2} pieces")
  expect tab.texts(css(".standing small")).map(goal => goal.replace("goal ", "")).join(" ")
    == "1 1 3 3 5 3 9 5 12 5 16 6 19 6 25 7 29 7 35 8 39 8"
  expect tab.count(css(".absent")) == 22 and says_how_to_earn_one(tab)
  tab.click("Close the book")
  expect not tab.is_visible("Your records") and tab.is_focused("Records")
}

test "packing betters a record, and Undo and a reload leave it" {
  tab = open_tab("/")
  expect tally(tab) == "18/6 against 19/6" and tab.is_disabled("Pack")
  expect book(tab, 8) == "- -, 0 of 22"
  pick(tab, ["F7", "G7"])
  expect book(tab, 8) == "19/7* 19/7, 1 of 22"
  tab.click("Pack")
  expect gates(tab, 6) == "BC DE FG" and book(tab, 8) == "19/6* 19/6*, 2 of 22"
  tab.click("Undo")
  expect tally(tab) == "19/7 against 19/6" and book(tab, 8) == "19/6* 19/6*, 2 of 22"
  tab.reload()
  expect book(tab, 8) == "19/6* 19/6*, 2 of 22"
}

test "a link that sorts is no record until it's packed" {
  tab = open_tab("/#dcba.ab..cd.ac.bd.bc")
  expect book(tab, 4) == "- -, 0 of 22"
  tab.click("Pack")
  expect book(tab, 4) == "5/3* 5/3*, 2 of 22"
}

test "a size's two records can be different layouts" {
  set_time_limit(120s)
  tab = open_tab("/#jihgfedcba.abcfdgehij.agbicedjfh.acbdefgihj.abchdfegij.bcdefghi.bdcefhgi.cdef")
  pick(tab, ["G7", "H7"])
  expect book(tab, 10) == "31/7 31/7*, 1 of 22"
  tab.visit("/#jihgfedcba.aibjchdfeg.acbefihj.adcefhgj.abdgij.bfcdeigh.bcdfeghi.cdefgh.de")
  pick(tab, ["F8", "G8"])
  expect book(tab, 10) == "29/8* 31/7*, 2 of 22"
  open_record(tab, 10, "columns")
  expect tally(tab) == "31/7 against 29/7"
  open_record(tab, 10, "gates")
  expect tally(tab) == "29/8 against 29/7"
}

test "if both counts tie, the old record stays with its tune, and nothing is announced" {
  tab = open_and_solve(link: "cdab.abcd.acbd.ad")
  expect book(tab, 4) == "6/3 6/3*, 1 of 22"
  pick(tab, ["A3"])
  expect book(tab, 4) == "5/3* 5/3*, 2 of 22" and tab.screen().contains("You set")
  wait(10s)
  tab.visit("/#badc.abcd.acbd")
  pick(tab, ["B3", "C3"])
  expect not tab.screen().contains("You set")
  open_record(tab, 4, each("gates", "columns"))
  expect bar(tab, 0) == "3 4 1 2"
}

test "a record outlasts its song, and opens as a new one that's saved only once it's changed" {
  tab = open_tab("/#cba.ab.bc")
  pick(tab, ["A3", "B3", "A1"])
  tab.visit("/#ba")
  delete(tab, 0)
  expect book(tab, 3) == "3/3* 3/3*, 2 of 22"
  open_record(tab, 3, each("gates", "columns"))
  expect bar(tab, 0) == "3 2 1" and [1, 2, 3].map(at => gates(tab, at)) == ["AB", "BC", "AB"]
  expect bar(open_tab("/"), 0) == first_tune
  tab.click("Undo")
  expect bar(tab, 0) == "2 1"
  tab.click("Redo")
  pick(tab, ["B4", "C4"])
  expect book(tab, 3) == "3/3* 3/3*, 2 of 22"
  other = open_tab("/")
  expect bar(other, 0) == "3 2 1" and gate_count(other) == 4
}

test "opening a record that the board matches changes nothing, in whatever order its gates came" {
  tab = open_tab("/#cdab.cdab.acbd")
  tab.store(:local, "record/4/gates", "cdab.abcd.acbd.bc")
  pick(tab, ["B3", "C3"])
  open_record(tab, 4, "gates")
  expect saved_songs(tab) == []
  tab.click("Undo")
  expect stored_songs(tab) == ["cdab.cdab.acbd"]
}

test "a record that's identical to a saved song is a new song, until a reload" {
  tab = open_and_solve()
  tab.visit("/#ba")
  open_record(tab, 4, "gates")
  is_reloaded = each(false, true)
  if is_reloaded { tab.reload() }
  pick(tab, ["B3"])
  expect stored_songs(tab).size == if is_reloaded { 1 } else { 2 }
}

test "the keyboard alone can start a size, and Undo returns to the song that was left" {
  tab = open_and_mend()
  tab.press_in("Records", "enter")
  for _ in 0..10 {
    if not tab.is_focused("Start 5 pieces") { tab.press("tab") }
  }

  tab.press("enter")
  expect bar(tab, 0) == "5 4 3 2 1" and tally(tab) == "0/0 against 9/5"
  expect tab.is_focused("Records") and book(tab, 8) == "19/6* 19/6*, 2 of 22"
  expect saved_songs(tab) == [mended_line]
  tab.press("ctrl+z")
  expect bar(tab, 0) == first_tune and tally(tab) == "19/6 against 19/6"
  expect saved_songs(tab) == [] and book(tab, 8) == "19/6* 19/6*, 2 of 22"
}

test "every size starts with its falling tune" {
  tab = open_tab("/")
  for lanes in 2..=12 {
    tab.click("Records")
    tab.click("Start {lanes} pieces")
    expect tab.address() == "/#{"lkjihgfedcba"[12 - lanes..]}"
  }

  expect tab.stored_keys(:local) == []
}

test "starting a size shows its falling tune, though the sea's was on the board" {
  tab = open_tab(each("/#dcba.ab", "/#dcba"))
  tab.click("Play a tune that defeats it")
  tab.click("Records")
  tab.click("Start 4 pieces")
  expect bar(tab, 0) == "4 3 2 1" and outcome(tab).starts_with("Your tune")
}

test "the page's shortcuts do nothing behind the book" {
  tab = open_tab("/")
  tab.click("Records")
  for key in ["s", "escape"] { tab.press(key) }
  expect bar(tab, 0) == first_tune
}

test "an open book follows another tab's records" {
  tab = open_tab("/")
  tab.click("Records")
  pick(open_tab("/#ba"), ["A1", "B1"])
  expect book_row(tab, 2) == "1/1* 1/1*" and not says_how_to_earn_one(tab)
}

test "a stored record that's damaged, doesn't sort or is for another size isn't shown" {
  tab = open_blank_tab()
  tab.store(:local, "record/4/gates", each("\{", "", "dcba.abcd.acbd", "ba.ab", "dcbé.ab"))
  tab.store(:local, "record/4/columns", "dcba.abcd.acbd.adbc")
  tab.store(:local, "record/2/gates", "ba.ab")
  tab.visit("/")
  expect book(tab, 4) == "- 6/3*, 2 of 22"
}

// Measuring the book takes this test to Chromium, where a tooltip would take the first Escape.
test "the book fits a laptop, and one Escape closes it" {
  set_time_limit(120s)
  tab = open_tab("/#ba")
  tab.resize(1366, 768)
  pick(tab, ["A1", "B1"])
  tab.press_in("Records", "enter")
  wait(1s)
  last_row = tab.bounding_box(css("#start-12"))
  expect last_row.y + last_row.height <= 768.0 and not tab.overflows_horizontally(css(".sizes"))
  (sizes, forget) =
    (tab.bounding_box(css(".sizes")), tab.bounding_box("Forget your records for 2 pieces"))
  expect forget.x + forget.width <= sizes.x + sizes.width
  tab.press("escape")
  expect not tab.is_visible("Your records") and tab.is_focused("Records")
}

test "the book fits a phone, and a finger can reach its last record" {
  set_time_limit(120s)
  tab = open_tab("/#lkjihgfedcba")
  tab.resize(360, 740)
  choose_layout(tab, "Slow tide")
  pick(tab, ["A22", "B22"])
  wait(10s)
  tab.tap("Records")
  box = tab.bounding_box(css(".book"))
  expect box.x >= 0.0 and box.x + box.width <= 360.0 and box.y + box.height <= 740.0
  expect not tab.overflows_horizontally(css(".book, .sizes, .record"))
  tab.tap("Start 3 pieces")
  tab.tap("Records")
  tab.tap("Open your record for fewest columns with 12 pieces: 67 gates in 22 columns")
  expect tally(tab) == "67/22 against 39/8"
}

// Whether all of a size shows, clear of the headings and of any notice.
fn is_in_view(tab: BrowserTab, lanes: Int) -> Bool {
  (book, window) = (tab.bounding_box(css(".book")), tab.bounding_box(css(".sizes")))
  covers = tab.bounding_boxes(css(".book > header, .sizes th, .toast"))
  ["#start-{lanes}", "#record-{lanes}-gates", "#record-{lanes}-columns"].all(part => {
    box = tab.bounding_box(css(part))
    window.y <= box.y
      and box.y + box.height <= min(window.y + window.height, book.y + book.height)
      and not covers.any(cover => cover.overlaps(box))
  })
}

test "on a phone, the book opens at the record that's just been set, with its heading in view" {
  set_time_limit(120s)
  tab = open_tab("/")
  tab.resize(390, 800)
  tab.click("Mirror")
  pick(tab, ["F6", "G6"])
  tab.click("Records")
  expect book_row(tab, 8) == "19/6* 19/6*" and is_in_view(tab, 8) and not is_in_view(tab, 2)
  expect tab.is_focused("Close the book") and tab.bounding_box("Close the book").y >= 0.0
}

test "the book opens at the first size or the last, however a phone is held" {
  set_time_limit(120s)
  tab = open_touch_screen("/#lkjihgfedcba", width: 360, height: 740)
  choose_layout(tab, "Worn smooth")
  pick(tab, ["A10", "B10"])
  tab.tap("Records")
  expect tab.is_visible(css(".toast")) and is_in_view(tab, 12)
  wait(10s)
  for (width, height) in [(360, 740), (740, 360)] {
    tab.resize(width, height)
    for lanes in [2, 7, 12] {
      tab.press_in("Start {lanes} pieces", "enter")
      tab.press_in("Records", "enter")
      expect is_in_view(tab, lanes)
    }
  }
}

test "Worn smooth, spread out and packed at every size, reaches 18 of the 22 goals" {
  set_time_limit(120s)
  tab = open_tab("/")
  for lanes in 2..=12 {
    tab.click("Records")
    tab.click("Start {lanes} pieces")
    choose_layout(tab, "Worn smooth")
    use_column_menu(tab, 1, "Insert a column before")
    tab.click("Pack")
  }

  tab.reload()
  expect book(tab, 11) == "35/9* 35/9, 18 of 22" and book(tab, 12) == "39/9* 39/9, 18 of 22"
}
