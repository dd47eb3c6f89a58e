import test_tabs { css, open_tab, wait }
import ./sound/speaker { Speaker }
import ./visitor {
  SilentSpeaker, bar, columns, finding, gates, outcome, peg, pick, tally, use_column_menu,
}

with test_tabs

test "the first screen shows a tune, and each bar that its gates make of it" {
  tab = open_tab("/")
  expect bar(tab, 0) == "8 7 5 3 6 1 4 2"
  expect gates(tab, 1) == "AC BD EG FH"
  expect gates(tab, 1, kind: ".swapping") == "AC BD EG"
  expect bar(tab, 1) == "5 3 8 7 4 1 6 2"
  expect bar(tab, 2) == "4 1 6 2 5 3 8 7"
  expect gates(tab, 5) == "BE DG" and gates(tab, 5, kind: ".swapping") == "BE"
  expect gates(tab, 4, kind: ".swapping") == "DF"
  expect bar(tab, 6) == "1 2 3 4 5 6 7 8"
}

test "README.md's example of mending a layout goes as it says" with Speaker = SilentSpeaker {} {
  set_time_limit(120s)
  tab = open_tab("/#cdab.abcd.acbd")
  expect bar(tab, 0) == "3 4 1 2" and columns(tab) == ["AB CD", "AC BD"]
  expect finding(tab).starts_with("The sea can defeat it: 4 of the 16 tunes")
  expect bar(tab, 2) == "1 2 3 4"
  tab.click("Play my tune")
  wait(20s)
  expect bar(tab, 0) == "1 4 1 4" and outcome(tab).ends_with("lane B rings higher than lane C.")
  expect tab.texts(css("#column-3 > header")) == ["New"]
  for name in ["B3", "C3"] { tab.click(peg(name)) }
  expect finding(tab).starts_with("It sorts every tune") and tally(tab) == "5/3 against 5/3"
}

test "a gate is shown swapping only if the bar that reaches it is out of order" {
  tab = open_tab("/#ba.ab.ab")
  expect gates(tab, 1, kind: ".swapping") == "AB"
  expect gates(tab, 2) == "AB" and gates(tab, 2, kind: ".swapping") == ""
}

test "the real synthesizer plays a whole song without a fault" {
  set_time_limit(120s)
  tab = open_tab("/")
  for _ in 0..5 { tab.click("Fewer pieces") }
  tab.click("Play my tune")
  wait(3s)
  expect tab.is_visible("Stop")
  wait(3s)
  expect tab.is_visible("Play my tune") and tab.browser_messages() == []
}

test "the page fits a phone, and a long board scrolls to the bar that's playing" {
  set_time_limit(120s)
  tab = open_tab("/")
  tab.resize(390, 800)
  tab.set_reduced_motion(true)
  expect not tab.overflows_horizontally(css("html"))
  expect tab.bounding_box(css("#bar-6")).x > 390.0
  use_column_menu(tab, 1, "Play from here")
  wait(11s)
  box = tab.bounding_box(css(".sounding #bar-6"))
  expect 0.0 < box.x and box.x + box.width < 390.0
}

// Removing a gate sets a record, and removing another lets the sea win. Both have dashed gates.
test "twelve pieces fit 1366 by 768 with the hint and every figure"
    with Speaker = SilentSpeaker {} {
  set_time_limit(120s)
  tab = open_tab(
    "/#lkjihgfedcba.aibhcgdlekfj.abcfdegjhikl.acbgfkjl.adbcegfhiljk.bedfgihk.bdcfgjik.cdefghij.egfh.defghi.abkl"
  )
  tab.resize(1366, 768)
  for name in ["A10", "D9"] {
    pick(tab, [name])
    tab.press("d")
    expect tab.is_visible(css(".idle-note"))

    // These tests draw no scroll bar, and one can take 17 pixels from under the board.
    top = tab.bounding_box(css(".masthead")).y
    hint = tab.bounding_box(css(".hint"))
    expect hint.y + hint.height + 17.0 - top <= 768.0
    expect tab.bounding_boxes(css(".verdict > *")).all(box => box.y + box.height - top <= 768.0)
    expect not tab.overflows_horizontally(css(".verdict, .tally"))
    figures = tab.bounding_box(css(".tally"))
    expect not tab.bounding_boxes(css(".toast")).any(toast => toast.overlaps(figures))
  }
}

test "pressing things at random never breaks the page" with Speaker = SilentSpeaker {} {
  set_time_limit(300s)
  open_tab("/#cdab.abcd.acbd").run_random_steps(150)
}
