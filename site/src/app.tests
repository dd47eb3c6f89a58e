import test_tabs { css, open_tab, wait }
import ./sound/speaker { Speaker }
import ./visitor { SilentSpeaker, bar, gates }

with test_tabs

test "the first screen shows a tune, and each bar that its gates make of it" {
  tab = open_tab("/")
  expect bar(tab, 0) == "8 7 5 3 6 1 4 2"
  expect gates(tab, 1) == "AC BD EG FH"
  expect gates(tab, 1, kind: ".swapping") == "AC BD EG"
  expect bar(tab, 1) == "5 3 8 7 4 1 6 2"
  expect bar(tab, 2) == "4 1 6 2 5 3 8 7"
  expect gates(tab, 5) == "BE DG" and gates(tab, 5, kind: ".swapping") == "BE"
  expect gates(tab, 4, kind: ".swapping") == "DF"
  expect bar(tab, 6) == "1 2 3 4 5 6 7 8"
}

test "a gate is shown swapping only if the bar that reaches it is out of order" {
  tab = open_tab("/#ba.ab.ab")
  expect gates(tab, 1, kind: ".swapping") == "AB"
  expect gates(tab, 2) == "AB" and gates(tab, 2, kind: ".swapping") == ""
}

test "the real synthesizer plays a whole song without a fault" {
  set_time_limit(120s)
  tab = open_tab("/")
  for _ in 0..5 { tab.click("Fewer pieces") }
  tab.click("Play my tune")
  wait(3s)
  expect tab.is_visible("Stop")
  wait(3s)
  expect tab.is_visible("Play my tune") and tab.browser_messages() == []
}

test "the page fits a phone, and a long board scrolls to the bar that's playing" {
  set_time_limit(120s)
  tab = open_tab("/")
  tab.resize(390, 800)
  tab.set_reduced_motion(true)
  expect not tab.overflows_horizontally(css("html"))
  expect tab.bounding_box(css("#bar-6")).x > 390.0
  tab.click("Options for column 1")
  tab.click("Play from here")
  wait(11s)
  box = tab.bounding_box(css(".sounding #bar-6"))
  expect 0.0 < box.x and box.x + box.width < 390.0
}

test "pressing things at random never breaks the page" with Speaker = SilentSpeaker {} {
  set_time_limit(300s)
  open_tab("/#cdab.abcd.acbd").run_random_steps(150)
}
