import test_tabs { css, open_tab, role, wait }
import ./visitor { SilentSpeaker, bar, heard, outcome, pick }
import ./sound/speaker { Speaker }

with test_tabs, Speaker = SilentSpeaker {}

const hear_defeat: Text = role(:button, "Play a tune that defeats it")

test "a lucky tune is answered by one that defeats the layout" {
  tab = open_tab("/")
  expect outcome(tab) == "Your tune ends as a rising scale." and tab.count(css(".astray")) == 0
  tab.click("Play my tune")
  wait(40s)
  expect heard().contains("(6) (7) (8) resolution 1 8 1 8 1 1 1 1 ")
  expect heard().ends_with("(1) (8) (1) (8) clash") and tab.is_visible("Play my tune")
  expect bar(tab, 0) == "1 8 1 8 1 1 1 1" and bar(tab, 6) == "1 1 1 1 1 8 1 8"
  expect outcome(tab)
    == "The sea answers with a tune that ends unsorted: lane F rings higher than lane G."
  expect tab.texts(css(".astray")) == ["8", "1"]
}

test "the sea doesn't answer a layout that sorts everything, or a tune that already defeats it" {
  tab = open_tab("/")
  is_mended = each(true, false)
  pick(tab, if is_mended { ["F6", "G6"][..] } else { ["B6"][..] })
  tab.click("Play my tune")
  wait(40s)
  expect heard().ends_with(if is_mended { "resolution" } else { "clash" })
  expect bar(tab, 0) == "8 7 5 3 6 1 4 2"
  expect tab.is_visible(hear_defeat) != is_mended
}

test "with Repeat on, a lucky tune goes round, and the sea waits until it's turned off" {
  tab = open_tab("/#bac.ab")
  tab.click("Repeat")
  tab.click("Play my tune")
  wait(7s)
  expect heard().starts_with("2 1 3 1 x 2 (3) resolution 2 1 3 1 x 2 (3) resolution 2")
  tab.click("Repeat")
  wait(10s)
  expect heard().ends_with("clash") and outcome(tab).starts_with("The sea answers")
}

test "all twelve defeats can be heard in turn, and each ends unsorted" {
  tab = open_tab("/")
  tab.click(hear_defeat)
  var tunes = Set<Text>()
  for _ in 0..12 {
    tunes.add(bar(tab, 0))
    expect bar(tab, 6) == "1 1 1 1 1 8 1 8"
    tab.click("Play another that defeats it")
  }

  expect tunes.size == 12 and bar(tab, 0) == "1 8 1 8 1 1 1 1"
}

test "a challenge outlasts a gate that doesn't help, and leaves with one that does" {
  tab = open_tab("/")
  tab.click(hear_defeat)
  pick(tab, ["A6", "H6"])
  wait(1s)
  expect bar(tab, 0) == "1 8 1 8 1 1 1 1" and tab.is_visible("Stop")
  pick(tab, ["F6", "G6"])
  wait(1s)
  expect bar(tab, 0) == "8 7 5 3 6 1 4 2" and tab.is_visible("Play my tune")
}

test "a challenge gives way to the beachcomber's own tune" {
  tab = open_tab("/")
  tab.click(hear_defeat)
  tab.click("Stop")
  tab.click(each("Back to my tune", "Play my tune", "Shuffle", "More pieces", "Fewer pieces"))
  expect outcome(tab).starts_with("Your tune") and tab.count(css(".chosen")) == 0
}

test "a challenge can be taken up in full color, and still ends unsorted" {
  tab = open_tab("/")
  tab.click(hear_defeat)
  tab.click("Try it in full color")
  expect bar(tab, 0) == "6 8 5 7 4 3 2 1" and heard().ends_with(" 6")
  expect outcome(tab) == "Your tune ends unsorted: lane F rings higher than lane G."
  tab.click("Undo")
  expect bar(tab, 0) == "8 7 5 3 6 1 4 2"
}

// Tune 160 is the first grain of the eleventh row, and has white in lanes F and H.
test "a press near a red grain plays that grain's tune" {
  tab = open_tab("/")
  tab.point_at(css("figure svg"), 1.6, 12.0)
  tab.pointer_down()
  tab.pointer_up()
  expect bar(tab, 0) == "1 1 1 1 1 8 1 8" and heard().starts_with("1")
  expect tab.attribute(css(".chosen"), "cy") == "10.5"
}

// The sea's tune is 1 4 1 4. One link mends it, and the other takes away its last bar.
test "the sea's tune is never heard to resolve, whenever the gates are changed" {
  tab = open_tab("/#cdab.abcd")
  tab.click(hear_defeat)
  wait(each(0ms, 500ms, 1500ms, 2000ms))
  is_mended = each(true, false)
  tab.visit(if is_mended { "/#cdab.abcd.bc" } else { "/#cdab" })
  wait(10s)
  expect heard().starts_with("1") and not heard().contains("resolution")
  expect outcome(tab).starts_with(if is_mended { "Your tune" } else { "The sea answers" })
  expect tab.is_visible("Play my tune")
}
