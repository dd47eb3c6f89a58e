import test_tabs { open_tab }
import ./sound/speaker { Speaker }
import ./visitor { SilentSpeaker, bar, gates, open_and_mend, pick }

with test_tabs, Speaker = SilentSpeaker {}

const four_lanes = "/#cdab.abcd.acbd.bc"

test "a copied link opens the same song in another browser" {
  tab = open_tab("/")
  pick(tab, ["A6", "H6"])
  tab.click("Shuffle")
  tab.click("Copy link")
  expect tab.is_visible("Copied a link to this tune and its gates.")
  link = tab.copied() else panic("nothing was copied")
  expect link.starts_with("http")
  friend = open_tab("/#{link.cut('#').1 else ""}", browser: "friend")
  expect gates(friend, 6) == "AH BC DE" and bar(friend, 0) == bar(tab, 0)
}

test "a link that's copied while the sea's tune is on the board doesn't claim to have it" {
  tab = open_tab("/")
  tab.press("d")
  tab.click("Copy link")
  expect tab.is_visible("Copied a link to the gates and your own tune, but not the sea’s.")
}

test "the page says that a link has this tune just when a friend would see the same one" {
  tab = open_tab(each("/", "/#cdab.abcd"))
  if each(false, true) { tab.press("d") }
  next = each("Mute", "Shuffle", "Add a gate for me", "Try it in full color", "Back to my tune")
  if tab.is_visible(next) { tab.click(next) }
  tab.click("Copy link")
  link = tab.copied() else panic("nothing was copied")
  friend = open_tab("/#{link.cut('#').1 else ""}", browser: "friend")
  expect tab.is_visible("Copied a link to this tune and its gates.")
    == (bar(friend, 0) == bar(tab, 0))
}

test "looking at a link doesn't lose one's own song" {
  tab = open_and_mend()
  visit = open_tab(four_lanes)
  expect bar(visit, 0) == "3 4 1 2" and gates(visit, 2) == "AC BD"
  expect gates(open_tab("/"), 6) == "BC DE FG"
  visit.click("Undo")
  expect gates(visit, 6) == "BC DE FG"
}

test "the browser's Back leaves a link for one's own song, and Forward returns to it" {
  tab = open_and_mend()
  tab.visit(four_lanes)
  tab.back()
  expect gates(tab, 6) == "BC DE FG"
  tab.forward()
  expect bar(tab, 0) == "3 4 1 2"
}

test "changes to a shared song survive a reload" {
  tab = open_tab(four_lanes)
  pick(tab, ["B3"])
  tab.reload()
  expect bar(tab, 3) == "1 2 3 4" and gates(tab, 3) == ""
}

test "a link that breaks the rules is refused" {
  tab = open_tab("/#cab.abbc")
  expect tab.is_visible("That link is damaged, so its song couldn’t be opened.")
  expect bar(tab, 0) == "8 7 5 3 6 1 4 2"
}
