// How long the hint line goes on telling of an edit.
import test_tabs { css, open_tab, wait }
import ./sound/speaker { Speaker }
import ./visitor { SilentSpeaker, drag, drag_and_hold, gates, has_usual_hint, hint, pick }

with test_tabs, Speaker = SilentSpeaker {}

const added = "Added a gate between lanes F and G, in column 6."

test "a suggestion is announced whenever its song is on the board, until a peg is picked" {
  tab = open_tab("/")
  tab.click("Add a gate for me")
  expect hint(tab) == added
  tab.click("Undo")
  expect has_usual_hint(tab)
  tab.click("Redo")
  expect hint(tab) == added and gates(tab, 6, kind: ".suggested") == "FG"
  pick(tab, ["A7", "A7"])
  expect has_usual_hint(tab) and tab.count(css(".suggested")) == 0
}

test "a suggestion outlasts a drag that's refused, and one that's undone" {
  set_time_limit(120s)
  tab = open_tab("/")
  tab.click("Add a gate for me")
  drag(tab, "A6", "B6")
  expect hint(tab).starts_with("Lane B already") and gates(tab, 6, kind: ".suggested") == "FG"
  tab.press("escape")
  expect hint(tab) == added
  drag(tab, "A6", "H6")
  expect has_usual_hint(tab)
  tab.click("Undo")
  expect hint(tab) == added
}

test "the hint names a twin until the song changes or a peg is pressed, and then not again" {
  tab = open_tab("/#dcba")
  tab.click("Mirror")
  pick(tab, ["A1", "B1"])
  wait(10s)
  expect hint(tab) == "Also placed its twin, CD, in column 1."
  match each(1, 2, 3) {
    1 => pick(tab, ["A2", "A2"])
    2 => tab.click("More pieces")
    else => for button in ["Undo", "Redo"] { tab.click(button) }
  }

  expect has_usual_hint(tab)
}

test "a refusal covers the news of a twin until Escape, and a drag ends that news" {
  set_time_limit(120s)
  tab = open_tab("/#dcba{".abcd".repeat(23)}")
  tab.click("Mirror")
  pick(tab, ["A24", "B24"])
  tab.click("Add a gate for me")
  expect hint(tab).starts_with("The board is full")
  tab.press("escape")
  expect hint(tab) == "Also placed its twin, CD, in column 24."
  drag_and_hold(tab, "A24", "C24")
  tab.press("escape")
  expect has_usual_hint(tab)
}
