// Placing and removing gates by picking their pegs.
import test_tabs { css, open_tab }
import ./sound/speaker { Speaker }
import ./visitor { SilentSpeaker, bar, gates, hint, peg, pick, picked_count }

with test_tabs, Speaker = SilentSpeaker {}

test "two pegs make a gate, in either order, and the next bar follows" {
  tab = open_tab("/")
  pick(tab, ["G4"])
  expect hint(tab) == "Now pick another peg in column 4, to join it to lane G."
  pick(tab, ["B4"])
  expect gates(tab, 4) == "BG CE DF"
  expect tab.name_of(peg("B4")) == "Column 4, lane B, gate to G"
  expect hint(tab).starts_with("Pick two pegs")
}

test "picking either end of a gate removes it" {
  tab = open_tab("/")
  pick(tab, [each("B6", "C6")])
  expect gates(tab, 6) == "DE"
  expect bar(tab, 6) == "1 3 2 4 5 6 7 8"
}

test "a lane can't use two gates in one column" {
  tab = open_tab("/")
  pick(tab, ["F6", "E6"])
  expect gates(tab, 6) == "BC DE"
  expect hint(tab) == "Lane E already has a gate in this column, and may only use one."

  // The first peg is still picked, so one more press finishes the gate.
  pick(tab, ["G6"])
  expect gates(tab, 6) == "BC DE FG"
  expect hint(tab).starts_with("Pick two pegs")
}

test "a half-placed gate is dropped by Escape, by its own peg or by a peg in another column" {
  tab = open_tab("/")
  pick(tab, ["F6"])
  match each(1, 2, 3) {
    1 => tab.press("escape")
    2 => pick(tab, ["F6"])
    else => pick(tab, ["A5"])
  }

  pick(tab, ["G6"])
  expect gates(tab, 6) == "BC DE" and gates(tab, 5) == "BE DG"
  expect picked_count(tab) == 1
}

test "a gate in the spare column adds a bar, and another spare column" {
  tab = open_tab("/")
  expect bar(tab, 7) == ""
  pick(tab, ["A7", "H7"])
  expect gates(tab, 7) == "AH" and bar(tab, 7) == "1 2 3 4 5 6 7 8"
  expect tab.is_focused(peg("H7")) and tab.is_visible(peg("A8"))
}

test "the keyboard can place a gate, and stops at the board's edges" {
  tab = open_tab("/")
  tab.focus(peg("G5"))
  for key in ["right", "down", "enter", "up", "space", "up", "up", "right", "right"] {
    tab.press(key)
  }

  expect gates(tab, 6) == "BC DE FG"
  expect tab.is_focused(peg("H7"))
  expect tab.count(css(".peg[tabindex='0']")) == 1
}
