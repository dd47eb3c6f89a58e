// What a press of a finger or a mouse does to the pegs. These run in Chromium.
import random
import test_tabs { BrowserTab, css, open_tab, wait }
import ./sound/speaker { Speaker }
import ./visitor {
  SilentSpeaker, columns, drag, drag_and_hold, gates, hint, open_touch_screen, peg, pick,
  picked_count,
}

with test_tabs, Speaker = SilentSpeaker {}

test "a mouse can place a gate and remove one, even just after a drag" {
  tab = open_tab("/")
  drag(tab, "A6", "H6")
  for name in ["F6", "G6", "B6", "A5", "C4"] { tab.click(peg(name)) }
  expect gates(tab, 6) == "AH DE FG" and gates(tab, 4) == "DF"
  expect hint(tab).starts_with("Pick two pegs")
}

test "dragging between pegs shows the gate, and then places it" {
  tab = open_tab("/")
  drag_and_hold(tab, "H6", "F6")
  expect gates(tab, 6, kind: ".loose") == "FH"
  tab.pointer_up()
  expect gates(tab, 6) == "BC DE FH" and gates(tab, 6, kind: ".loose") == ""
  expect hint(tab).starts_with("Pick two pegs")
}

test "dragging a gate's end moves it in one step, unless the lane is taken" {
  tab = open_tab("/")
  drag(tab, "E6", "C6")
  expect gates(tab, 6) == "BC DE" and hint(tab).starts_with("Lane C already has a gate")
  drag(tab, "E6", "A6")
  expect gates(tab, 6) == "AD BC"
  tab.click("Undo")
  expect gates(tab, 6) == "BC DE" and tab.is_disabled("Undo")
}

test "a drag that's called off changes nothing" {
  tab = open_tab("/")
  drag_and_hold(tab, "E6", "G6")
  match each(1, 2, 3) {
    1 => tab.press("escape")
    2 => tab.point_at(peg("E6"), 20.0, 20.0)
    else => tab.point_at(css("h1"), 5.0, 5.0)
  }

  tab.pointer_up()
  expect gates(tab, 6) == "BC DE" and tab.is_disabled("Undo")
  expect hint(tab).starts_with("Pick two pegs")
}

test "a finger can tap two pegs, or rest on one and drag" {
  tab = open_tab("/")
  tab.tap(peg("F6"))
  tab.tap(peg("G6"))
  tab.finger_down(peg("A6"), 20.0, 20.0)
  wait(1s)
  tab.finger_move(peg("H6"), 20.0, 20.0)
  tab.finger_up()
  expect gates(tab, 6) == "AH BC DE FG"
}

fn rest_on(tab: BrowserTab, name: Str, finger: Int = 1) {
  tab.finger_down(peg(name), 20.0, 20.0, finger: finger)
  wait(500ms)
}

test "a drag finishes as if it were alone, though a second finger rests on another column" {
  set_time_limit(120s)
  tab = open_touch_screen("/")
  var expected = columns(tab)
  rest_on(tab, "A4")
  tab.finger_move(peg("G4"), 20.0, 20.0)
  rest_on(tab, "D6", finger: 2)
  tab.finger_move(peg("G4"), 22.0, 20.0)
  for finger in each([1, 2], [2, 1]) { tab.finger_up(finger: finger) }
  expected[3] = "AG CE DF"
  expect columns(tab) == expected and expected[5] == "BC DE"

  rest_on(tab, "F6")
  tab.finger_move(peg("H6"), 20.0, 20.0)
  tab.finger_up()
  expect gates(tab, 6) == "BC DE FH"
}

// What a second pointer does on the pegs while a finger is dragging.
type Meddling = rests | drags | taps | clicks

fn meddle(tab: BrowserTab, how: Meddling, from: Str, to: Str) {
  match how {
    :rests => rest_on(tab, from, finger: 2)
    :drags => {
      rest_on(tab, from, finger: 2)
      tab.finger_move(peg(to), 20.0, 20.0, finger: 2)
    }
    :taps => {
      tab.finger_down(peg(from), 20.0, 20.0, finger: 2)
      tab.finger_up(finger: 2)
    }
    :clicks => tab.click(peg(from))
  }
}

fn any_peg(edit dice: random.Rng, column: Int) -> Text {
  lane = dice.below(6)
  "{"ABCDEF"[lane..lane + 1]}{column}"
}

test "whatever a second pointer does, a drag does what it would alone, and only in its own column" {
  set_time_limit(120s)
  how = each(Meddling.all)
  var dice = random.new(Int(how))
  tab = open_touch_screen("/#fedcba.ab.cf.be")
  before = columns(tab)
  for _ in 0..6 {
    (column, other) = (1 + dice.below(4), 1 + dice.below(4))
    (from, to) = (any_peg(edit dice, column), any_peg(edit dice, column))
    (other_from, other_to) = (any_peg(edit dice, other), any_peg(edit dice, other))
    (is_early, last_up) = (dice.below(2) == 0, 1 + dice.below(2))
    var results = List<List<Text>>()
    for is_alone in [true, false] {
      rest_on(tab, from)
      if not is_alone and is_early { meddle(tab, how, other_from, other_to) }
      tab.finger_move(peg(to), 20.0, 20.0)
      if not is_alone and not is_early { meddle(tab, how, other_from, other_to) }
      is_second_down = not is_alone and how is :rests | :drags
      for finger in [3 - last_up, last_up] {
        if finger == 1 or is_second_down { tab.finger_up(finger: finger) }
      }

      results.push(columns(tab))
      tab.press("escape")
      if columns(tab) != before { tab.press("ctrl+z") }
    }

    for at in 0..4 {
      expect at + 1 == column or results[1].get(at) == before.get(at)
    }

    expect results[1] == results[0]
  }
}

test "a slow tap, or a click that slips, places a gate in one step of Undo" {
  set_time_limit(120s)
  tab = open_touch_screen("/#dcba")
  pick(tab, ["A1"])
  if each(some(350ms), some(600ms), none) is some(time) {
    tab.finger_down(peg("C1"), 20.0, 20.0)
    wait(time)
    tab.finger_up()
  } else {
    tab.point_at(peg("C1"), 20.0, 20.0)
    tab.pointer_down()
    tab.point_at(peg("C1"), 26.0, 20.0)
    tab.pointer_up()
  }

  expect gates(tab, 1) == "AC" and picked_count(tab) == 0
  tab.click("Undo")
  expect gates(tab, 1) == "" and tab.count(css(".peg")) == 4
}

test "a slow tap on a gate's end removes it, but a drag that goes away and comes back doesn't" {
  set_time_limit(120s)
  tab = open_touch_screen("/#dcba.ab")
  tab.finger_down(peg("A1"), 20.0, 20.0)
  wait(600ms)
  is_dragged = each(false, true)
  if is_dragged {
    for name in ["C1", "A1"] { tab.finger_move(peg(name), 20.0, 20.0) }
  }

  tab.finger_up()
  expect gates(tab, 1) == (if is_dragged { "AB" } else { "" }) and picked_count(tab) == 0
}

type Pointer = finger | mouse

fn Pointer.press(self, tab: BrowserTab, name: Str) {
  if self == :finger { return tab.finger_down(peg(name), 20.0, 20.0) }
  tab.point_at(peg(name), 20.0, 20.0)
  tab.pointer_down()
}

fn Pointer.move(self, tab: BrowserTab, name: Str, x: F64 = 20.0, y: F64 = 20.0) {
  if self == :finger { tab.finger_move(peg(name), x, y) } else { tab.point_at(peg(name), x, y) }
}

fn Pointer.lift(self, tab: BrowserTab) {
  if self == :finger { tab.finger_up() } else { tab.pointer_up() }
}

fn board(tab: BrowserTab) -> Text { "{columns(tab).join(", ")}. {hint(tab)}" }

// The second tab takes the same picks by keyboard. No slip goes far enough to scroll the page.
test "a press that stays on its peg picks it once, however long it lasts and wherever it slips" {
  set_time_limit(120s)
  (pointer, seed) = (each(Pointer.all), each(0..2))
  var dice = random.new(seed)
  (tab, by_keys) =
    (open_touch_screen("/#fedcba.ab.cf"), open_tab("/#fedcba.ab.cf", browser: "other"))
  for _ in 0..16 {
    name = any_peg(edit dice, 1 + dice.below(5) / 4)
    pointer.press(tab, name)
    for _ in 0..dice.below(3) {
      wait([0ms, 100ms, 400ms][dice.below(3)])
      pointer.move(tab, name, x: F64(10 + dice.below(21)), y: F64(10 + dice.below(21)))
    }

    rest = [0ms, 200ms, 600ms, 3s][dice.below(4)]
    wait(rest)

    // A browser sends no click after a finger has gone this far.
    if rest > 200ms and dice.below(2) == 0 { pointer.move(tab, name, x: 50.0, y: 50.0) }
    pointer.lift(tab)
    pick(by_keys, [name])
    expect board(tab) == board(by_keys)
    wait(1s)
  }
}

type Abandoning = comes_back | comes_back_sideways | escapes | is_interrupted | scrolls

test "a press that comes back from another peg, is cancelled or scrolls the page changes no gate" {
  set_time_limit(120s)
  pointer = each(Pointer.all)
  tab = open_touch_screen("/#fedcba.ab.cf")
  for how in Abandoning.all {
    if pointer == :mouse and how is :is_interrupted | :scrolls { continue }

    // The first of these would remove a gate, and the second would place one.
    for name in ["C2", "D2"] {
      if name == "D2" { pick(tab, ["E2"]) }
      pointer.press(tab, name)
      if how != :scrolls { wait(600ms) }
      match how {
        :comes_back => for next in ["B2", name] { pointer.move(tab, next) }
        :comes_back_sideways => for next in ["{name[..1]}1", name] { pointer.move(tab, next) }
        :escapes => tab.press("escape")
        :is_interrupted => tab.cancel_touch()
        :scrolls => {
          pointer.move(tab, name, y: -5.0)
          wait(600ms)
        }
      }

      if how != :is_interrupted { pointer.lift(tab) }
      expect columns(tab) == ["AB", "CF"]
      tab.press("escape")
    }
  }
}

// test/buttons.mjs tries the middle button, which these tests can't press.
test "a right click changes no gate, and a double click picks twice" {
  set_time_limit(120s)
  tab = open_tab("/#dcba.ab")
  tab.right_click(peg("A1"))
  expect columns(tab) == ["AB"] and picked_count(tab) == 0
  tab.double_click(peg("A1"))
  expect columns(tab) == [""] and tab.attribute(peg("A1"), "aria-pressed") == "true"
}
