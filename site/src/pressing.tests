// What a press of a finger or a mouse does to the pegs. These run in Chromium.
import random
import test_tabs { BrowserTab, css, open_blank_tab, wait }
import ./sound/speaker { Speaker }
import ./visitor { SilentSpeaker, gates, peg, pick }

with test_tabs, Speaker = SilentSpeaker {}

fn open_tablet(address: Str) -> BrowserTab {
  tab = open_blank_tab()
  tab.add_touch_screen()
  tab.resize(1024, 768)
  tab.visit(address)
  tab
}

fn columns(tab: BrowserTab, count: Int) -> List<Text> {
  List.filled_by(count, at => gates(tab, at + 1))
}

fn rest_on(tab: BrowserTab, name: Str, finger: Int = 1) {
  tab.finger_down(peg(name), 20.0, 20.0, finger: finger)
  wait(500ms)
}

test "a drag finishes as if it were alone, though a second finger rests on another column" {
  set_time_limit(120s)
  tab = open_tablet("/")
  var expected = columns(tab, 7)
  rest_on(tab, "A4")
  tab.finger_move(peg("G4"), 20.0, 20.0)
  rest_on(tab, "D6", finger: 2)
  tab.finger_move(peg("G4"), 22.0, 20.0)
  for finger in each([1, 2], [2, 1]) { tab.finger_up(finger: finger) }
  expected[3] = "AG CE DF"
  expect columns(tab, 7) == expected and expected[5] == "BC DE"

  rest_on(tab, "F6")
  tab.finger_move(peg("H6"), 20.0, 20.0)
  tab.finger_up()
  expect gates(tab, 6) == "BC DE FH"
}

// What a second pointer does on the pegs while a finger is dragging.
type Meddling = rests | drags | taps | clicks

fn meddle(tab: BrowserTab, how: Meddling, from: Str, to: Str) {
  match how {
    :rests => rest_on(tab, from, finger: 2)
    :drags => {
      rest_on(tab, from, finger: 2)
      tab.finger_move(peg(to), 20.0, 20.0, finger: 2)
    }
    :taps => {
      tab.finger_down(peg(from), 20.0, 20.0, finger: 2)
      tab.finger_up(finger: 2)
    }
    :clicks => tab.click(peg(from))
  }
}

fn any_peg(edit dice: random.Rng, column: Int) -> Text {
  lane = dice.below(6)
  "{"ABCDEF"[lane..lane + 1]}{column}"
}

test "whatever a second pointer does, a drag does what it would alone, and only in its own column" {
  set_time_limit(120s)
  how = each(Meddling.all)
  var dice = random.new(Int(how))
  tab = open_tablet("/#fedcba.ab.cf.be")
  before = columns(tab, 4)
  for _ in 0..6 {
    (column, other) = (1 + dice.below(4), 1 + dice.below(4))
    (from, to) = (any_peg(edit dice, column), any_peg(edit dice, column))
    (other_from, other_to) = (any_peg(edit dice, other), any_peg(edit dice, other))
    (is_early, last_up) = (dice.below(2) == 0, 1 + dice.below(2))
    var results = List<List<Text>>()
    for is_alone in [true, false] {
      rest_on(tab, from)
      if not is_alone and is_early { meddle(tab, how, other_from, other_to) }
      tab.finger_move(peg(to), 20.0, 20.0)
      if not is_alone and not is_early { meddle(tab, how, other_from, other_to) }
      is_second_down = not is_alone and how is :rests | :drags
      for finger in [3 - last_up, last_up] {
        if finger == 1 or is_second_down { tab.finger_up(finger: finger) }
      }

      results.push(columns(tab, 4))
      tab.press("escape")
      if columns(tab, 4) != before { tab.press("ctrl+z") }
    }

    for at, held in results[1] { expect at + 1 == column or held == before[at] }
    expect results[1] == results[0]
  }
}

fn picked_count(tab: BrowserTab) -> Int { tab.count(css(".peg[aria-pressed=true]")) }

test "a slow tap, or a click that slips, places a gate in one step of Undo" {
  set_time_limit(120s)
  tab = open_tablet("/#dcba")
  pick(tab, ["A1"])
  if each(some(350ms), some(600ms), none) is some(time) {
    tab.finger_down(peg("C1"), 20.0, 20.0)
    wait(time)
    tab.finger_up()
  } else {
    tab.point_at(peg("C1"), 20.0, 20.0)
    tab.pointer_down()
    tab.point_at(peg("C1"), 26.0, 20.0)
    tab.pointer_up()
  }

  expect gates(tab, 1) == "AC" and picked_count(tab) == 0
  tab.click("Undo")
  expect gates(tab, 1) == "" and tab.count(css(".peg")) == 4
}

test "a slow tap on a gate's end removes it, but a drag that goes away and comes back doesn't" {
  set_time_limit(120s)
  tab = open_tablet("/#dcba.ab")
  tab.finger_down(peg("A1"), 20.0, 20.0)
  wait(600ms)
  is_dragged = each(false, true)
  if is_dragged {
    for name in ["C1", "A1"] { tab.finger_move(peg(name), 20.0, 20.0) }
  }

  tab.finger_up()
  expect gates(tab, 1) == (if is_dragged { "AB" } else { "" }) and picked_count(tab) == 0
}
