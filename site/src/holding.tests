// The sea doesn't take the board from someone who's holding a piece.
import test_tabs { BrowserTab, css, open_tab, wait }
import ./sound/speaker { Speaker }
import ./visitor { SilentSpeaker, bar, heard, outcome }

with test_tabs, Speaker = SilentSpeaker {}

test "a piece that's held as the song ends can still be put down, or put back" {
  set_time_limit(120s)
  tab = open_tab("/")
  tab.click("Play my tune")
  tab.focus("Move piece 8")
  for key in ["space", "up", "up"] { tab.press(key) }
  wait(30s)
  expect tab.is_visible("Play my tune") and heard().ends_with("resolution")
  (last_key, tune) = each(("space", "7 5 8 3 6 1 4 2"), ("escape", "8 7 5 3 6 1 4 2"))
  tab.press(last_key)
  expect bar(tab, 0) == tune
  if last_key == "escape" {
    tab.click("Play my tune")
    wait(40s)
    expect outcome(tab).starts_with("The sea answers") and heard().ends_with("clash")
  }
}

// A mouse that's only pressed hasn't yet moved far enough to lift the piece. A click lifts it, and
// a second click puts it down.
type Grip = key | mouse_pressed | mouse_dragged | click | finger

// This has the lucky tune 2 1 3, which takes about three seconds.
const short_song = "/#bac.ab"

// Takes hold of piece 2, in the bottom lane.
fn take_hold(tab: BrowserTab, grip: Grip) {
  match grip {
    :key => tab.press_in("Move piece 2", "space")
    :mouse_pressed | :mouse_dragged => {
      tab.hover("Move piece 2")
      tab.pointer_down()
      if grip == :mouse_dragged { tab.point_at(css("#bar-0"), 10.0, 30.0) }
    }
    :click => tab.click("Move piece 2")
    :finger => tab.finger_down("Move piece 2", 30.0, 10.0)
  }
}

fn put_on_top(tab: BrowserTab, grip: Grip) {
  match grip {
    :key => for key in ["up", "up", "space"] { tab.press(key) }
    :mouse_pressed | :mouse_dragged => {
      tab.point_at(css("#bar-0"), 10.0, 2.0)
      tab.pointer_up()
    }
    :click => {
      tab.point_at(css("#bar-0"), 10.0, 2.0)
      tab.pointer_down()
      tab.pointer_up()
    }
    :finger => {
      tab.finger_move(css("#bar-0"), 10.0, 2.0)
      tab.finger_up()
    }
  }
}

test "however and whenever a piece is taken up, the song just ends, and the move can be made" {
  set_time_limit(120s)
  tab = open_tab(short_song)
  (grip, is_held_first) = (each(Grip.all), each(false, true))
  if is_held_first { take_hold(tab, grip) }
  tab.press("p")
  wait(2s)
  if not is_held_first { take_hold(tab, grip) }
  expect tab.is_visible("Stop")
  always(() => outcome(tab).starts_with("Your tune"), () => wait(2s))
  expect tab.is_visible("Play my tune")
  put_on_top(tab, grip)
  wait(1s)
  expect bar(tab, 0) == "1 3 2" and heard() == "2 1 3 1 x 2 (3) resolution 2"
}

test "however a piece has left one's hand, the sea answers as usual" {
  set_time_limit(120s)
  tab = open_tab(short_song)
  grip = each(Grip.key, :mouse_dragged, :click, :finger)
  take_hold(tab, grip)
  wait(1s)

  // A finger that comes up where it went down has tapped, which takes hold of the piece again.
  if grip == :finger { tab.finger_move(css("#bar-0"), 10.0, 30.0) }

  // Escape cancels the move, and D asks for the sea's tune in its place.
  if each(none, some("escape"), some("d")) is some(key) {
    tab.press(key)
    if grip == :mouse_dragged { tab.pointer_up() }
    if grip == :finger { tab.finger_up() }
  } else {
    put_on_top(tab, grip)
    tab.click("Undo")
  }

  if tab.is_visible("Stop") { tab.press("p") }
  tab.press("p")
  wait(4s)
  expect outcome(tab).starts_with("The sea answers")
}

test "with Repeat on, the song goes round while a piece is held" {
  tab = open_tab(short_song)
  tab.click("Repeat")
  tab.click("Play my tune")
  take_hold(tab, :key)
  wait(4s)
  expect tab.is_visible("Stop") and heard().contains("resolution 2 1 3")
}
