// What a press of a finger or a mouse does to the pegs. These run in Chromium.
import test_tabs { BrowserTab, open_blank_tab, wait }
import ./sound/speaker { Speaker }
import ./visitor { SilentSpeaker, gates, peg }

with test_tabs, Speaker = SilentSpeaker {}

fn open_tablet(address: Str) -> BrowserTab {
  tab = open_blank_tab()
  tab.add_touch_screen()
  tab.resize(1024, 768)
  tab.visit(address)
  tab
}

fn columns(tab: BrowserTab, count: Int) -> List<Text> {
  List.filled_by(count, at => gates(tab, at + 1))
}

fn rest_on(tab: BrowserTab, name: Str, finger: Int = 1) {
  tab.finger_down(peg(name), 20.0, 20.0, finger: finger)
  wait(500ms)
}

test "a drag finishes as if it were alone, though a second finger rests on another column" {
  set_time_limit(120s)
  tab = open_tablet("/")
  var expected = columns(tab, 7)
  rest_on(tab, "A4")
  tab.finger_move(peg("G4"), 20.0, 20.0)
  rest_on(tab, "D6", finger: 2)
  tab.finger_move(peg("G4"), 22.0, 20.0)
  for finger in each([1, 2], [2, 1]) { tab.finger_up(finger: finger) }
  expected[3] = "AG CE DF"
  expect columns(tab, 7) == expected and expected[5] == "BC DE"

  rest_on(tab, "F6")
  tab.finger_move(peg("H6"), 20.0, 20.0)
  tab.finger_up()
  expect gates(tab, 6) == "BC DE FH"
}
