import test_tabs { css, open_tab, role }
import ./sound/speaker { Speaker }
import ./visitor { SilentSpeaker, bar, heard, outcome, peg }

with test_tabs, Speaker = SilentSpeaker {}

test "the shortcuts do what the guide says" {
  tab = open_tab("/")
  tab.press("p")
  expect tab.is_visible("Stop")
  tab.press("p")
  expect tab.is_visible("Play my tune")
  tab.press("m")
  expect tab.attribute(role(:button, "Mute"), "aria-pressed") == "true"
  tab.press("d")
  expect outcome(tab).starts_with("The sea answers")
  tab.press("s")
  shuffled = bar(tab, 0)
  tab.press("ctrl+z")
  expect bar(tab, 0) == "8 7 5 3 6 1 4 2" and shuffled != bar(tab, 0)
  tab.press("ctrl+shift+z")
  expect bar(tab, 0) == shuffled
}

test "a key that's held down shuffles once, so one Undo brings back the tune" {
  tab = open_tab("/")
  tab.focus("Shuffle")
  key = each("s", "enter")
  tab.key_down(key)
  for _ in 0..3 { tab.key_repeat(key) }
  tab.key_up(key)
  tab.click("Undo")
  expect bar(tab, 0) == "8 7 5 3 6 1 4 2"
}

// The history has steps on both sides, so that every shortcut has something to do twice.
test "only the shortcuts that step through a list go on while they're held" {
  command = commands[each(0..commands.size)]
  tab = open_tab("/#cdab.abcd")
  for key in ["s", "s", "s", "s", "ctrl+z", "ctrl+z"] { tab.press(key) }
  keys = command.keys.replace("mod", "ctrl").split('+').list()
  for key in keys { tab.key_down(key) }
  pressed = tab.screen()
  tab.key_repeat(keys[keys.size - 1])
  expect (tab.screen() != pressed) == (command.id is :undo | :redo | :defeat)
}

test "the keyboard can ring one piece, and changes nothing by it" {
  tab = open_tab("/")
  tab.press_in(peg("A2"), "r")
  expect heard() == "5" and tab.is_disabled("Undo")
}

test "each piece that a click can ring, the keyboard rings alike" {
  tab = open_tab("/#cab.ac.ab")
  is_seas_tune = each(false, true)
  if is_seas_tune {
    for key in ["d", "p"] { tab.press(key) }
  }

  for at in (if is_seas_tune { 0 } else { 1 })..=2 {
    for lane, name in ["A", "B", "C"] {
      before = Speaker.play.calls.size
      tab.click(css("#bar-{at} li:nth-child({lane + 1}) .glass"))
      tab.press_in(peg("{name}{at + 1}"), "r")
      sounds = Speaker.play.calls[before..].map(call => call.args.sounds)
      expect sounds.size == 2 and sounds[0] == sounds[1]
    }
  }
}
