// The sea doesn't take the board from someone who's holding a piece.
import test_tabs { css, open_tab, wait }
import ./sound/speaker { Speaker }
import ./visitor { SilentSpeaker, bar, heard, outcome }

with test_tabs, Speaker = SilentSpeaker {}

test "a piece that's held as the song ends can still be put down, or put back" {
  tab = open_tab("/")
  tab.click("Play my tune")
  tab.focus("Move piece 8")
  for key in ["space", "up", "up"] { tab.press(key) }
  wait(30s)
  (last_key, tune) = each(("space", "7 5 8 3 6 1 4 2"), ("escape", "8 7 5 3 6 1 4 2"))
  tab.press(last_key)
  expect bar(tab, 0) == tune
  expect tab.is_visible("Play my tune") and heard().ends_with("resolution")
  if last_key == "escape" {
    tab.click("Play my tune")
    wait(30s)
    expect outcome(tab).starts_with("The sea answers") and heard().ends_with("clash")
  }
}
