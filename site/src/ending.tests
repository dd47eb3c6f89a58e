// What follows the last chord, when the song is changed around then.
import test_tabs { BrowserTab, becomes_true, open_tab, wait }
import ./sound/speaker { Speaker }
import ./visitor { SilentSpeaker, bar, heard, outcome, pick }

with test_tabs, Speaker = SilentSpeaker {}

fn play_until_clash() -> BrowserTab {
  tab = open_tab("/#bac.")
  tab.click("Play my tune")
  expect becomes_true(3s, () => heard().ends_with("clash"))
  tab
}

test "the sea doesn't answer a tune that's mended while its clash rings, until it's played again" {
  tab = play_until_clash()
  pick(tab, ["A1", "B1"])
  wait(10s)
  expect heard() == "2 1 3 (2) (1) (3) clash"
  expect tab.is_visible("Play my tune") and bar(tab, 0) == "2 1 3"
  tab.click("Play my tune")
  wait(10s)
  expect heard().contains("clash 2 1 3 1 x 2 (3) resolution 1 3 1")
  expect outcome(tab).starts_with("The sea answers")
}

test "the sea doesn't answer a song that's opened while another's clash rings" {
  tab = play_until_clash()
  tab.visit("/#acb.bc")
  wait(10s)
  expect heard() == "2 1 3 (2) (1) (3) clash"
  expect tab.is_visible("Play my tune") and bar(tab, 0) == "1 3 2"
}
