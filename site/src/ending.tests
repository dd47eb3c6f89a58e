// What follows the last chord, when the song is changed around then.
import test_tabs { BrowserTab, becomes_true, open_tab, wait }
import ./sound/speaker { Speaker }
import ./visitor { SilentSpeaker, bar, finding, heard, outcome, pick, use_column_menu }

with test_tabs, Speaker = SilentSpeaker {}

fn play_until_clash() -> BrowserTab {
  tab = open_tab("/#bac.")
  tab.click("Play my tune")
  expect becomes_true(3s, () => heard().ends_with("clash"))
  tab
}

test "the sea doesn't answer a tune that's mended while its clash rings, until it's played again" {
  tab = play_until_clash()
  pick(tab, ["A1", "B1"])
  wait(10s)
  expect heard() == "2 1 3 (2) (1) (3) clash"
  expect tab.is_visible("Play my tune") and bar(tab, 0) == "2 1 3"
  tab.click("Play my tune")
  wait(10s)
  expect heard().contains("clash 2 1 3 1 x 2 (3) resolution 1 3 1")
  expect outcome(tab).starts_with("The sea answers")
}

test "the sea doesn't answer a song that's opened while another's clash rings" {
  tab = play_until_clash()
  tab.visit("/#acb.bc")
  wait(10s)
  expect heard() == "2 1 3 (2) (1) (3) clash"
  expect tab.is_visible("Play my tune") and bar(tab, 0) == "1 3 2"
}

type Change =
  | switch_gate
  | add_column
  | remove_column
  | change_and_undo
  | more_pieces
  | fewer_pieces
  | open_another

fn make(tab: BrowserTab, change: Change) {
  match change {
    :switch_gate => pick(tab, ["A1", "B1"])
    :add_column => pick(tab, ["A2", "B2"])
    :remove_column => use_column_menu(tab, 1, "Remove this column")
    :change_and_undo => for button in ["Shuffle", "Undo"] { tab.click(button) }
    :more_pieces => tab.click("More pieces")
    :fewer_pieces => tab.click("Fewer pieces")
    :open_another => tab.visit("/#acbd.bc")
  }
}

// Plays up to the middle of a beat. The last note is on beat 9, and the chord rings from 10 to 17.
fn play_to(tab: BrowserTab, beat: Int) {
  tab.type("Tempo", "60")
  tab.click("Play my tune")
  wait(500ms * beat + 250ms)
}

fn chords() -> List<Text> {
  heard().split(' ').list().filter(word => word is "resolution" | "clash").map(word => Text(word))
}

// None of these changes makes a layout that sorts every tune.
test "whenever the song changes, the sea answers just a song that was heard to come out sorted" {
  tab = open_tab(each("/#bacd.", "/#bacd.ab"))
  play_to(tab, each(3, 9, 10, 17))
  (had_ended, heard_before) = (not chords().is_empty(), heard())
  make(tab, each(Change.all))
  wait(30s)
  expect tab.is_visible("Play my tune") and finding(tab).starts_with("The sea can defeat it")
  has_answered = outcome(tab).starts_with("The sea answers")
  if had_ended {
    expect heard() == heard_before and not has_answered
  } else {
    expect has_answered == (chords().first() == "resolution")
  }
}

test "with Repeat on, a song that's changed during its last chord goes round" {
  tab = open_tab("/#bacd.")
  tab.click("Repeat")
  play_to(tab, 10)
  make(tab, each(Change.switch_gate, :add_column, :open_another))
  expect becomes_true(20s, () => chords() == ["clash", "resolution"])
  expect outcome(tab).starts_with("Your tune")
  tab.click("Repeat")
  wait(30s)
  expect chords() == ["clash", "resolution", "clash"]
    and outcome(tab).starts_with("The sea answers")
}

// The sea's tune is 1 3 1. A second AB leaves it unsorted, and BC mends it.
test "a change during the sea's clash ends the playing, and its tune stays only if it still wins" {
  tab = open_tab("/#bac.ab")
  tab.press("d")
  expect becomes_true(3s, () => heard().ends_with("clash"))
  (pegs, tune) = each((["A2", "B2"], "1 3 1"), (["B2", "C2"], "2 1 3"))
  pick(tab, pegs)
  wait(10s)
  expect heard() == "1 3 1 (1) (3) (1) clash"
  expect tab.is_visible("Play my tune") and bar(tab, 0) == tune
}

test "a song that Repeat has carried past a change plays on, but is answered only after a new chord" {
  tab = open_tab("/#bacd.ab")
  tab.click("Repeat")
  play_to(tab, 10)
  change = each(Change.change_and_undo, :add_column)
  make(tab, change)
  wait(500ms)
  tab.click("Repeat")
  wait(1s)
  expect tab.is_visible("Stop")
  wait(30s)
  expect chords().join(" ")
    == if change == :add_column { "resolution resolution clash" } else { "resolution" }
}
