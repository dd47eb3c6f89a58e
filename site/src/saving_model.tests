// These take random steps that change songs and move between them, and check what is saved and
// what the address leads to.
import random
import test_tabs { BrowserTab, css, open_tab }
import ./sound/speaker { Speaker }
import ./visitor { SilentSpeaker, bar, choose_layout, gates, is_stored, pick, saved_songs }

with test_tabs, Speaker = SilentSpeaker {}

// The first is also the song that's saved at the start.
const links: List<Text> = ["cab.ab", "cdab.ac.bd", "bac.bc", "dcba"]

// A step of a tab's history either changed a song, or opened another.
data Move { from: Text, to: Text, is_change: Bool }

data Visit { tab: BrowserTab, past: List<Move> = [], future: List<Move> = [] }

type Step = shuffle | add_gate | clear | resize | open(Text) | undo | redo | reload

fn column_count(tab: BrowserTab) -> Int { tab.count(css(".stage:not(.first):not(.spare)")) }

// The song on the board, as a link would have it. No column in these tests has two gates.
fn song_on(tab: BrowserTab) -> Text {
  var text = ""
  for piece in bar(tab, 0).words() {
    number = piece.to_int() else panic("a piece has a number")
    text.add("abcd"[number - 1..number])
  }

  for column in 1..=column_count(tab) { text.add(".{gates(tab, column).lower_ascii()}") }
  text
}

fn press(tab: BrowserTab, step: Step) {
  spare = column_count(tab) + 1
  match step {
    :shuffle => tab.click("Shuffle")
    :add_gate => pick(tab, ["A{spare}", "C{spare}"])
    :clear => choose_layout(tab, "Bare sand")
    :resize => tab.click(if tab.is_visible("3 pieces") { "More pieces" } else { "Fewer pieces" })
    :open(song) => if tab.address() != "/#{song}" { tab.visit("/#{song}") }
    :undo => if tab.is_enabled("Undo") { tab.click("Undo") }
    :redo => if tab.is_enabled("Redo") { tab.click("Redo") }
    :reload => tab.reload()
  }
}

// Takes the step, and returns what it did to the song on the board.
fn Visit.follow(edit self, step: Step) -> Move? {
  from = song_on(@tab)
  press(@tab, step)
  to = song_on(@tab)
  match step {
    :undo => {
      undone = try @past.pop()
      @future.push(undone)
      expect to == undone.from
      Move { from, to, is_change: undone.is_change }
    }
    :redo => {
      redone = try @future.pop()
      @past.push(redone)
      expect to == redone.to
      redone
    }
    :reload => {
      self = Visit { tab: @tab }
      none
    }
    else => {
      if to == from { return none }
      move = Move { from, to, is_change: step is not :open(_) }
      @past.push(move)
      @future.clear()
      move
    }
  }
}

fn random_step(edit dice: random.Rng) -> Step {
  match dice.below(13) {
    0 => :shuffle
    1 => :add_gate
    2 => :clear
    3 => :resize
    4..=6 => :open(links[dice.below(links.size)])
    7..=9 => :undo
    10 | 11 => :redo
    else => :reload
  }
}

// Two tabs of one browser take turns. Only a change to a saved song may replace it.
test "a song stays saved until it's changed, and a new tab opens with the one changed last" {
  set_time_limit(120s)
  var dice = random.new(each(0..6))
  first = open_tab("/")
  first.store(:local, "song", "\"{links[0]}\"")
  first.reload()
  var visits = [Visit { tab: first }, Visit { tab: open_tab("/") }]

  // These are in the order that they were last changed.
  var saved: List<Text> = [links[0]]
  for _ in 0..40 {
    edit visit = visits[dice.below(2)]
    if visit.follow(random_step(edit dice)) is some(move) and move.is_change {
      saved = saved.filter(song => song != move.from and song != move.to) + [move.to]
    }

    for song in saved { expect is_stored(visit.tab, song) }
    expect visit.tab.stored(:local, "song") == "\"{saved[saved.size - 1]}\""
  }

  // The menu offers the rest, newest first, and no others.
  tab = open_tab("/")
  expect song_on(tab) == saved.pop() and saved_songs(tab).size == saved.size
  tab.click("Layouts")
  if saved.last() is some(newest) {
    tab.click(css(".saved:nth-child(1 of .saved)"))
    expect song_on(tab) == newest
  }
}

// A second tab at the same address stands in for a reload, which would empty the history.
test "the address always leads to the song on the board" {
  set_time_limit(120s)
  var dice = random.new(each(0..4))
  tab = open_tab("/")
  tab.store(:local, "song", "\"{links[0]}\"")
  tab.reload()
  var behind = 0, ahead = 0
  for _ in 0..25 {
    match dice.below(5) {
      0 | 1 if behind > 0 => {
        tab.back()
        (behind, ahead) = (behind - 1, ahead + 1)
      }
      2 if ahead > 0 => {
        tab.forward()
        (behind, ahead) = (behind + 1, ahead - 1)
      }
      else => {
        step = random_step(edit dice)
        if step is :open(song) and tab.address() != "/#{song}" { (behind, ahead) = (behind + 1, 0) }
        press(tab, step)
      }
    }

    twin = open_tab(tab.address())
    expect song_on(twin) == song_on(tab)
    twin.close()
  }
}
