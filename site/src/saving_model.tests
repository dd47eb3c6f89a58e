// These take random steps that change songs and move between them, and check what is saved and
// what the address leads to.
import random
import test_tabs { BrowserTab, css, open_tab }
import ./sound/speaker { Speaker }
import ./visitor {
  SilentSpeaker, bar, choose_layout, column_count, delete, dismiss_warning, gates, is_warned, pick,
  saved_songs, stored_songs,
}

with test_tabs, Speaker = SilentSpeaker {}

// The first is also the song that's saved at the start.
const links: List<Text> = ["cab.ab", "cdab.ac.bd", "bac.bc", "dcba"]

// Adding gates to the first of these makes the others, so their songs are often identical.
const close_links: List<Text> = ["cab", "cab.ac", "cab.ac.ac"]

type Step =
  | shuffle
  | add_gate
  | clear
  | resize
  | open(Text)
  | open_saved(Int)
  | delete(Int)
  | copy_link
  | undo
  | redo
  | reload
  | set_full(Bool)

// The song on the board, as a link would have it. No column in these tests has two gates.
fn song_on(tab: BrowserTab) -> Text {
  var text = ""
  for piece in bar(tab, 0).words() {
    number = piece.to_int() else panic("a piece has a number")
    text.add("abcd"[number - 1..number])
  }

  for column in 1..=column_count(tab) { text.add(".{gates(tab, column).lower_ascii()}") }
  text
}

fn press(tab: BrowserTab, step: Step) {
  spare = column_count(tab) + 1
  match step {
    :shuffle => tab.click("Shuffle")
    :add_gate => pick(tab, ["A{spare}", "C{spare}"])
    :clear => choose_layout(tab, "Bare sand")
    :resize => tab.click(if tab.is_visible("3 pieces") { "More pieces" } else { "Fewer pieces" })
    :open(song) => if tab.address() != "/#{song}" { tab.visit("/#{song}") }
    :open_saved(at) => {
      tab.click("Layouts")
      tab.click(css(".saved:nth-child({at + 1} of .saved) .choice"))
    }
    :delete(at) => delete(tab, at)
    :copy_link => tab.click("Copy link")
    :undo => if tab.is_enabled("Undo") { tab.click("Undo") }
    :redo => if tab.is_enabled("Redo") { tab.click("Redo") }
    :reload => tab.reload()
    :set_full(is_full) => tab.set_storage_full(is_full)
  }
}

// The number says which song this is, and the text is how it stands.
data Work { number: Int, text: Text }

// A step of a tab's history either changed a song, or opened another.
data Move { back_to: Work, is_change: Bool }

// A song that was once saved as `was` has been changed to `now`, or deleted.
data Edit { was: Work, now: Work? }

fn Edit.made_to(self, songs: [Work]) -> List<Work> {
  others = songs.filter(work => work != @was)
  if @now is some(work) { [work] + others } else { others }
}

// `waiting` has the edits that found no room, oldest first.
data Visit {
  tab: BrowserTab,
  work: Work,
  past: List<Move> = [],
  future: List<Move> = [],
  waiting: List<Edit> = [],
}

// The saved song that was changed last comes first. `is_warning` says whether the latest step
// should have warned of a failed save.
data Model {
  saved: List<Work> = [],
  songs_begun: Int = 0,
  is_full: Bool = false,
  is_warning: Bool = false,
}

fn Model.begin(edit self, text: Str) -> Work {
  @songs_begun += 1
  Work { number: @songs_begun, text }
}

// A tab has the saved songs, as its own waiting edits would leave them.
fn Model.songs(self, waiting: [Edit]) -> List<Work> {
  var songs = copy @saved
  for made in waiting { songs = made.made_to(songs) }
  songs
}

fn Model.open(edit self, link: Str, waiting: [Edit] = []) -> Work {
  songs = @songs(waiting)
  if link.is_empty() { return songs[0] }
  songs.first_where(work => work.text == link) else @begin(link)
}

// Full storage takes only what it already has.
fn Model.has_room(self, made: Edit) -> Bool { not @is_full or made.made_to(@saved) == @saved }

fn Model.save(edit self, edit waiting: List<Edit>, made: Edit) {
  if @has_room(made) {
    @saved = made.made_to(@songs(waiting.filter(earlier => @has_room(earlier))))
    waiting.retain(earlier => @is_full and not @has_room(earlier))
  } else {
    waiting.push(made)
  }

  @is_warning = not waiting.is_empty()
}

// A new edit to a waiting song takes the place of its last one.
fn take_edit(edit waiting: List<Edit>, work: Work) -> Edit? {
  waiting.remove(try waiting.find_where(earlier => earlier.now == work))
}

// A song that isn't saved the way that this tab has it goes on as a new one. So does one that has
// to wait, since another tab may go on with what's saved.
fn Model.change(edit self, edit waiting: List<Edit>, work: Work, text: Str) -> Work {
  earlier = take_edit(edit waiting, work)
  was = earlier?.was else work
  var now = Work { ..was, text }
  if not @saved.has(was) or not @has_room(Edit { was, now }) {
    now = if earlier is none { @begin(text) } else { Work { ..work, text } }
  }

  @save(edit waiting, Edit { was, now })
  now
}

fn Model.delete(edit self, edit waiting: List<Edit>, work: Work) {
  was = take_edit(edit waiting, work)?.was else work
  @save(edit waiting, Edit { was, now: none })
}

fn Model.offered(self, visit: Visit) -> List<Work> {
  @songs(visit.waiting).filter(work => work != visit.work)
}

fn Visit.move_to(edit self, work: Work, is_change: Bool) {
  if work == @work { return }
  @past.push(Move { back_to: replace(edit @work, work), is_change })
  @future.clear()
}

fn Model.retrace(
  edit self,
  edit waiting: List<Edit>,
  edit work: Work,
  edit from: List<Move>,
  edit to: List<Move>,
) {
  move = from.pop() else return
  to.push(Move { ..move, back_to: work })
  work = if move.is_change { @change(edit waiting, work, move.back_to.text) } else { move.back_to }
}

// Takes the step on the page and in the model.
fn Model.follow(edit self, edit visit: Visit, step: Step) {
  offered = @offered(visit)
  if step is :open_saved(at) | :delete(at) and at >= offered.size { return }

  // Without any saved song, a tab would open with one that's too large for these steps.
  // deleting.tests covers that.
  if step is :delete(_) and @saved.size == 1 { return }
  link = Text(visit.tab.address().cut('#').1 else "")
  press(visit.tab, step)
  shown = song_on(visit.tab)
  match step {
    :open(other) => if other != link {
      visit.move_to(@open(other, waiting: visit.waiting), is_change: false)
    }
    :open_saved(at) => visit.move_to(offered[at], is_change: false)
    :clear => {
      tune = Text(visit.work.text.cut('.').0)
      if tune != visit.work.text { visit.move_to(@begin(tune), is_change: false) }
    }
    :delete(at) => @delete(edit visit.waiting, offered[at])
    :copy_link => {}
    :set_full(is_full) => @is_full = is_full
    :undo => @retrace(edit visit.waiting, edit visit.work, edit visit.past, edit visit.future)
    :redo => @retrace(edit visit.waiting, edit visit.work, edit visit.future, edit visit.past)
    :reload => visit = @arrive(visit.tab, link)
    :shuffle | :add_gate | :resize => if shown != visit.work.text {
      changed = @change(edit visit.waiting, visit.work, shown)
      visit.move_to(changed, is_change: true)
    }
  }

  expect shown == visit.work.text
  expect is_warned(visit.tab) == @is_warning
  if replace(edit @is_warning, false) { dismiss_warning(visit.tab) }
}

// From a link that the page opened with, Undo leads to the song that was changed last.
fn Model.arrive(edit self, tab: BrowserTab, link: Str) -> Visit {
  var visit = Visit { tab, work: @open("") }
  visit.move_to(@open(link), is_change: false)
  visit
}

// Only a song that's stored just as it stands is called saved.
fn Model.menu_line(self, work: Work) -> Text {
  parts = work.text.split('.').list()
  tune = parts[0].bytes.map(letter => "{letter - 'a' + 1}").join(" ")
  gate_count = (parts[1..].sum(column => column.size) / 2).with_noun("gate", "gates")
  state = if @saved.has(work) { "Saved" } else { "Not saved," }
  "Your song {tune} {state} with {gate_count} in {(parts.size - 1).with_noun("column", "columns")}"
}

// Two tabs of one browser take turns at the steps.
fn take_turns(edit dice: random.Rng, steps: [Step]) {
  first = open_tab("/")
  first.store(:local, "shelf", "\{\"songs\":[\"{links[0]}\"]\}")
  first.store(:local, "song", "\"{links[0]}\"")
  first.reload()
  var model = Model { saved: [Work { number: 0, text: links[0] }] }
  var visits = [model.arrive(first, ""), model.arrive(open_tab("/"), "")]
  for step in steps {
    edit visit = visits[dice.below(2)]
    model.follow(edit visit, step)
    expect stored_songs(visit.tab) == model.saved.map(work => work.text)
    expect saved_songs(visit.tab) == model.offered(visit).map(work => model.menu_line(work))
  }

  var newcomer = model.arrive(open_tab("/"), "")
  expect song_on(newcomer.tab) == newcomer.work.text
  expect saved_songs(newcomer.tab) == model.offered(newcomer).map(work => model.menu_line(work))
  model.follow(edit newcomer, :open_saved(0))
}

fn random_step(edit dice: random.Rng) -> Step {
  match dice.below(13) {
    0 => :shuffle
    1 => :add_gate
    2 => :clear
    3 => :resize
    4..=6 => :open(links[dice.below(links.size)])
    7..=9 => :undo
    10 | 11 => :redo
    else => :reload
  }
}

fn step_among_identical_songs(edit dice: random.Rng) -> Step {
  match dice.below(20) {
    0..=3 => :add_gate
    4..=6 => :open(close_links[dice.below(close_links.size)])
    7 | 8 => :open_saved(dice.below(3))
    9 => :copy_link
    10..=13 => :undo
    14 => :redo
    15 | 16 => :clear
    17 | 18 => :delete(dice.below(2))
    else => :reload
  }
}

test "a song stays saved until it's changed, and a new tab opens with the one changed last" {
  set_time_limit(120s)
  var dice = random.new(each(0..6)), steps = List<Step>()
  for _ in 0..40 { steps.push(random_step(edit dice)) }
  take_turns(edit dice, steps)
}

test "a change, Undo or Redo affects only its own song, however many are identical" {
  set_time_limit(120s)
  var dice = random.new(each(0..6)), steps = List<Step>()
  for _ in 0..50 { steps.push(step_among_identical_songs(edit dice)) }
  take_turns(edit dice, steps)
}

fn step_short_of_room(edit dice: random.Rng) -> Step {
  match dice.below(10) {
    0 | 1 => :set_full(dice.below(2) == 0)
    2 | 3 => :add_gate
    4 => :open(links[dice.below(links.size)])
    else => step_among_identical_songs(edit dice)
  }
}

test "what's called saved is stored, each failed save warns, and one with room stores all that wait" {
  set_time_limit(120s)
  var dice = random.new(each(0..6)), steps: List<Step> = [:add_gate, :set_full(true)]
  for _ in 0..50 { steps.push(step_short_of_room(edit dice)) }
  take_turns(edit dice, steps)
}

// A second tab at the same address stands in for a reload, which would empty the history.
test "the address always leads to the song on the board" {
  set_time_limit(120s)
  var dice = random.new(each(0..4))
  tab = open_tab("/")
  tab.store(:local, "song", "\"{links[0]}\"")
  tab.reload()
  var behind = 0, ahead = 0
  for _ in 0..25 {
    match dice.below(5) {
      0 | 1 if behind > 0 => {
        tab.back()
        (behind, ahead) = (behind - 1, ahead + 1)
      }
      2 if ahead > 0 => {
        tab.forward()
        (behind, ahead) = (behind + 1, ahead - 1)
      }
      else => {
        step = random_step(edit dice)
        if step is :open(song) and tab.address() != "/#{song}" { (behind, ahead) = (behind + 1, 0) }
        press(tab, step)
      }
    }

    second = open_tab(tab.address())
    expect song_on(second) == song_on(tab)
    second.close()
  }
}
