// The song that's on the board.
import random
import router
import extra/undo
import ./records
import ./rules/advice
import ./rules/collection { Entry }
import ./rules/layout { LaneCount, Layout, max_columns }
import ./rules/packing
import ./rules/showing { Showing }
import ./rules/song { Song }
import ./rules/song_text
import ./rules/verdict { judge }
import ./saving { Work }

var showing = Showing(saving.opening_work.song)
var entry: Entry? = saving.opening_work.entry

// Whether the song on the board was opened, as from a link, and not made by changing the one
// before.
var was_opened = false

data Version { work: Work, was_opened: Bool }

live version = Version { work: @work, was_opened: @was_opened }

var history = undo.History<Version>.new(max_steps: 200)

// This goes up whenever the song changes or another is opened, even by Undo.
pub var revision = 0

pub live song = @showing.song
pub live work = Work { song: @song, entry: @entry }

// The number of a two-color tune that defeats the layout, while it's on the board in place of the
// beachcomber's own.
pub live challenge = @showing.challenge

pub live layout = @song.layout
pub live lanes = @song.layout.lanes
pub live verdict = judge(@layout)

pub live idle_gates = advice.idle_gates(@layout)

pub live bars = @showing.bars()

// The columns that can take a gate. Until the board is full, that includes a spare one at the end.
pub live open_columns = min(@layout.columns.size + 1, max_columns)

live packed = packing.pack(@layout)
pub live can_pack = @packed != @layout

pub live can_undo = @history.can_undo()
pub live can_redo = @history.can_redo()

pub fn set_layout(layout: Layout) { change_to(@song.with_layout(layout)) }

// A change that the beachcomber makes to the gates or columns. Nothing else can set a record.
pub fn edit_layout(layout: Layout) {
  if layout == @layout { return }
  set_layout(layout)
  if @verdict.sorts_everything() { records.enter(@song) }
}

pub fn pack() { edit_layout(@packed) }

pub fn set_tune(tune: [Int]) { change_to(@song.with_tune(tune)) }

pub fn set_lanes(count: Int) {
  if LaneCount.of(count) is some(lanes) { change_to(@song.with_lanes(lanes)) }
}

// The new tune is never the old one, so that a shuffle always shows.
pub fn shuffle() {
  var dice = random.new(Random.below(1_000_000_000))
  var tune = copy @song.tune
  while tune == @song.tune { dice.shuffle(edit tune) }
  set_tune(tune)
}

fn change_to(next: Song) {
  if next == @song { return }
  @history.record(@version)
  show(Version { work: Work { ..@work, song: next }, was_opened: false }, is_change: true)
}

// Opening a song saves nothing, and nor does undoing or redoing that.
pub fn open(other: Work) {
  if other == @work { return }
  @history.record(@version)
  show(Version { work: other, was_opened: true }, is_change: false)
}

// This begins a new song, even if a saved one is identical.
pub fn open_new(song: Song) {
  if not song.matches(@song) { open(Work { song }) }
}

pub fn open_layout(layout: Layout) { open_new(@song.with_layout(layout)) }

pub fn go_back() {
  var earlier = copy @version
  if @history.undo(edit earlier) { show(earlier, is_change: not @was_opened) }
}

pub fn go_forward() {
  var later = copy @version
  if @history.redo(edit later) { show(later, is_change: not later.was_opened) }
}

// A change is always to the song that's on the board, whatever entry the history remembers.
fn show(next: Version, is_change: Bool) {
  shown = if is_change { saving.save_change(@work, next.work.song) } else { next.work }
  @showing.set_song(shown.song)
  @entry = shown.entry
  @was_opened = next.was_opened
  @revision += 1

  // The address has a link only where a reload would need one to bring back this song.
  link = song_text.write(shown.song)
  needed = if saving.needs_link(shown) { link } else { "" }
  if router.fragment() != link and router.fragment() != needed { router.replace("#{needed}") }
}

pub fn set_challenge(number: Int?) { @showing.set_challenge(number) }

// Makes the challenge into the beachcomber's own tune.
pub fn adopt_challenge() {
  adopted = @showing.adopted() else return
  set_challenge(none)
  change_to(adopted)
}
