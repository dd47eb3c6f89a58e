// The song that's on the board.
import random
import router
import storage
import extra/undo
import ./rules/advice
import ./rules/layout { LaneCount, Layout, max_columns }
import ./rules/showing { Showing }
import ./rules/song { Song }
import ./rules/song_text
import ./rules/verdict { judge }

// This layout sorts its own tune, but is one gate short of sorting them all.
const first_song: Text = "hgecfadb.acbdegfh.aebfcgdh.abcdefgh.cedf.bedg.bcde"

live saved = storage.slot("song", first_song)

var showing = Showing(
  song_text.read(@saved.value) else song_text.read(first_song) else panic("the first song is valid")
)

var history = undo.History<Song>.new(max_steps: 200)

pub live song = @showing.song

// The number of a two-color tune that defeats the layout, while it's on the board in place of the
// beachcomber's own.
pub live challenge = @showing.challenge

pub live layout = @song.layout
pub live lanes = @song.layout.lanes
pub live verdict = judge(@layout)

pub live idle_gates = advice.idle_gates(@layout)

pub live bars = @showing.bars()

// The columns that can take a gate. Until the board is full, that includes a spare one at the end.
pub live open_columns = min(@layout.columns.size + 1, max_columns)

pub live can_undo = @history.can_undo()
pub live can_redo = @history.can_redo()

pub fn set_layout(layout: Layout) { change_to(@song.with_layout(layout)) }

pub fn set_tune(tune: [Int]) { change_to(@song.with_tune(tune)) }

pub fn set_lanes(count: Int) {
  if LaneCount.of(count) is some(lanes) { change_to(@song.with_lanes(lanes)) }
}

// The new tune is never the old one, so that a shuffle always shows.
pub fn shuffle() {
  var dice = random.new(Random.below(1_000_000_000))
  var tune = copy @song.tune
  while tune == @song.tune { dice.shuffle(edit tune) }
  set_tune(tune)
}

fn change_to(next: Song) {
  if next == @song { return }
  @history.record(@song)
  keep(next)
}

// A song from a link isn't saved until it's changed, so looking at a friend's doesn't lose one's
// own.
pub fn open_shared(shared: Song) {
  if shared == @song { return }
  @history.record(@song)
  @showing.set_song(shared)
}

pub fn go_back() {
  var earlier = copy @song
  if @history.undo(edit earlier) { keep(earlier) }
}

pub fn go_forward() {
  var later = copy @song
  if @history.redo(edit later) { keep(later) }
}

// The address loses its link, or a reload would go back to the song that was shared.
fn keep(next: Song) {
  @showing.set_song(next)
  @saved.set(song_text.write(next))
  if not router.fragment().is_empty() { router.replace("#") }
}

pub fn set_challenge(number: Int?) { @showing.set_challenge(number) }

// Makes the challenge into the beachcomber's own tune.
pub fn adopt_challenge() {
  adopted = @showing.adopted() else return
  set_challenge(none)
  change_to(adopted)
}
