// The song that's on the board.
import extra/undo
import ./rules/layout { Layout, max_columns }
import ./rules/song { Song }
import ./rules/song_text

// This layout sorts its own tune, but is one gate short of sorting them all.
const first_song = "hgecfadb.acbdegfh.aebfcgdh.abcdefgh.cedf.bedg.bcde"

pub var song: Song = song_text.read(first_song) else panic("the first song is valid")
var history = undo.History<Song>.new(max_steps: 200)

pub live lanes = @song.layout.lanes
pub live bars = @song.layout.bars(@song.tune)

// The columns that can take a gate. Until the board is full, that includes a spare one at the end.
pub live open_columns = min(@song.layout.columns.size + 1, max_columns)

pub live can_undo = @history.can_undo()
pub live can_redo = @history.can_redo()

pub fn set_layout(layout: Layout) { change_to(@song.with_layout(layout)) }

fn change_to(next: Song) {
  if next == @song { return }
  @history.record(@song)
  @song = next
}

pub fn go_back() { @history.undo(edit @song) }

pub fn go_forward() { @history.redo(edit @song) }
