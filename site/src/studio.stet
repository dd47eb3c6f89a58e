// The song that's on the board.
import ./rules/song { Song }
import ./rules/song_text

// This layout sorts its own tune, but is one gate short of sorting them all.
const first_song = "hgecfadb.acbdegfh.aebfcgdh.abcdefgh.cedf.bedg.bcde"

pub var song: Song = song_text.read(first_song) else panic("the first song is valid")

pub live lanes = @song.layout.lanes
pub live bars = @song.layout.bars(@song.tune)
