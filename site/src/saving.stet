// The songs that are saved in the browser. A change replaces only the song that it was made to, so
// changing a friend's song, or one in another tab, leaves the others as they were.
import json { Json }
import storage
import widgets/toasts
import ./rules/song { Song }
import ./rules/song_text

// This layout sorts its own tune, but is one gate short of sorting them all.
const first_song: Text = "hgecfadb.acbdegfh.aebfcgdh.abcdefgh.cedf.bedg.bcde"

// The newest song comes first. Each is kept as text, so one that can't be read spoils no other.
data Shelf { songs: List<Text> = [] }
Shelf is Json

live shelf = storage.slot("shelf", Shelf {})
live last_changed = storage.slot("song", first_song)

// An older version of the page saves its one song without putting it on the shelf.
fn Shelf.with_song(self, song: Text?) -> List<Text> {
  if song is some(text) and not @songs.has(text) { [text] + @songs } else { @songs }
}

pub live songs = @shelf.value.with_song(@last_changed.found).filter_map(song_text.read)

// The song that the page opens with, when its address has no link.
pub live opening_song = song_text.read(@last_changed.value)
  else song_text.read(first_song)
  else panic("the first song is valid")

// Returns false if the browser wouldn't save it.
pub fn save_change(from: Song, to: Song) -> Bool {
  (before, after) = (song_text.write(from), song_text.write(to))
  @last_changed.read_again()
  last = copy @last_changed.found
  @shelf.change(it => {
    it.songs = [after] + it.with_song(last).filter(text => text != before and text != after)
  })

  if @shelf.has_failed { return false }
  @last_changed.set(after)
  if last is some(text) and text != before and text != after {
    toasts.show("Your other song is still saved. It’s under Layouts.")
  }

  not @last_changed.has_failed
}
