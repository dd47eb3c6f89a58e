// The songs that are saved in the browser. A change replaces only the song that it was made to, so
// changing a friend's song, or one in another tab, leaves the others as they were.
import json { Json }
import page
import storage
import widgets/toasts
import ./rules/collection { Collection, Entry }
import ./rules/song { Song }
import ./rules/song_text

// This layout sorts its own tune, but is one gate short of sorting them all.
const first_song: Text = "hgecfadb.acbdegfh.aebfcgdh.abcdefgh.cedf.bedg.bcde"

// One particular song, as opposed to any that has its tune and gates. It has no entry until it's
// been saved.
pub data Work { song: Song, entry: Entry? = none }

// The newest song comes first. Each is kept as text, so one that can't be read spoils no other. The
// ids have a list of their own, so that an older version of the page can still read the songs.
data Shelf { songs: List<Text> = [], ids: List<Text> = [] }
Shelf is Json

live shelf = storage.slot("shelf", Shelf {})

// Older versions keep the song that was changed last here, and perhaps not on the shelf.
const loose_key = "song"
live loose_song = storage.slot(loose_key, first_song)

// A song that was saved without an id gets one that every tab agrees on.
fn Shelf.collection(self, loose: Text?) -> Collection {
  var entries =
    List.filled_by(@songs.size, at => Entry { id: @ids.get(at) else "{at}", text: @songs[at] })
  if loose is some(text) and not @songs.has(text) { entries.insert(0, Entry { id: text, text }) }
  Collection { entries }
}

pub live works = @shelf.value.collection(@loose_song.found).entries.filter_map(read_work)

fn read_work(entry: Entry) -> Work? { Work { song: try song_text.read(entry.text), entry } }

// The song that the page opens with, when its address has no link.
pub live opening_work: Work = @works.first_where(work => work.entry?.text == @loose_song.found)
  else @works.first()
  else Work { song: song_text.read(first_song) else panic("the first song is valid") }

// A link can't say whose song it is, so it opens the newest saved one that it matches.
pub fn linked_work(song: Song) -> Work {
  @works.first_where(work => work.song.matches(song)) else Work { song }
}

// Whether a reload would need a link to bring back this song.
pub fn needs_link(work: Work) -> Bool { @shelf.has_failed or work != @opening_work }

pub fn save_change(from: Work, to: Song) -> Work {
  (text, new_id) = (song_text.write(to), page.uuid())
  (newest, entry) =
    change_collection(it => (copy it.entries.first(), it.save(from.entry, text, new_id)))
  if newest is not none and newest != from.entry and not @shelf.has_failed {
    toasts.show("Your other song is still saved. It’s under Layouts.")
  }

  Work { song: to, entry }
}

// Returns false, and deletes nothing, if the song is no longer saved as `work` has it.
pub fn delete(work: Work) -> Bool {
  work.entry is some(entry) and change_collection(it => it.remove(entry))
}

fn change_collection<R: Owned>(make_change: pure fn(edit Collection) -> R) -> R {
  @loose_song.read_again()
  loose = copy @loose_song.found
  answer = @shelf.change(it => {
    var collection = it.collection(loose)
    changed = make_change(edit collection)
    it.songs = collection.entries.map(entry => entry.text)
    it.ids = collection.entries.map(entry => entry.id)
    changed
  })

  // If it stayed, the loose song would come back once its place on the shelf had changed.
  if loose is not none and not @shelf.has_failed {
    _ = Storage.set(:local, loose_key, none)
    @loose_song.read_again()
  }

  answer
}
