// How the page keeps the saved songs in the browser's storage, and how its older versions did.
import json { Json }
import storage
import ./rules/collection { Collection, Entry }

// The newest song comes first. Each is kept as text, so one that can't be read spoils no other. The
// ids have a list of their own, so that an older version of the page can still read the songs.
data Shelf { songs: List<Text> = [], ids: List<Text> = [] }
Shelf is Json

// A slot whose save has failed goes on showing the value that it couldn't store, and stops hearing
// from other tabs. So the page reads through one slot, and writes through another.
live shelf = storage.slot("shelf", Shelf {})
live shelf_writer = storage.slot("shelf", Shelf {}, shows_notice: false)

// Older versions keep the song that was changed last here, and perhaps not on the shelf.
const loose_key = "song"
live loose_song = storage.slot(loose_key, "")

// A song that was saved without an id gets one that every tab agrees on.
fn Shelf.collection(self, loose: Text?) -> Collection {
  var entries =
    List.filled_by(@songs.size, at => Entry { id: @ids.get(at) else "{at}", text: @songs[at] })
  if loose is some(text) and not @songs.has(text) { entries.insert(0, Entry { id: text, text }) }
  Collection { entries }
}

pub live stored = @shelf.value.collection(@loose_song.found)

// Whether this song was changed last, by an older version that may not have put it first.
pub fn is_marked_newest(entry: Entry?) -> Bool {
  @loose_song.found is some(text) and entry?.text == text
}

// Returns false if the browser wouldn't take it.
pub fn store(next: Collection) -> Bool {
  if next == @stored { return true }
  @shelf_writer.set(Shelf {
    songs: next.entries.map(entry => entry.text),
    ids: next.entries.map(entry => entry.id),
  })

  if @shelf_writer.has_failed { return false }

  // If it stayed, the loose song would come back once its place on the shelf had changed.
  if @loose_song.found is not none { _ = Storage.set(:local, loose_key, none) }
  read_again()
  true
}

pub fn read_again() {
  @shelf.read_again()
  @loose_song.read_again()
}
