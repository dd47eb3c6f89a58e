// The songs that are saved in the browser. A change replaces only the song that it was made to, so
// changing a friend's song, or one in another tab, leaves the others as they were.
import json { Json }
import page
import storage
import widgets/toasts
import ./rules/collection { Change, Collection, Entry }
import ./rules/song { Song }
import ./rules/song_text

// This layout sorts its own tune, but is one gate short of sorting them all.
const first_song: Text = "hgecfadb.acbdegfh.aebfcgdh.abcdefgh.cedf.bedg.bcde"

// One particular song, as opposed to any that has its tune and gates. It has no entry until it's
// been changed.
pub data Work { song: Song, entry: Entry? = none }

// The newest song comes first. Each is kept as text, so one that can't be read spoils no other. The
// ids have a list of their own, so that an older version of the page can still read the songs.
data Shelf { songs: List<Text> = [], ids: List<Text> = [] }
Shelf is Json

// A slot whose save has failed goes on showing the value that it couldn't store, and stops hearing
// from other tabs. So the page reads through one slot, and writes through another.
live shelf = storage.slot("shelf", Shelf {})
live shelf_writer = storage.slot("shelf", Shelf {}, shows_notice: false)

// Older versions keep the song that was changed last here, and perhaps not on the shelf.
const loose_key = "song"
live loose_song = storage.slot(loose_key, first_song)

// A song that was saved without an id gets one that every tab agrees on.
fn Shelf.collection(self, loose: Text?) -> Collection {
  var entries =
    List.filled_by(@songs.size, at => Entry { id: @ids.get(at) else "{at}", text: @songs[at] })
  if loose is some(text) and not @songs.has(text) { entries.insert(0, Entry { id: text, text }) }
  Collection { entries }
}

live stored = @shelf.value.collection(@loose_song.found)

// This tab's changes that the browser had no room for, oldest first.
var waiting: List<Change> = []

// Whether the latest save left a change waiting, and the warning of that hasn't been dismissed.
pub var is_warning = false

pub fn dismiss_warning() { @is_warning = false }

// The songs as they'll stand once there's room.
live collection = with_changes(@stored, @waiting)

fn with_changes(take collection: Collection, changes: [Change]) -> Collection {
  for change in changes { collection.apply(change) }
  collection
}

pub live works = @collection.entries.filter_map(read_work)

pub fn is_saved(work: Work) -> Bool { work.entry is some(entry) and @stored.entries.has(entry) }

fn read_work(entry: Entry) -> Work? { Work { song: try song_text.read(entry.text), entry } }

// The song that the page opens with, when its address has no link.
pub live opening_work: Work = @works.first_where(work => work.entry?.text == @loose_song.found)
  else @works.first()
  else Work { song: song_text.read(first_song) else panic("the first song is valid") }

// A link can't say whose song it is, so it opens the newest saved one that it matches.
pub fn linked_work(song: Song) -> Work {
  @works.first_where(work => work.song.matches(song)) else Work { song }
}

// Whether a reload would need a link to bring back this song.
pub fn needs_link(work: Work) -> Bool { not @waiting.is_empty() or work != @opening_work }

pub fn save_change(from: Work, to: Song) -> Work {
  read_again()
  newest = copy @collection.entries.first()
  earlier = take_waiting(from.entry)
  replaced = if earlier is some(change) { change.from } else { from.entry }
  (text, new_id) = (song_text.write(to), earlier?.to?.id else page.uuid())

  var next = copy @stored
  entry = next.save(replaced, text, new_id)
  if not store(next) {
    // Another tab may go on with the stored song, so this one can't keep its id.
    unsaved = Entry { id: new_id, text }
    wait_for_room(Change { from: replaced, to: unsaved })
    return Work { song: to, entry: unsaved }
  }

  store_waiting(behind: entry)
  if newest is not none and newest != from.entry and @waiting.is_empty() {
    toasts.show("Your other song is still saved. It’s under Layouts.")
  }

  Work { song: to, entry }
}

// Returns false, and deletes nothing, if the song no longer stands as `work` has it.
pub fn delete(work: Work) -> Bool {
  read_again()
  entry = work.entry else return false
  if not @collection.entries.has(entry) { return false }
  deletion = Change {
    from: if take_waiting(entry) is some(change) { change.from } else { entry },
    to: none,
  }

  var next = copy @stored
  next.apply(deletion)
  if store(next) { store_waiting() } else { wait_for_room(deletion) }
  true
}

// A new change to a waiting song takes the place of its last one.
fn take_waiting(entry: Entry?) -> Change? {
  if entry is none { return none }
  @waiting.remove(try @waiting.find_where(change => change.to == entry))
}

fn wait_for_room(change: Change) {
  @waiting.push(change)
  @is_warning = true
}

// Each is tried by itself, so that one which doesn't fit stops no other. The song that has just
// been changed stays first.
fn store_waiting(behind: Entry? = none) {
  @is_warning = false
  for change in replace(edit @waiting, []) {
    var next = copy @stored
    next.apply(change)
    next.apply(Change { from: behind, to: behind })
    if not store(next) { wait_for_room(change) }
  }
}

// Returns false if the browser wouldn't take it.
fn store(next: Collection) -> Bool {
  if next == @stored { return true }
  @shelf_writer.set(Shelf {
    songs: next.entries.map(entry => entry.text),
    ids: next.entries.map(entry => entry.id),
  })

  if @shelf_writer.has_failed { return false }

  // If it stayed, the loose song would come back once its place on the shelf had changed.
  if @loose_song.found is not none { _ = Storage.set(:local, loose_key, none) }
  read_again()
  true
}

fn read_again() {
  @shelf.read_again()
  @loose_song.read_again()
}
