// The songs that are saved in the browser. A change replaces only the song that it was made to, so
// changing a friend's song, or one in another tab, leaves the others as they were.
import page
import widgets/toasts
import ./rules/collection { Change, Collection, Entry }
import ./rules/song { Song }
import ./rules/song_text
import ./shelf

// This layout sorts its own tune, but is one gate short of sorting them all.
const first_song: Text = "hgecfadb.acbdegfh.aebfcgdh.abcdefgh.cedf.bedg.bcde"

// One particular song, as opposed to any that has its tune and gates. It has no entry until it's
// been changed.
pub data Work { song: Song, entry: Entry? = none }

// This tab's changes that the browser had no room for, oldest first.
var waiting: List<Change> = []

// Whether the latest save left a change waiting, and the warning of that hasn't been dismissed.
pub var is_warning = false

pub fn dismiss_warning() { @is_warning = false }

// The songs as they'll stand once there's room.
live collection = with_changes(shelf.stored, @waiting)

fn with_changes(take collection: Collection, changes: [Change]) -> Collection {
  for change in changes { collection.apply(change) }
  collection
}

pub live works = @collection.entries.filter_map(read_work)

pub fn is_saved(work: Work) -> Bool {
  work.entry is some(entry) and shelf.stored.entries.has(entry)
}

fn read_work(entry: Entry) -> Work? { Work { song: try song_text.read(entry.text), entry } }

// The song that the page opens with, when its address has no link.
pub live opening_work: Work = @works.first_where(work => shelf.is_marked_newest(work.entry))
  else @works.first()
  else Work { song: song_text.read(first_song) else panic("the first song is valid") }

// A link can't say whose song it is, so it opens the newest saved one that it matches.
pub fn linked_work(song: Song) -> Work {
  @works.first_where(work => work.song.matches(song)) else Work { song }
}

// Whether a reload would need a link to bring back this song.
pub fn needs_link(work: Work) -> Bool { not @waiting.is_empty() or work != @opening_work }

pub fn save_change(from: Work, to: Song) -> Work {
  shelf.read_again()
  displaces_newest = @collection.entries.first() is some(newest) and newest != from.entry
  entry = make(Change { from: from.entry, to: new_entry(to) })

  // The song that the page would have opened with could seem to be lost.
  if displaces_newest and @waiting.is_empty() {
    toasts.show("Your other song is still saved. It’s under Layouts.")
  }

  Work { song: to, entry }
}

fn new_entry(song: Song) -> Entry { Entry { id: page.uuid(), text: song_text.write(song) } }

// Returns false, and deletes nothing, if the song no longer stands as `work` has it.
pub fn delete(work: Work) -> Bool {
  shelf.read_again()
  entry = work.entry else return false
  if not @collection.entries.has(entry) { return false }
  _ = make(Change { from: entry, to: none })
  true
}

// Stores a change, or else leaves it waiting. Returns the song's new entry, if it has one.
fn make(change: Change) -> Entry? {
  whole = merge_with_waiting(change)
  in_place = shelf.stored.keeping_id(whole)
  if shelf.store(with_changes(shelf.stored, [in_place])) {
    store_waiting(behind: in_place.to)
    return in_place.to
  }

  // Another tab may go on with the stored song, so one that waits can't take its id.
  wait_for_room(whole)
  whole.to
}

// A new change to a waiting song takes the place of its last one, and keeps that one's id.
fn merge_with_waiting(change: Change) -> Change {
  seen = change.from else return change
  at = @waiting.find_where(earlier => earlier.to == seen) else return change
  Change { ..change.with_id(seen.id), from: @waiting.remove(at).from }
}

fn wait_for_room(change: Change) {
  @waiting.push(change)
  @is_warning = true
}

// Each is tried by itself, so that one which doesn't fit stops no other. The song that has just
// been changed stays first.
fn store_waiting(behind: Entry? = none) {
  @is_warning = false
  for change in replace(edit @waiting, []) {
    var next = with_changes(shelf.stored, [change])
    if behind is some(entry) { next.bring_to_front(entry) }
    if not shelf.store(next) { wait_for_room(change) }
  }
}
