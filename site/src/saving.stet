// The songs that are saved in the browser. A change replaces only the song that it was made to, so
// changing a friend's song, or one in another tab, leaves the others as they were.
import page
import widgets/toasts
import ./rules/collection { Change, Collection, Entry }
import ./rules/song { Song }
import ./rules/song_text
import ./shelf

// This layout sorts its own tune, but is one gate short of sorting them all.
const first_song: Text = "hgecfadb.acbdegfh.aebfcgdh.abcdefgh.cedf.bedg.bcde"

// One particular song, as opposed to any that has its tune and gates. It has no entry until it's
// been changed.
pub data Work { song: Song, entry: Entry? = none }

// This tab's changes that the browser had no room for, oldest first.
var waiting: List<Change> = []

// Whether the latest save left a change waiting, and the warning of that hasn't been dismissed.
pub var is_warning = false

pub fn dismiss_warning() { @is_warning = false }

// The songs as they'll stand once there's room.
live collection = with_changes(shelf.stored, @waiting)

fn with_changes(take collection: Collection, changes: [Change]) -> Collection {
  for change in changes { collection.apply(change) }
  collection
}

pub live works = @collection.entries.filter_map(read_work)

pub fn is_saved(work: Work) -> Bool {
  work.entry is some(entry) and shelf.stored.entries.has(entry)
}

fn read_work(entry: Entry) -> Work? { Work { song: try song_text.read(entry.text), entry } }

// The song that the page opens with, when its address has no link.
pub live opening_work: Work = @works.first_where(
  work => work.entry is some(entry) and shelf.is_marked_newest(entry)
)
  else @works.first()
  else Work { song: song_text.read(first_song) else panic("the first song is valid") }

// A link can't say whose song it is, so it opens the newest saved one that it matches.
pub fn linked_work(song: Song) -> Work {
  @works.first_where(work => work.song.matches(song)) else Work { song }
}

// Whether a reload would need a link to bring back this song.
pub fn needs_link(work: Work) -> Bool { not @waiting.is_empty() or work != @opening_work }

pub fn save_change(from: Work, to: Song) -> Work {
  shelf.read_again()
  newest = copy @collection.entries.first()
  earlier = take_waiting(from.entry)
  replaced = if earlier is some(change) { change.from } else { from.entry }
  (text, new_id) = (song_text.write(to), earlier?.to?.id else page.uuid())

  var next = copy shelf.stored
  entry = next.save(replaced, text, new_id)
  if not shelf.store(next) {
    // Another tab may go on with the stored song, so this one can't keep its id.
    unsaved = Entry { id: new_id, text }
    wait_for_room(Change { from: replaced, to: unsaved })
    return Work { song: to, entry: unsaved }
  }

  store_waiting(behind: entry)
  if newest is not none and newest != from.entry and @waiting.is_empty() {
    toasts.show("Your other song is still saved. It’s under Layouts.")
  }

  Work { song: to, entry }
}

// Returns false, and deletes nothing, if the song no longer stands as `work` has it.
pub fn delete(work: Work) -> Bool {
  shelf.read_again()
  entry = work.entry else return false
  if not @collection.entries.has(entry) { return false }
  deletion = Change {
    from: if take_waiting(entry) is some(change) { change.from } else { entry },
    to: none,
  }

  var next = copy shelf.stored
  next.apply(deletion)
  if shelf.store(next) { store_waiting() } else { wait_for_room(deletion) }
  true
}

// A new change to a waiting song takes the place of its last one.
fn take_waiting(entry: Entry?) -> Change? {
  if entry is none { return none }
  @waiting.remove(try @waiting.find_where(change => change.to == entry))
}

fn wait_for_room(change: Change) {
  @waiting.push(change)
  @is_warning = true
}

// Each is tried by itself, so that one which doesn't fit stops no other. The song that has just
// been changed stays first.
fn store_waiting(behind: Entry? = none) {
  @is_warning = false
  for change in replace(edit @waiting, []) {
    var next = copy shelf.stored
    next.apply(change)
    next.apply(Change { from: behind, to: behind })
    if not shelf.store(next) { wait_for_room(change) }
  }
}
