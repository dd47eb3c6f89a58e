// The saved songs, and what a change or a deletion does to them.

// The id tells a song from others that are identical, and the text is how it stood when it was
// saved. So a tab whose entry is no longer here knows that the song has gone on without it.
pub data Entry { id: Text, text: Text }

// The song that was changed last comes first.
pub data Collection { entries: List<Entry> }

// The song that was last seen as `from` becomes `to`. A song that was never saved has no `from`,
// and a deletion has no `to`.
pub data Change { from: Entry?, to: Entry? }

pub fn Change.with_id(self, id: Str) -> Change {
  Change { ..self, to: @to.map(entry => Entry { ..entry, id }) }
}

// A change to a song that's here keeps that song's id. Any other makes a song of its own, with the
// id that it came with.
pub fn Collection.keeping_id(self, change: Change) -> Change {
  claim result.from == change.from and result.to?.text == change.to?.text
  claim if result.to is some(saved) {
    saved.id
      == if change.from is some(entry) and @entries.has(entry) { entry.id } else { change.to?.id }
  }

  if change.from is some(entry) and @entries.has(entry) { change.with_id(entry.id) } else { change }
}

// The entries in their order, less this one if it's among them.
spec fn without(entries: [Entry], entry: Entry?) -> List<Entry> {
  if entry is some(it) and entries.find(it) is some(at) {
    entries[..at] + entries[at + 1..]
  } else {
    entries
  }
}

// Puts the changed song first, in place of its old self. The collection may have gone on without
// the change, so `from` needn't still be here.
pub fn Collection.apply(edit self, change: Change) {
  spec others = without(old @entries, change.from)
  claim @entries == if change.to is some(entry) { [entry] + others } else { others }

  // No other song is lost, whatever its tune and gates, and nothing that was deleted comes back.
  claim every other in old @entries { change.from == other or @entries.has(other) }
  claim every entry in @entries { change.to == entry or (old @entries).has(entry) }

  if change.from is some(entry) { @remove(entry) }
  if change.to is some(entry) { @entries.insert(0, entry) }
}

// Puts a song first again, after other changes have gone ahead of it or taken it out.
pub fn Collection.bring_to_front(edit self, entry: Entry) {
  claim @entries == [entry] + without(old @entries, entry)
  claim every other in old @entries { @entries.has(other) }

  @remove(entry)
  @entries.insert(0, entry)
}

fn Collection.remove(edit self, entry: Entry) {
  claim @entries == without(old @entries, entry)
  claim every other in old @entries { other == entry or @entries.has(other) }

  if @entries.find(entry) is some(at) { _ = @entries.remove(at) }
}
