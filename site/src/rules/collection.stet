// The saved songs, and what a change or a deletion does to them.

// The id tells a song from others that are identical, and the text is how it stood when it was
// saved. So a tab whose entry is no longer here knows that the song has gone on without it.
pub data Entry { id: Text, text: Text }

// The song that was changed last comes first.
pub data Collection { entries: List<Entry> }

// Saves a change to the song that was last seen as `from`. If that entry isn't here, the result is
// a song of its own, with the new id.
pub fn Collection.save(edit self, from: Entry?, text: Str, new_id: Str) -> Entry {
  claim result.text == text
  claim if from is some(entry) and (old @entries).find(entry) is some(at) {
    result.id == entry.id and @entries == [result] + (old @entries)[..at] + (old @entries)[at + 1..]
  } else {
    result.id == new_id and @entries == [result] + old @entries
  }

  // No other song is lost, whatever its tune and gates.
  claim every other in old @entries { from == other or @entries.has(other) }

  id = if from is some(entry) and @remove(entry) { entry.id[..] } else { new_id }
  saved = Entry { id, text }
  @entries.insert(0, saved)
  saved
}

// A change that's waiting for room in the storage. `from` is the song as it was stored, if it was,
// and `to` is none if it has been deleted.
pub data Change { from: Entry?, to: Entry? }

// The collection may have gone on without the change, so `from` needn't still be here.
pub fn Collection.apply(edit self, change: Change) {
  spec others = if change.from is some(entry) and (old @entries).find(entry) is some(at) {
    (old @entries)[..at] + (old @entries)[at + 1..]
  } else {
    old @entries
  }

  claim @entries == if change.to is some(entry) { [entry] + others } else { others }

  // Nothing that was saved meanwhile is lost, and nothing that was deleted comes back.
  claim every other in old @entries { change.from == other or @entries.has(other) }
  claim every entry in @entries { change.to == entry or (old @entries).has(entry) }

  if change.from is some(entry) { _ = @remove(entry) }
  if change.to is some(entry) { @entries.insert(0, entry) }
}

// Returns false if the entry isn't here.
pub fn Collection.remove(edit self, entry: Entry) -> Bool {
  claim result == (old @entries).has(entry)
  claim if (old @entries).find(entry) is some(at) {
    @entries == (old @entries)[..at] + (old @entries)[at + 1..]
  } else {
    @entries == old @entries
  }

  claim every other in old @entries { other == entry or @entries.has(other) }

  at = @entries.find(entry) else return false
  _ = @entries.remove(at)
  true
}
