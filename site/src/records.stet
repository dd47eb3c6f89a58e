// The records that the browser keeps. Each has a key of its own, so a damaged one spoils no other,
// and is read afresh when it's needed, so a tab never goes by one that another has beaten.
import widgets/toasts
import ./rules/layout { LaneCount }
import ./rules/measure { Measure, size_of }
import ./rules/record { Record }
import ./rules/song { Song }
import ./rules/song_text

pub const key_prefix = "record/"

fn key_of(lanes: LaneCount, measure: Measure) -> Text { "{key_prefix}{lanes}/{measure.name}" }

fn look_up(lanes: LaneCount, measure: Measure) -> Record? {
  Record.read(try Storage.get(:local, key_of(lanes, measure)), lanes)
}

// The two records for one number of pieces.
pub data Pair { gates: Record?, columns: Record? }

pub fn Pair.get(self, measure: Measure) -> Record? {
  match measure {
    :gates => @gates
    :columns => @columns
  }
}

pub fn Pair.is_empty(self) -> Bool { @gates is none and @columns is none }

pub fn Pair.goals_reached(self) -> Int {
  Measure.all.count(measure => @get(measure) is some(record) and record.reaches_goal(measure))
}

pub fn pair_for(lanes: LaneCount) -> Pair {
  Pair { gates: look_up(lanes, :gates), columns: look_up(lanes, :columns) }
}

// Returns false if the browser wouldn't take it.
fn store(record: Record, measure: Measure) -> Bool {
  Storage.set(:local, key_of(record.song.layout.lanes, measure), song_text.write(record.song))
}

// Gives the song each record that it has earned, and says so.
pub fn enter(song: Song) {
  // A record is stored only over one that has just been read from its place, and that it beats.
  claim before store(new, way) {
    last look_up(new.song.layout.lanes, way) returned holder and new.beats(holder, way)
  }

  record = Record.of(song) else return
  var stored = List<Measure>(), refused = List<Measure>()
  for measure in Measure.all {
    if not record.beats(look_up(song.layout.lanes, measure), measure) { continue }
    if store(record, measure) { stored.push(measure) } else { refused.push(measure) }
  }

  if not stored.is_empty() {
    toasts.show("You set {describe(song, stored)}.", kind: :success)
  }

  if not refused.is_empty() {
    toasts.show(
      "This browser couldn’t store {describe(song, refused)}.",
      kind: :error,
      duration: 10s,
    )
  }
}

fn describe(song: Song, measures: [Measure]) -> Text {
  which = if measures is [only] {
    "your record for fewest {only.name}"
  } else {
    "both your records"
  }

  "{which} with {song.layout.lanes} pieces: {size_of(song.layout)}"
}

// Forgets one size's records, unless they're no longer those that were `seen`.
pub fn forget(lanes: LaneCount, seen: Pair) {
  if pair_for(lanes) != seen {
    toasts.show("Nothing was forgotten, since another tab has changed those records.")
    return
  }

  for measure in Measure.all {
    if not Storage.set(:local, key_of(lanes, measure), none) {
      toasts.show("This browser wouldn’t forget those records.", kind: :error, duration: 10s)
      return
    }
  }
}
