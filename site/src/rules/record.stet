// A record is a song whose layout sorts every tune. These are the rules for when one beats another.
import ./layout { Layout, rises, through_columns }
import ./measure { Measure }
import ./song { Song }
import ./song_text
import ./verdict { judge }

// Its counts are always taken from its layout, so they can't disagree.
pub type Record { pub readonly song: Song }
  claim sorts_every_tune(@song.layout)

spec fn sorts_every_tune(layout: Layout) -> Bool {
  every tune: List<Int> {
    if tune.size == layout.lanes { rises(through_columns(tune, layout.columns)) }
  }
}

// Returns none if some tune defeats the layout.
pub fn Record.of(song: Song) -> Record? {
  claim (result is not none) == judge(song.layout).sorts_everything()
  claim if result is some(record) { record.song == song }

  if not judge(song.layout).sorts_everything() { return none }
  Record { song }
}

// Returns none if the text is damaged, is for another number of pieces, or doesn't sort.
pub fn Record.read(text: Str, lanes: Int) -> Record? {
  claim if result is some(record) { record.song.layout.lanes == lanes }

  song = try song_text.read(text)
  if song.layout.lanes != lanes { return none }
  Record.of(song)
}

pub fn Record.reaches_goal(self, measure: Measure) -> Bool { measure.excess(@song.layout) == 0 }

// A tie goes to the other measure. If both tie, the holder stays.
pub fn Record.beats(self, holder: Record?, measure: Measure) -> Bool {
  claim if holder is some(held) {
    result == is_better(@song.layout, held.song.layout, measure)
  } else {
    result
  }

  // A record's own count never goes up, and one that's no smaller in either way never takes over.
  claim if result and holder is some(held) {
    measure.count(@song.layout) <= measure.count(held.song.layout)
      and any way: Measure { way.count(@song.layout) < way.count(held.song.layout) }
  }

  held = holder else return true
  rank(@song.layout, measure) < rank(held.song.layout, measure)
}

spec fn is_better(new: Layout, held: Layout, measure: Measure) -> Bool {
  gates_saved = held.gate_count() - new.gate_count()
  columns_saved = held.columns.size - new.columns.size
  match measure {
    :gates => gates_saved > 0 or (gates_saved == 0 and columns_saved > 0)
    :columns => columns_saved > 0 or (columns_saved == 0 and gates_saved > 0)
  }
}

fn rank(layout: Layout, measure: Measure) -> (Int, Int) {
  match measure {
    :gates => (layout.gate_count(), layout.columns.size)
    :columns => (layout.columns.size, layout.gate_count())
  }
}
