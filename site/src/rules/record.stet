// A record is a song whose layout sorts every tune. These are the rules for when one beats another.
import ./layout { Layout }
import ./measure { Measure }
import ./song { Song }
import ./song_text
import ./verdict { judge }

// Its counts are always taken from its layout, so they can't disagree.
pub type Record { pub readonly song: Song }

// Returns none if some tune defeats the layout.
pub fn Record.of(song: Song) -> Record? {
  if not judge(song.layout).sorts_everything() { return none }
  Record { song }
}

// Returns none if the text is damaged, is for another number of pieces, or doesn't sort.
pub fn Record.read(text: Str, lanes: Int) -> Record? {
  song = try song_text.read(text)
  if song.layout.lanes != lanes { return none }
  Record.of(song)
}

pub fn Record.reaches_goal(self, measure: Measure) -> Bool { measure.excess(@song.layout) == 0 }

// A tie goes to the other measure. If both tie, the holder stays.
pub fn Record.beats(self, holder: Record?, measure: Measure) -> Bool {
  held = holder else return true
  rank(@song.layout, measure) < rank(held.song.layout, measure)
}

fn rank(layout: Layout, measure: Measure) -> (Int, Int) {
  match measure {
    :gates => (layout.gate_count(), layout.columns.size)
    :columns => (layout.columns.size, layout.gate_count())
  }
}
