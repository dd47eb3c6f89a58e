// Turns bars of glass into music. A bar is played from its bottom lane up, one piece to a beat.
import ../rules/layout { is_rising, rises }

// How the piece in a lane came to be there. Each swap makes one piece sink and one rise.
pub type Motion = laid | stayed | sank | rose

pub type Sound =
  | chime(piece: Int)
  | refrain(piece: Int)
  | click(lane: Int)
  | downbeat
  | resolution
  | clash

pub data Playhead { bar: Int = 0, beat: Int = 0 }

// The last bar is followed by these beats too, while its ending rings.
const ending_beats = 6

pub fn motion(bars: [List<Int>], bar: Int, lane: Int) -> Motion {
  if bar == 0 { return :laid }
  (before, now) = (bars[bar - 1][lane], bars[bar][lane])
  if now == before { :stayed } else if now < before { :sank } else { :rose }
}

pub fn sounds_at(bars: [List<Int>], at: Playhead) -> List<Sound> {
  claim every sound: Sound {
    result.count_of(sound) == if is_due(sound, bars, at) { 1 } else { 0 }
  }

  bar = bars[at.bar]
  if at.bar == bars.size - 1 and at.beat == bar.size {
    return [if is_rising(bar) { :resolution } else { :clash }]
  }

  piece = bar.get(at.beat) else return []
  var sounds: List<Sound> = match motion(bars, at.bar, at.beat) {
    :stayed => [:refrain(piece)]
    :sank => [:chime(piece), :click(at.beat)]
    :laid | :rose => [:chime(piece)]
  }

  if at.beat == 0 { sounds.push(:downbeat) }
  sounds
}

// When each sound belongs in the song.
spec fn is_due(sound: Sound, bars: [List<Int>], at: Playhead) -> Bool {
  bar = bars.get(at.bar) else return false
  now = bar.get(at.beat)
  before = bars.get(at.bar - 1)?.get(at.beat)
  is_ending = at.bar == bars.size - 1 and at.beat == bar.size
  match sound {
    :chime(piece) => now == piece and before != piece
    :refrain(piece) => now == piece and before == piece
    :click(lane) =>
      lane == at.beat and now is some(deeper) and before is some(paler) and deeper < paler
    :downbeat => at.beat == 0 and now is not none
    :resolution => is_ending and rises(bar)
    :clash => is_ending and not rises(bar)
  }
}

// Returns none at the end of the song.
pub fn beat_after(bars: [List<Int>], at: Playhead) -> Playhead? {
  is_last_bar = at.bar >= bars.size - 1
  length = beats_in_bar(bars[0].size) + if is_last_bar { ending_beats } else { 0 }
  if at.beat + 1 < length { return Playhead { ..at, beat: at.beat + 1 } }
  if is_last_bar { none } else { Playhead { bar: at.bar + 1 } }
}

// A bar ends with a rest or two, which sets it apart from the next and keeps its length even.
fn beats_in_bar(lanes: Int) -> Int { lanes + 2 - lanes % 2 }

// The sounds on each beat of the whole song.
pub fn all_beats(bars: [List<Int>]) -> List<List<Sound>> {
  var beats = List<List<Sound>>(), at = Playhead {}
  loop {
    beats.push(sounds_at(bars, at))
    at = beat_after(bars, at) else return beats
  }
}
