// What the hint line has to tell of the latest edits, and how long each piece of news lasts.
import ./rules/advice { Placement }
import ./rules/column { Lane }
import ./rules/mirror { Twin }
import ./rules/song { Song }
import ./studio

// Why the last attempt to place a gate didn't work.
pub type Refusal = lane_taken(Lane) | board_full

// What Mirror has just done about a twin, and the song that this left.
pub data Mirrored { twin: Twin, column: Int, song: Song }

// The gate that was last suggested, and the song that this left.
data Suggestion { placement: Placement, song: Song }

pub var refusal: Refusal? = none
pub var mirrored: Mirrored? = none
var suggestion: Suggestion? = none

// A change only hides a suggestion, so Undo or Redo can bring it back with its song.
pub live suggested = if @suggestion?.song == studio.song { @suggestion?.placement } else { none }

pub fn tell_refusal(refusal: Refusal) { @refusal = refusal }

pub fn tell_twin(twin: Twin, column: Int) {
  @mirrored = Mirrored { twin, column, song: studio.song }
}

pub fn tell_suggestion(placement: Placement) {
  @suggestion = Suggestion { placement, song: studio.song }
}

// What can put news out of date: a peg is picked, a drag begins, the gate in hand is called off, or
// the song changes.
pub type Cause = pick | drag | cancel | change

// A refusal outlasts none of them, and a suggestion outlasts all but a pick.
pub fn expire(cause: Cause) {
  @refusal = none
  match cause {
    :pick => (@mirrored, @suggestion) = (none, none)
    :drag => @mirrored = none
    :cancel => {}

    // The news of a twin has to outlast the change that it tells of.
    :change => if @mirrored?.song != studio.song { @mirrored = none }
  }
}

task expire_on_change {
  restart on studio.song

  expire(:change)
}
