// One bar, as a stack of glass.
import ./glass { Glass }
import ./player
import ./rules/layout { is_rising }
import ./studio

pub view Bar(at: Int) {
  <ol class="bar" id="bar-{at}" aria-label={if at == 0 { "The tune" } else { "After column {at}" }}>
    for lane, piece in studio.bars[at] key lane {
      <li class.astray={is_astray(at, lane)} style.--drop={lane - source_lane(at, lane)}>
        <Glass
          piece={piece}
          lanes={studio.lanes}
          is_ringing={player.is_at(at, lane)}
          role="presentation"
          on.click={player.ring(:chime(piece))}
        />
      </li>
    }
  </ol>
}

// Whether a piece of the last bar is out of order with one of its neighbors.
fn is_astray(at: Int, lane: Int) -> Bool {
  bar = studio.bars[at]
  at == studio.bars.size - 1 and not is_rising(bar[max(lane - 1, 0)..min(lane + 2, bar.size)])
}

// The lane that a piece was in, one bar earlier.
fn source_lane(at: Int, lane: Int) -> Int {
  if at == 0 { return lane }
  gate = studio.layout.columns[at - 1].swapping_gate(studio.bars[at - 1], lane) else return lane
  gate.other_end(lane)
}
