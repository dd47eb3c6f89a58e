// One bar written out as a melody, with time running across and pitch running up.
import ./glass { paleness }
import ./player
import ./sound/score { motion }
import ./studio

fn x_of(beat: Int) -> F64 { 8.0 + 84.0 * (F64(beat) + 0.5) / F64(studio.lanes) }

fn y_of(piece: Int) -> F64 { 72.0 - 60.0 * paleness(piece, studio.lanes) }

pub view Staff(at: Int) {
  live bar = studio.bars[at]

  <svg class="staff" id="staff-{at}" aria-hidden="true">
    for beat in 1..@bar.size {
      <line
        class="slur"
        x1="{x_of(beat - 1)}%"
        y1="{y_of(@bar[beat - 1])}%"
        x2="{x_of(beat)}%"
        y2="{y_of(@bar[beat])}%"
      />
    }
    for beat, piece in @bar key beat {
      moved = motion(studio.bars, at, beat)
      <circle
        class="note tinted"
        class.ringing={player.is_at(at, beat)}
        class.refrain={moved == :stayed}
        style.--pale={paleness(piece, studio.lanes)}
        cx="{x_of(beat)}%"
        cy="{y_of(piece)}%"
        r="3.6"
      />
      if moved == :sank { <text class="click" x="{x_of(beat)}%" y="94%">"×"</text> }
    }
  </svg>
}

pub view StaffLegend() {
  <ul class="legend" aria-hidden="true">
    <li><i class="dot"></i>"moved"</li>
    <li><i class="dot refrain"></i>"refrain"</li>
    <li><b>"×"</b>"swap"</li>
  </ul>
}
