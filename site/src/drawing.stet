// Where things go on the board. Positions are percentages of a column's box, from its top left.
import ./rules/column { Column, Gate, Lane }

// Lane 0 is at the bottom, so that deep glass sinks and a sorted bar rises.
pub fn lane_y(lane: Int, lanes: Int) -> F64 { 100.0 - (F64(lane) + 0.5) * 100.0 / F64(lanes) }

// The lane at this height. Just above or below the board counts as the nearest lane.
pub fn lane_at(y: F64, lanes: Int) -> Lane? {
  place = (100.0 - y) * F64(lanes) / 100.0
  if not -1.0 < place < F64(lanes) + 1.0 { return none }
  Lane.of(place.floor().to_int_clamped(0, lanes - 1))
}

// Lanes go by letters, so that they aren't mistaken for the numbered pieces.
pub fn lane_name(lane: Int) -> Text { "ABCDEFGHIJKL"[lane..lane + 1] }

pub fn gate_name(gate: Gate) -> Text { lane_name(gate.low) + lane_name(gate.high) }

// Gates that would overlap stand side by side, on separate tracks.
pub data Tracks { gates: List<List<Gate>> }

pub fn Tracks.of(column: Column) -> Tracks {
  var tracks = List<List<Gate>>()
  for gate in column.gates.sorted_by(it => it.low) {
    if tracks.find_where(track => track.all(other => other.high < gate.low)) is some(at) {
      tracks[at].push(gate)
    } else {
      tracks.push([gate])
    }
  }

  // The pegs stand in the middle. A gate that ran through a free one would look joined to it, so
  // then they get the middle track to themselves.
  if column.gates.any(gate => passes_free_peg(gate, column)) {
    if tracks.size % 2 == 1 { tracks.push([]) }
    tracks.insert(tracks.size / 2, [])
  }

  Tracks { gates: tracks }
}

fn passes_free_peg(gate: Gate, column: Column) -> Bool {
  for lane in gate.low + 1..gate.high {
    if column.is_free(lane) { return true }
  }

  false
}

pub fn Tracks.count(self) -> Int { max(@gates.size, 1) }

pub fn Tracks.x(self, gate: Gate) -> F64 {
  track = @gates.find_where(it => it.has(gate)) else panic("each gate of the column has a track")
  15.0 + 70.0 * (F64(track) + 0.5) / F64(@count())
}

// The trail of the piece that enters a column in this lane, as an SVG path.
pub fn trail(column: Column, bar: [Int], lane: Int) -> Text {
  from = lane_y(lane, bar.size).to_fixed(2)
  gate = column.swapping_gate(bar, lane) else return "M 0 {from} H 100"
  to = lane_y(gate.other_end(lane), bar.size).to_fixed(2)
  x = Tracks.of(column).x(gate).round()
  reach = min(x, 100.0 - x)
  "M 0 {from} H {x - reach} C {x} {from} {x} {to} {x + reach} {to} H 100"
}

// The least width of a column and its bar, in pixels. They all have it once the board has to
// scroll.
pub fn stage_width(column: Column) -> Int { max(Tracks.of(column).count() * 14 + 66, 96) }
