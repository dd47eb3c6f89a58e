// Placing or removing a gate together with its twin, which is its reflection from top to bottom.
import ./column { Gate, Lane }
import ./layout { LaneCount, Layout }

pub fn twin_of(gate: Gate, lanes: LaneCount) -> Gate {
  require gate.high < lanes

  Gate { low: lanes - 1 - gate.high, high: lanes - 1 - gate.low }
}

// What became of a twin. It's untouched if it's the gate itself, or was already as it should be.
pub type Twin = untouched | placed(Gate) | removed(Gate) | blocked(twin: Gate, taken: Lane)

// Returns none, and changes nothing, if the gate itself has no room. If only its twin has none, the
// gate goes in alone. That's always so on a middle lane, which the two would have to share.
pub fn place(edit layout: Layout, at: Int, gate: Gate) -> Twin? {
  if not layout.place(at, gate) { return none }
  twin = twin_of(gate, layout.lanes)
  if layout.gate_at(at, twin.low) == twin { return :untouched }
  if layout.place(at, twin) { return :placed(twin) }
  :blocked(twin, if layout.gate_at(at, twin.low) is none { twin.high } else { twin.low })
}

// Removes the gate that uses this lane of that column, and its twin if that's there.
pub fn remove(edit layout: Layout, at: Int, lane: Int) -> Twin {
  gate = layout.gate_at(at, lane) else return :untouched
  twin = twin_of(gate, layout.lanes)
  layout.remove_gate(at, lane)
  if layout.gate_at(at, twin.low) != twin { return :untouched }
  layout.remove_gate(at, twin.low)
  :removed(twin)
}
