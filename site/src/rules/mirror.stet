// Placing or removing a gate together with its twin, which is its reflection from top to bottom.
import ./column { Gate, Lane }
import ./layout { LaneCount, Layout, gates_in, has_room }

pub fn twin_of(gate: Gate, lanes: LaneCount) -> Gate {
  require gate.high < lanes
  claim are_twins(gate, result, lanes)

  Gate { low: lanes - 1 - gate.high, high: lanes - 1 - gate.low }
}

// Each end of one is as far from the bottom as an end of the other is from the top.
spec fn are_twins(a: Gate, b: Gate, lanes: Int) -> Bool {
  a.low + b.high == lanes - 1 and a.high + b.low == lanes - 1
}

// Every gate but this one and its twin is just where it was.
spec fn spares_the_rest(before: Layout, after: Layout, at: Int, gate: Gate) -> Bool {
  after.lanes == before.lanes and every column: Int {
    every other: Gate {
      (column == at and (other == gate or are_twins(gate, other, before.lanes)))
        or gates_in(after, column).has(other) == gates_in(before, column).has(other)
    }
  }
}

// What became of a twin. It's untouched if it's the gate itself, or was already as it should be.
pub type Twin = untouched | placed(Gate) | removed(Gate) | blocked(twin: Gate, taken: Lane)

// Returns none, and changes nothing, if the gate itself has no room. If only its twin has none, the
// gate goes in alone. That's always so on a middle lane, which the two would have to share.
pub fn place(edit layout: Layout, at: Int, gate: Gate) -> Twin? {
  spec had = gates_in(old layout, at)
  claim (result is not none) == has_room(old layout, at, gate)
  claim spares_the_rest(old layout, layout, at, gate)
  claim match result {
    none => identical(layout, old layout)
    some(:untouched) => gates_in(layout, at) == had + [gate]
      and gates_in(layout, at).any(twin => are_twins(gate, twin, layout.lanes))
    some(:placed(twin)) =>
      are_twins(gate, twin, layout.lanes) and gates_in(layout, at) == had + [gate, twin]
    some(:blocked(twin, taken)) => are_twins(gate, twin, layout.lanes)
      and gates_in(layout, at) == had + [gate]
      and twin.touches(taken)
      and gates_in(layout, at).any(other => other != twin and other.touches(taken))
    some(:removed(_)) => false
  }

  claim if result is not none { layout.columns.size == max(old layout.columns.size, at + 1) }
  claim never panics

  if not layout.place(at, gate) { return none }
  twin = twin_of(gate, layout.lanes)
  if layout.gate_at(at, twin.low) == twin { return :untouched }
  if layout.place(at, twin) { return :placed(twin) }
  :blocked(twin, if layout.gate_at(at, twin.low) is none { twin.high } else { twin.low })
}

// Removes the gate that uses this lane of that column, and its twin if that's there.
pub fn remove(edit layout: Layout, at: Int, lane: Int) -> Twin {
  spec had = gates_in(old layout, at)
  claim if not had.any(gate => gate.touches(lane)) {
    result == :untouched and identical(layout, old layout)
  }

  claim every gate in had {
    if gate.touches(lane) {
      spares_the_rest(old layout, layout, at, gate)
        and gates_in(layout, at)
          .all(left => left != gate and not are_twins(gate, left, layout.lanes))
        and match had.first_where(twin => twin != gate and are_twins(gate, twin, layout.lanes)) {
          some(twin) => result == :removed(twin)
          none => result == :untouched
        }
    }
  }

  claim layout.columns.size == old layout.columns.size
  claim never panics

  gate = layout.gate_at(at, lane) else return :untouched
  twin = twin_of(gate, layout.lanes)
  layout.remove_gate(at, lane)
  if layout.gate_at(at, twin.low) != twin { return :untouched }
  layout.remove_gate(at, twin.low)
  :removed(twin)
}
