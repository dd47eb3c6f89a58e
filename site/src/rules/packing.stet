// Packing closes the gaps in a layout, without changing what it does to any tune.
import ./column { Column, Gate, are_apart, through_gate, through_gates }
import ./layout { Layout, has_gained, through_columns }

// Takes the gates from left to right, and puts each just after the last that uses one of its lanes.
pub fn pack(layout: Layout) -> Layout {
  // Packing never changes the last bar of any tune.
  claim every tune: List<Int> {
    through_columns(tune, result.columns) == through_columns(tune, layout.columns)
  }

  claim result.lanes == layout.lanes and result.gate_count() == layout.gate_count()
  claim result.columns.size <= layout.columns.size
  claim every column in result.columns { not column.gates.is_empty() }
  claim never panics

  var packed = Layout(layout.lanes)
  for at, column in layout.columns {
    invariant packed.lanes == layout.lanes and packed.columns.size <= at
    invariant packed.gate_count() == layout.columns[..at].sum(it => it.gates.size)
    invariant every it in packed.columns { not it.gates.is_empty() }
    invariant every tune: List<Int> {
      through_columns(tune, packed.columns) == through_columns(tune, layout.columns[..at])
    }

    for place, gate in column.gates {
      // Only this column's own gates can be as far right as it was, and they leave this one room.
      invariant packed.lanes == layout.lanes and packed.columns.size <= at + 1
      invariant if packed.columns.size > at {
        every other in packed.columns[at].gates { column.gates[..place].has(other) }
      }

      invariant packed.gate_count() == layout.columns[..at].sum(it => it.gates.size) + place
      invariant every it in packed.columns { not it.gates.is_empty() }
      invariant every tune: List<Int> {
        through_columns(tune, packed.columns)
          == through_gates(through_columns(tune, layout.columns[..at]), column.gates[..place])
      }

      spec before = packed
      if not packed.append(gate) { panic("a gate never has to move to the right") }
      prove every tune: List<Int> {
        through_columns(tune, packed.columns)
          == through_gate(through_columns(tune, before.columns), gate)
      } by {
        acts_last(before, packed, before.first_open_column(gate), gate, packed.columns.size, tune)
      }
    }
  }

  packed
}

// A gate that no later column touches might as well come after them. This is shown for the first
// `end` columns.
proof fn acts_last(before: Layout, after: Layout, at: Int, gate: Gate, end: Int, tune: [Int]) {
  require 0 <= at <= before.columns.size, has_gained(before, after, at, gate)
  require at < end <= after.columns.size
  require every later in at..before.columns.size {
    before.columns[later].gates.all(other => are_apart(other, gate))
  }

  decreases end
  claim through_columns(tune, after.columns[..end])
    == through_gate(through_columns(tune, before.columns[..min(end, before.columns.size)]), gate)

  if end > at + 1 {
    acts_last(before, after, at, gate, end - 1, tune)
    passes_gates(
      through_columns(tune, before.columns[..end - 1]),
      gate,
      before.columns[end - 1].gates,
    )
  }
}

// It makes no difference whether a gate comes before or after others that share no lane with it.
proof fn passes_gates(bar: [Int], gate: Gate, others: [Gate]) {
  require every other in others { are_apart(other, gate) }
  claim through_gates(through_gate(bar, gate), others)
    == through_gate(through_gates(bar, others), gate)

  if others.last() is some(last) { passes_gates(bar, gate, others[..others.size - 1]) }
}
