// Help with a layout: which gate to add next, and which gates do nothing. The verdict doesn't rely
// on any of this.
import ./bit_bars { arrivals, is_idle, is_in_order, pass, swaps }
import ./column { Column, Gate, are_apart }
import ./layout { LaneCount, Layout, has_room, max_columns, through_columns }
import ./two_color

pub data Placement { column: Int, gate: Gate }

// The gates that no tune ever makes swap.
pub fn idle_gates(layout: Layout) -> List<Placement> {
  claim result == range_list(0, layout.columns.size).flat_map(at => idle_in(layout, at))

  // A gate that's called idle is safe to remove, since no tune in any colors needs it.
  claim every idle in result {
    every tune: List<Int> {
      if tune.size == layout.lanes {
        is_in_order(idle.gate, through_columns(tune, layout.columns[..idle.column]))
      }
    }
  } by {
    idle_in_any_colors(idle.gate, layout.columns[..idle.column], tune)
  }

  reaching = arrivals(layout)
  var idle = List<Placement>()
  for at, column in layout.columns {
    invariant every found in idle {
      0 <= found.column < at
        and found.gate.high < layout.lanes
        and is_idle(found.gate, layout.columns[..found.column], layout.lanes)
    }

    spec earlier = idle
    for place, gate in column.gates {
      invariant idle
        == earlier
          + column.gates[..place]
            .filter(it => is_idle(it, layout.columns[..at], layout.lanes))
            .map(it => Placement { column: at, gate: it })

      proof bit_bars.endings_show_idle(reaching[at], layout.columns[..at], layout.lanes, gate)
      if not reaching[at].any(bar => swaps(gate, bar)) { idle.push(Placement { column: at, gate }) }
    }
  }

  idle
}

spec fn idle_in(layout: Layout, at: Int) -> [Placement] {
  if not 0 <= at < layout.columns.size { return [] }
  layout.columns[at].gates
    .filter(gate => is_idle(gate, layout.columns[..at], layout.lanes))
    .map(gate => Placement { column: at, gate })
}

// A tune that made the gate swap would still do so once it was bleached from the paler piece up.
proof fn idle_in_any_colors(gate: Gate, earlier: [Column], tune: [Int]) {
  require gate.high < tune.size, is_idle(gate, earlier, tune.size)
  claim is_in_order(gate, through_columns(tune, earlier))

  spec cut = through_columns(tune, earlier)[gate.low]
  two_color.bleached_tune_has_a_number(tune, cut, tune.size)
  two_color.columns_ignore_bleach(earlier, tune, cut, tune.size)
}

// The gate that brings the layout nearest to sorting everything, or none if no gate would help.
pub fn suggest(layout: Layout) -> Placement? {
  // Taking the advice never costs a gate that's already there.
  claim if result is some(new) { has_room(layout, new.column, new.gate) }

  reaching = arrivals(layout)
  var best: Placement? = none, least = disorder(reaching[layout.columns.size])
  for at in 0..min(layout.columns.size + 1, max_columns) {
    later_gates = layout.columns[at..].flat_map(column => column.gates)
    for gate in open_gates(layout.columns.get(at) else Column(), layout.lanes) {
      through_new_gate = pass(reaching[at], [gate], layout.lanes)
      left = disorder(pass(through_new_gate, later_gates, layout.lanes))
      if left < least { (best, least) = (Placement { column: at, gate }, left) }
    }
  }

  best
}

// A layout is nearer to sorting if fewer bars can leave it, or else if their white is higher up.
fn disorder(endings: [u16]) -> (Int, Int) { (endings.size, -endings.sum(bar => Int(bar))) }

fn open_gates(column: Column, lanes: Int) -> List<Gate> {
  claim every gate in result {
    gate.high < lanes and column.gates.all(it => are_apart(it, gate))
  }

  var gates = List<Gate>()
  for low in 0..lanes {
    for high in low + 1..lanes {
      if column.is_free(low) and column.is_free(high) { gates.push(Gate { low, high }) }
    }
  }

  gates
}
