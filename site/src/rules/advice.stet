// Help with a layout: which gate to add next, and which gates do nothing. The verdict doesn't rely
// on any of this.
//
// For speed, a two-color bar is a number here, with a bit set for each white lane.
import ./column { Column, Gate }
import ./layout { Layout, max_columns }
import ./two_color

pub data Placement { column: Int, gate: Gate }

fn swaps(gate: Gate, bar: u16) -> Bool { ((bar >> gate.low) & ~(bar >> gate.high) & 1) == 1 }

// The different bars that come out when these ones go through the gates.
fn pass(bars: [u16], gates: [Gate], lanes: Int) -> List<u16> {
  var is_seen = List.filled(2.pow(lanes), false), passed = List<u16>()
  for start in bars {
    var bar = start
    for gate in gates {
      if swaps(gate, bar) { bar ^= (1 << gate.low) | (1 << gate.high) }
    }

    if not is_seen[bar] { passed.push(bar) }
    is_seen[bar] = true
  }

  passed
}

// The bars that can reach each column, and then those that can leave the last one.
fn arrivals(layout: Layout) -> List<List<u16>> {
  var all: List<List<u16>> = [List.filled_by(two_color.count(layout.lanes), number => u16(number))]
  for at, column in layout.columns { all.push(pass(all[at], column.gates, layout.lanes)) }
  all
}

// The gates that no tune ever makes swap.
pub fn idle_gates(layout: Layout) -> List<Placement> {
  reaching = arrivals(layout)
  var idle = List<Placement>()
  for at, column in layout.columns {
    for gate in column.gates {
      if not reaching[at].any(bar => swaps(gate, bar)) { idle.push(Placement { column: at, gate }) }
    }
  }

  idle
}

// The gate that brings the layout nearest to sorting everything, or none if no gate would help.
pub fn suggest(layout: Layout) -> Placement? {
  reaching = arrivals(layout)
  var best: Placement? = none, least = disorder(reaching[layout.columns.size])
  for at in 0..min(layout.columns.size + 1, max_columns) {
    later_gates = layout.columns[at..].flat_map(column => column.gates)
    for gate in open_gates(layout.columns.get(at) else Column(), layout.lanes) {
      through_new_gate = pass(reaching[at], [gate], layout.lanes)
      left = disorder(pass(through_new_gate, later_gates, layout.lanes))
      if left < least { (best, least) = (Placement { column: at, gate }, left) }
    }
  }

  best
}

// A layout is nearer to sorting if fewer bars can leave it, or else if their white is higher up.
fn disorder(endings: [u16]) -> (Int, Int) { (endings.size, -endings.sum(bar => Int(bar))) }

fn open_gates(column: Column, lanes: Int) -> List<Gate> {
  var gates = List<Gate>()
  for low in 0..lanes {
    for high in low + 1..lanes {
      if column.is_free(low) and column.is_free(high) { gates.push(Gate { low, high }) }
    }
  }

  gates
}
