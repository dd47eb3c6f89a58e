// Two-color bars as numbers, with a bit set for each white lane. Advice uses them for speed, and
// they're proved here to go through gates just as the glass does.
import ./column { Column, Gate, Lane, through_gate, through_gates }
import ./layout { LaneCount, Layout, through_columns }
import ./two_color { green, numbered }

pub fn swaps(gate: Gate, bar: u16) -> Bool { ((bar >> gate.low) & ~(bar >> gate.high) & 1) == 1 }

inline fn after_gate(bar: u16, gate: Gate) -> u16 {
  if swaps(gate, bar) { bar ^ (1 << gate.low) ^ (1 << gate.high) } else { bar }
}

// The different bars that come out when these ones go through the gates.
pub fn pass(bars: [u16], gates: [Gate], lanes: Int) -> List<u16> {
  claim every start in bars { result.has(after_gates(start, gates)) }
  claim every end in result { bars.any(start => after_gates(start, gates) == end) }

  var is_seen = List.filled(2.pow(lanes), false), passed = List<u16>()
  for start in bars {
    var bar = start
    for at, gate in gates {
      invariant bar == after_gates(start, gates[..at])

      bar = after_gate(bar, gate)
    }

    if not is_seen[bar] { passed.push(bar) }
    is_seen[bar] = true
  }

  passed
}

// The bars that can reach each column, and then those that can leave the last one.
pub fn arrivals(layout: Layout) -> List<List<u16>> {
  claim result.size == layout.columns.size + 1
  claim every at in 0..result.size {
    are_all_endings(result[at], layout.columns[..at], layout.lanes)
  }

  var all: List<List<u16>> = [List.filled_by(two_color.count(layout.lanes), number => u16(number))]
  for at, column in layout.columns {
    invariant all.size == at + 1

    all.push(pass(all[at], column.gates, layout.lanes))
  }

  all
}

// No two-color tune makes the gate swap, once it has been through the earlier columns.
pub spec fn is_idle(gate: Gate, earlier: [Column], lanes: Int) -> Bool {
  every number in 0..2.power(lanes) {
    is_in_order(gate, through_columns(numbered(number, lanes, lanes), earlier))
  }
}

pub spec fn is_in_order(gate: Gate, bar: [Int]) -> Bool {
  gate.high < bar.size and bar[gate.low] <= bar[gate.high]
}

pub spec fn after_gates(bar: u16, gates: [Gate]) -> u16 {
  last = gates.last() else return bar
  after_gate(after_gates(bar, gates[..gates.size - 1]), last)
}

spec fn after_columns(bar: u16, columns: [Column]) -> u16 {
  last = columns.last() else return bar
  after_gates(after_columns(bar, columns[..columns.size - 1]), last.gates)
}

// These are the bars that two-color tunes become, with none missing and none extra.
pub spec fn are_all_endings(bars: [u16], columns: [Column], lanes: Int) -> Bool {
  (every start: u16 {
    if start < 2.power(lanes) { bars.has(after_columns(start, columns)) }
  })
    and every end in bars {
      any start: u16 {
        start < 2.power(lanes) and after_columns(start, columns) == end
      }
    }
}

spec fn is_white(bar: u16, lane: Int) -> Bool { 0 <= lane < 16 and ((bar >> lane) & 1) == 1 }

// The bar of glass that the bits stand for.
spec fn glass_of(bar: u16, lanes: Int) -> [Int] {
  range_list(0, lanes).map(lane => if is_white(bar, lane) { lanes } else { green })
}

proof fn digits_are_bits(bar: u16, size: Int, white: Int, lane: Int) {
  require 0 <= lane < size <= 16
  decreases lane
  claim numbered(bar, size, white)[lane] == if is_white(bar, lane) { white } else { green }

  if lane > 0 { digits_are_bits(bar / 2, size - 1, white, lane - 1) }
}

proof fn gate_moves_bits(bar: u16, gate: Gate, lane: Lane) {
  claim swaps(gate, bar) == (is_white(bar, gate.low) and not is_white(bar, gate.high))
  claim is_white(after_gate(bar, gate), lane)
    == (is_white(bar, lane) != (swaps(gate, bar) and gate.touches(lane)))
}

// It makes no difference whether the bits are read as glass before the gates or after them.
proof fn gates_move_bits(bar: u16, gates: [Gate], lanes: LaneCount) {
  require every gate in gates { gate.high < lanes }
  claim glass_of(after_gates(bar, gates), lanes) == through_gates(glass_of(bar, lanes), gates)

  if gates.last() is some(last) {
    gates_move_bits(bar, gates[..gates.size - 1], lanes)
    spec before = after_gates(bar, gates[..gates.size - 1])
    prove every lane in 0..lanes {
      glass_of(after_gate(before, last), lanes)[lane]
        == through_gate(glass_of(before, lanes), last)[lane]
    } by {
      gate_moves_bits(before, last, lane)
    }
  }
}

proof fn columns_move_bits(bar: u16, columns: [Column], lanes: LaneCount) {
  require every column in columns { column.fits(lanes) }
  claim glass_of(after_columns(bar, columns), lanes)
    == through_columns(numbered(bar, lanes, lanes), columns)

  if columns.last() is some(last) {
    columns_move_bits(bar, columns[..columns.size - 1], lanes)
    gates_move_bits(after_columns(bar, columns[..columns.size - 1]), last.gates, lanes)
  } else {
    prove every lane in 0..lanes {
      numbered(bar, lanes, lanes)[lane] == glass_of(bar, lanes)[lane]
    } by {
      digits_are_bits(bar, lanes, lanes, lane)
    }
  }
}

pub proof fn endings_show_idle(bars: [u16], columns: [Column], lanes: LaneCount, gate: Gate) {
  require are_all_endings(bars, columns, lanes), gate.high < lanes
  require every column in columns { column.fits(lanes) }
  claim is_idle(gate, columns, lanes) == not bars.any(bar => swaps(gate, bar))

  prove every start: u16 {
    swaps(gate, after_columns(start, columns))
      != is_in_order(gate, through_columns(numbered(start, lanes, lanes), columns))
  } by {
    columns_move_bits(start, columns, lanes)
    gate_moves_bits(after_columns(start, columns), gate, 0)
  }
}
