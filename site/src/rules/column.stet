// Gates, and what a column of them does to a bar of glass.
//
// A bar lists the piece in each lane, from lane 0 at the bottom. A piece is a number, and a greater
// one is paler and rings higher.

pub const max_lanes = 12

pub type Lane = Int where 0 <= it < max_lanes

// A gate leaves the deeper of its two pieces in its low lane.
pub data Gate { low: Lane, high: Lane } where low < high

pub fn gate_between(a: Lane, b: Lane) -> Gate? {
  claim (result is none) == (a == b)
  claim if result is some(gate) { gate.touches(a) and gate.touches(b) }

  if a == b { return none }
  Gate { low: min(a, b), high: max(a, b) }
}

pub fn Gate.touches(self, lane: Int) -> Bool { lane == @low or lane == @high }

pub fn Gate.other_end(self, lane: Int) -> Lane {
  if lane == @low { @high } else { @low }
}

pub fn Gate.swaps(self, bar: [Int]) -> Bool { bar[@low] > bar[@high] }

pub type Column { pub readonly gates: List<Gate> }
  // No lane uses two gates in one column.
  claim every later in 0..@gates.size {
    every earlier in 0..later { are_apart(@gates[earlier], @gates[later]) }
  }

pub spec fn are_apart(a: Gate, b: Gate) -> Bool {
  a.low != b.low and a.low != b.high and a.high != b.low and a.high != b.high
}

pub fn Column.new() -> Column { Column { gates: [] } }

pub fn Column.gate_at(self, lane: Int) -> Gate? {
  claim every gate: Gate {
    (result == gate) == (@gates.has(gate) and (gate.low == lane or gate.high == lane))
  }

  @gates.first_where(gate => gate.touches(lane))
}

// The gate that moves the bar's piece out of this lane, if any does.
pub fn Column.swapping_gate(self, bar: [Int], lane: Int) -> Gate? {
  @gates.first_where(gate => gate.touches(lane) and gate.swaps(bar))
}

pub fn Column.is_free(self, lane: Int) -> Bool { @gates.all(gate => not gate.touches(lane)) }

pub fn Column.fits(self, lanes: Int) -> Bool { @gates.all(gate => gate.high < lanes) }

// Returns false if either of the gate's lanes is taken.
pub fn Column.add(edit self, gate: Gate) -> Bool {
  claim result == every other in old @gates { are_apart(other, gate) }
  claim @gates == if result { old @gates + [gate] } else { old @gates }

  if not (@is_free(gate.low) and @is_free(gate.high)) { return false }
  @gates.push(gate)
  true
}

// Removes the gate that uses this lane, if there is one.
pub fn Column.clear_lane(edit self, lane: Int) {
  claim @gates == (old @gates).filter(gate => not gate.touches(lane))

  @gates.retain(gate => not gate.touches(lane))
}

// The column without the gates that reach past the given number of lanes.
pub fn Column.within(self, lanes: Int) -> Column {
  claim result.gates == @gates.filter(gate => gate.high < lanes)

  Column { gates: @gates.filter(gate => gate.high < lanes) }
}

pub fn Column.next_bar(self, bar: [Int]) -> List<Int> {
  require @fits(bar.size)
  claim result == through_gates(bar, @gates)
  claim is_permutation(result, bar)
  claim every gate in @gates { has_ordered(gate, bar, result) }
  claim every gate in @gates { gate.swaps(bar) == (result[gate.low] != bar[gate.low]) }

  // The score relies on this, to click once for each swap.
  claim every lane in 0..bar.size {
    (result[lane] < bar[lane]) == @gates.any(gate => gate.low == lane and gate.swaps(bar))
  }

  claim every lane in 0..bar.size {
    if @is_free(lane) { result[lane] == bar[lane] }
  }

  var next: List<Int> = bar
  for at, gate in @gates {
    // No two gates share a lane, so each finds its pieces as they were in the bar.
    invariant every ahead in at..@gates.size {
      next[@gates[ahead].low] == bar[@gates[ahead].low]
        and next[@gates[ahead].high] == bar[@gates[ahead].high]
    }

    if gate.swaps(next) { next.swap(gate.low, gate.high) }
  }

  next
}

spec fn has_ordered(gate: Gate, before: [Int], after: [Int]) -> Bool {
  after[gate.low] == min(before[gate.low], before[gate.high])
    and after[gate.high] == max(before[gate.low], before[gate.high])
}

// The proofs reason with these two definitions, which the page never runs.
pub spec fn through_gate(bar: [Int], gate: Gate) -> [Int] {
  if gate.high >= bar.size { return bar }
  range_list(0, bar.size).map(lane => if lane == gate.low {
    min(bar[gate.low], bar[gate.high])
  } else if lane == gate.high {
    max(bar[gate.low], bar[gate.high])
  } else {
    bar[lane]
  })
}

pub spec fn through_gates(bar: [Int], gates: [Gate]) -> [Int] {
  claim result.size == bar.size

  last = gates.last() else return bar
  through_gate(through_gates(bar, gates[..gates.size - 1]), last)
}
