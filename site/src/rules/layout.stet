// A layout is the lanes and their columns of gates. Each column turns one bar into the next.
import ./column { Column, Gate, are_apart, max_lanes, through_gates }

pub const min_lanes = 2

// The longest of the classic layouts, a bubble sort of twelve lanes, takes 21 columns.
pub const max_columns = 24

pub type LaneCount = Int where min_lanes <= it <= max_lanes

pub type Layout { pub readonly lanes: LaneCount, pub readonly columns: List<Column> }
  claim @columns.size <= max_columns
  claim every column in @columns { column.fits(@lanes) }

pub fn Layout.new(lanes: LaneCount) -> Layout { Layout { lanes, columns: [] } }

pub fn Layout.gate_count(self) -> Int { @columns.sum(column => column.gates.size) }

pub fn Layout.is_full(self) -> Bool { @columns.size == max_columns }

// Unlike `==`, this ignores the order in which a column's gates were placed, which nobody can see.
pub fn Layout.matches(self, other: Layout) -> Bool {
  @lanes == other.lanes and @columns.map(gates_from_bottom) == other.columns.map(gates_from_bottom)
}

fn gates_from_bottom(column: Column) -> List<Gate> { column.gates.sorted_by(gate => gate.low) }

pub fn Layout.gate_at(self, column: Int, lane: Int) -> Gate? {
  claim every gate: Gate {
    (result == gate)
      == (gates_in(self, column).has(gate) and (gate.low == lane or gate.high == lane))
  }

  (try @columns.get(column)).gate_at(lane)
}

// The claims on editing speak of the gates in each column. There are none past the last.
pub spec fn gates_in(layout: Layout, at: Int) -> [Gate] {
  if 0 <= at < layout.columns.size { layout.columns[at].gates } else { [] }
}

pub spec fn has_room(layout: Layout, at: Int, gate: Gate) -> Bool {
  gate.high < layout.lanes
    and 0 <= at <= layout.columns.size
    and at < max_columns
    and every other in gates_in(layout, at) { are_apart(other, gate) }
}

// The gate has joined that column, and nothing else has changed.
pub spec fn has_gained(before: Layout, after: Layout, at: Int, gate: Gate) -> Bool {
  after.columns.size == max(before.columns.size, at + 1)
    and gates_in(after, at) == gates_in(before, at) + [gate]
    and every other in 0..before.columns.size {
      other == at or after.columns[other] == before.columns[other]
    }
}

// Adds a gate to a column, or to a new one if `at` is just past the last. Returns false if there's
// no such place, or if one of the gate's lanes is taken there.
pub fn Layout.place(edit self, at: Int, gate: Gate) -> Bool {
  claim result == has_room(old self, at, gate)
  claim if result { has_gained(old self, self, at, gate) } else { identical(self, old self) }
  claim @lanes == old @lanes

  if gate.high >= @lanes or not 0 <= at <= @columns.size or at == max_columns { return false }
  if at < @columns.size { return @columns[at].add(gate) }

  var column = Column()
  _ = column.add(gate)
  @columns.push(column)
  true
}

// Adds a gate after every gate that uses one of its lanes, and as early as that allows.
pub fn Layout.append(edit self, gate: Gate) -> Bool {
  spec at = (old self).first_open_column(gate)
  claim result == (gate.high < @lanes and at < max_columns)
  claim if result { has_gained(old self, self, at, gate) } else { identical(self, old self) }
  claim @lanes == old @lanes

  @place(@first_open_column(gate), gate)
}

pub fn Layout.first_open_column(self, gate: Gate) -> Int {
  claim 0 <= result <= @columns.size
  claim every at in result..@columns.size { @columns[at].gates.all(it => are_apart(it, gate)) }
  claim result == 0 or @columns[result - 1].gates.any(it => not are_apart(it, gate))

  last_used = @columns.find_last_where(
    column => not column.is_free(gate.low) or not column.is_free(gate.high)
  )
  (last_used else -1) + 1
}

// Removes the gate that uses this lane of that column, if there is one.
pub fn Layout.remove_gate(edit self, at: Int, lane: Int) {
  claim gates_in(self, at)
    == gates_in(old self, at).filter(gate => gate.low != lane and gate.high != lane)
  claim @lanes == old @lanes and @columns.size == old @columns.size
  claim every other in 0..@columns.size { other == at or @columns[other] == (old @columns)[other] }

  if 0 <= at < @columns.size { @columns[at].clear_lane(lane) }
}

pub fn Layout.insert_column(edit self, at: Int) {
  claim @lanes == old @lanes
  claim if 0 <= at <= old @columns.size and old @columns.size < max_columns {
    @columns.size == old @columns.size + 1
      and @columns[at].gates.is_empty()
      and @columns[..at] + @columns[at + 1..] == old @columns
  } else {
    identical(self, old self)
  }

  if 0 <= at <= @columns.size and not @is_full() { @columns.insert(at, Column()) }
}

pub fn Layout.remove_column(edit self, at: Int) {
  claim @lanes == old @lanes
  claim if 0 <= at < old @columns.size {
    @columns == (old @columns)[..at] + (old @columns)[at + 1..]
  } else {
    identical(self, old self)
  }

  if 0 <= at < @columns.size { _ = @columns.remove(at) }
}

// Lanes come and go at the top. A gate goes with its lane, and so does a column that this empties.
pub fn Layout.with_lanes(self, lanes: LaneCount) -> Layout {
  claim result.lanes == lanes
  claim result.columns.map(column => column.gates)
    == @columns
      .filter(column => column.gates.is_empty() or column.gates.any(gate => gate.high < lanes))
      .map(column => column.gates.filter(gate => gate.high < lanes))

  // Adding lanes loses nothing.
  claim if lanes >= @lanes { result.columns == @columns }

  var columns = List<Column>()
  for column in @columns {
    kept = column.within(lanes)
    if column.gates.is_empty() or not kept.gates.is_empty() { columns.push(kept) }
  }

  Layout { lanes, columns }
}

// The tune itself, and then the bar that each column makes of the one before.
pub fn Layout.bars(self, tune: [Int]) -> List<List<Int>> {
  require tune.size == @lanes
  claim result.size == @columns.size + 1
  claim every at in 0..result.size { result[at] == through_columns(tune, @columns[..at]) }

  // Every bar contains exactly the same pieces of glass.
  claim every bar in result { is_permutation(bar, tune) }

  var bar: List<Int> = tune
  var bars: List<List<Int>> = [bar]
  for at, column in @columns {
    invariant bar == through_columns(tune, @columns[..at]) and is_permutation(bar, tune)

    bar = column.next_bar(bar)
    bars.push(bar)
  }

  bars
}

pub fn Layout.last_bar(self, tune: [Int]) -> List<Int> {
  require tune.size == @lanes
  claim result == through_columns(tune, @columns)

  @bars(tune)[@columns.size]
}

pub fn Layout.sorts(self, tune: [Int]) -> Bool {
  require tune.size == @lanes
  claim result == rises(through_columns(tune, @columns))

  is_rising(@last_bar(tune))
}

// Two pieces of one color are in order either way round.
pub fn is_rising(bar: [Int]) -> Bool {
  claim result == rises(bar)

  for lane in 1..bar.size {
    if bar[lane - 1] > bar[lane] { return false }
  }

  true
}

pub spec fn rises(bar: [Int]) -> Bool {
  every lane in 1..bar.size { bar[lane - 1] <= bar[lane] }
}

pub spec fn through_columns(tune: [Int], columns: [Column]) -> [Int] {
  claim result.size == tune.size

  last = columns.last() else return tune
  through_gates(through_columns(tune, columns[..columns.size - 1]), last.gates)
}
