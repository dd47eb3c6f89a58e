import random
import ./column { Gate, Lane, gate_between }
import ./layout { LaneCount, max_columns }
import ./samples { four_lane_sorter, layout_of }

test "gaps close and empty columns go, but a gate never passes one that shares a lane" {
  loose = layout_of(4, [[(0, 1)], [], [(2, 3)], [(0, 2)], [(1, 3)], [(1, 2)], []])
  expect pack(loose) == four_lane_sorter()
  stairs = layout_of(4, [[(0, 1)], [(1, 2)], [(2, 3)]])
  expect pack(stairs) == stairs
  expect pack(layout_of(2, [[], []])) == Layout(2)
}

test "a full board whose gates can't move stays as it is" {
  var layout = Layout(12)
  for _ in 0..max_columns {
    for low in 0..12 by 2 { expect layout.append(Gate { low, high: low + 1 }) }
  }

  expect pack(layout) == layout
}

// Pack's rule, as README.md gives it. Each lane remembers the last column that uses it, from 1.
fn packed_by_hand(layout: Layout) -> List<List<Gate>> {
  var columns = List<List<Gate>>(), last_used = [0; 12]
  for gate in layout.columns.flat_map(column => column.gates) {
    number = max(last_used[gate.low], last_used[gate.high]) + 1
    if number > columns.size { columns.push([]) }
    columns[number - 1].push(gate)
    last_used[gate.low] = number
    last_used[gate.high] = number
  }

  columns
}

test "packing follows its rule, keeps the last bar, and leaves nothing more to pack" (
  lanes: LaneCount,
  tries: List<(u8, Lane, Lane)>,
  seed: u16,
) {
  var layout = Layout(lanes)
  for _ in 0..max_columns { layout.insert_column(0) }
  for (at, a, b) in tries {
    if gate_between(a % lanes, b % lanes) is some(gate) { _ = layout.place(at % max_columns, gate) }
  }

  var tune = List.filled_by(lanes, lane => lane + 1), dice = random.new(seed)
  dice.shuffle(edit tune)
  packed = pack(layout)
  expect packed.columns.map(column => column.gates) == packed_by_hand(layout)
  expect packed.last_bar(tune) == layout.last_bar(tune)
  expect pack(packed) == packed
}
