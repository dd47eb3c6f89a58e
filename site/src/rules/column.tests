fn column_of(pairs: [(Lane, Lane)]) -> Column {
  var column = Column()
  for (low, high) in pairs { expect column.add(Gate { low, high }) }
  column
}

expect gate_between(5, 2) == Gate { low: 2, high: 5 }
expect gate_between(3, 3) is none

test "a gate swaps its pieces only if they're out of order" {
  column = column_of([(0, 3), (1, 2)])
  expect column.next_bar([5, 1, 4, 2, 3]) == [2, 1, 4, 5, 3]
  expect column.next_bar([1, 1, 1, 1, 1]) == [1, 1, 1, 1, 1]
}

test "gates may cross, but may not share a lane" {
  var column = column_of([(0, 2), (1, 3)])
  expect not column.add(Gate { low: 2, high: 4 })
  expect not column.add(Gate { low: 0, high: 2 })
  column.clear_lane(2)
  expect column.gate_at(0) is none
  expect column.add(Gate { low: 2, high: 4 })
  expect column.gates == [Gate { low: 1, high: 3 }, Gate { low: 2, high: 4 }]
}
