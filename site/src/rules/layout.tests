import ./samples { four_lane_sorter, layout_of }

test "each column makes the next bar" {
  expect four_lane_sorter().bars([4, 2, 3, 1])
    == [[4, 2, 3, 1], [2, 4, 1, 3], [1, 3, 2, 4], [1, 2, 3, 4]]
  expect Layout(2).bars([2, 1]) == [[2, 1]]
}

test "a gate is refused if its lane is taken or missing, or if it would skip a column" {
  var layout = layout_of(4, [[(0, 1)]])
  expect not layout.place(0, Gate { low: 1, high: 2 })
  expect not layout.place(1, Gate { low: 2, high: 4 })
  expect not layout.place(2, Gate { low: 2, high: 3 })
  expect layout.place(0, Gate { low: 2, high: 3 }) and layout.place(1, Gate { low: 1, high: 2 })
  expect layout == layout_of(4, [[(0, 1), (2, 3)], [(1, 2)]])
}

test "an appended gate goes just after the last gate on its lanes" {
  var layout = layout_of(5, [[(0, 1)], [(1, 2)], [(0, 1)]])
  expect layout.append(Gate { low: 2, high: 3 })
  expect layout == layout_of(5, [[(0, 1)], [(1, 2)], [(0, 1), (2, 3)]])
}

test "a full layout takes no more columns, but its last column still takes gates" {
  var layout = Layout(4)
  for _ in 0..24 { expect layout.append(Gate { low: 0, high: 1 }) }
  expect not layout.append(Gate { low: 0, high: 1 })
  layout.insert_column(0)
  expect layout.columns.size == 24
  expect layout.place(23, Gate { low: 2, high: 3 })
}

test "columns and gates can be removed" {
  var layout = four_lane_sorter()
  layout.remove_gate(1, 3)
  layout.remove_column(0)
  layout.insert_column(1)
  expect layout == layout_of(4, [[(0, 2)], [], [(1, 2)]])
}

test "a lane takes its gates with it, and a column that was already empty stays" {
  layout = layout_of(4, [[(0, 1), (2, 3)], [], [(1, 3)], [(1, 2)]])
  expect layout.with_lanes(3) == layout_of(3, [[(0, 1)], [], [(1, 2)]])
  expect layout.with_lanes(5).columns == layout.columns
}

test "layouts match if each column has the same gates, in whatever order they were placed" {
  layout = layout_of(4, [[(0, 1), (2, 3)], [(1, 2)]])
  expect layout.matches(layout_of(4, [[(2, 3), (0, 1)], [(1, 2)]]))
  expect not layout.matches(layout_of(4, [[(0, 1), (2, 3)], [(1, 3)]]))
  expect not layout.matches(layout_of(4, [[(1, 2)], [(0, 1), (2, 3)]]))
  expect not layout.matches(layout_of(4, [[(0, 1), (2, 3)], [(1, 2)], []]))
  expect not layout.matches(layout.with_lanes(5))
}
