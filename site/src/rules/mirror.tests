import ./samples { layout_of }

fn gate_of(low: Lane, high: Lane) -> Gate { Gate { low, high } }

expect twin_of(gate_of(0, 1), 8) == gate_of(6, 7)
expect twin_of(gate_of(5, 7), 8) == gate_of(0, 2)
expect twin_of(gate_of(0, 7), 8) == gate_of(0, 7)
expect twin_of(gate_of(0, 8), 12) == gate_of(3, 11)

test "a gate brings its twin into the same column, even a new one that fills the board" {
  var layout = Layout(4)
  for at in 0..24 {
    expect place(edit layout, at, gate_of(0, 2)) == :placed(gate_of(1, 3))
  }

  expect layout == layout_of(4, List.filled(24, [(0, 2), (1, 3)]))
}

test "a gate comes alone if it's its own twin, or its twin is already there" {
  var layout = layout_of(6, [[(0, 1)]])
  expect place(edit layout, 0, gate_of(2, 3)) == :untouched
  expect place(edit layout, 0, gate_of(4, 5)) == :untouched
  expect layout == layout_of(6, [[(0, 1), (2, 3), (4, 5)]])
}

test "a gate comes alone if another has either lane of its twin" {
  taken: Lane = each(4, 5)
  var layout = layout_of(6, [[(2, taken)]])
  expect place(edit layout, 0, gate_of(0, 1)) == :blocked(gate_of(4, 5), taken)
  expect layout == layout_of(6, [[(2, taken), (0, 1)]])
}

test "a gate on the middle lane leaves no room for its own twin" {
  var layout = Layout(5)
  expect place(edit layout, 0, gate_of(0, 2)) == :blocked(gate_of(2, 4), 2)
  expect place(edit layout, 1, gate_of(2, 3)) == :blocked(gate_of(1, 2), 2)
  expect layout == layout_of(5, [[(0, 2)], [(2, 3)]])
}

test "a gate that's refused brings no twin, though that has room" {
  var layout = layout_of(6, [[(1, 2)]])
  expect place(edit layout, 0, gate_of(0, 1)) is none
  expect layout == layout_of(6, [[(1, 2)]])
}

test "either end of either twin removes both, from that column alone" {
  var layout = layout_of(6, [[(0, 1), (2, 3), (4, 5)], [(0, 1), (4, 5)]])
  lane = each(0, 1, 4, 5)
  expect remove(edit layout, 0, lane)
    == :removed(if lane < 2 { gate_of(4, 5) } else { gate_of(0, 1) })
  expect layout == layout_of(6, [[(2, 3)], [(0, 1), (4, 5)]])
}

test "gates that only share lanes with the twin stay" {
  var layout = layout_of(6, [[(0, 1), (2, 4), (3, 5)]])
  expect remove(edit layout, 0, 0) == :untouched
  expect layout == layout_of(6, [[(2, 4), (3, 5)]])
}
