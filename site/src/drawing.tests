import ./rules/samples { any_layout, layout_of }

expect lane_y(0, 4) == 87.5 and lane_y(3, 4) == 12.5
expect lane_at(74.0, 4) == 1 and lane_at(76.0, 4) == 0 and lane_at(-10.0, 4) == 3
expect lane_at(each(-30.0, 130.0), 4) is none

test "gates share a track only if they don't overlap" (pairs: List<(Lane, Lane)>) {
  for column in any_layout(12, pairs).columns {
    tracks = Tracks.of(column)
    for a in column.gates {
      for b in column.gates {
        if a != b and tracks.x(a) == tracks.x(b) { expect a.high < b.low or b.high < a.low }
      }
    }
  }
}

test "no gate passes within a track's width of a free peg" (pairs: List<(Lane, Lane)>) {
  for column in any_layout(12, pairs).columns {
    tracks = Tracks.of(column)
    for gate in column.gates {
      for lane in gate.low..gate.high {
        if column.is_free(lane) {
          expect (tracks.x(gate) - 50.0).abs() > 69.9 / F64(tracks.count())
        }
      }
    }
  }
}

test "a trail changes lanes only where its gate swaps" {
  column = layout_of(4, [[(0, 1), (2, 3)]]).columns[0]
  expect trail(column, [2, 1, 3, 4], 0) == "M 0 87.50 H 0 C 50 87.50 50 62.50 100 62.50 H 100"
  expect trail(column, [2, 1, 3, 4], 2) == "M 0 37.50 H 100"
}
