import ./column { Lane }
import ./layout { LaneCount }
import ./patterns { Pattern }
import ./samples { any_layout, four_lane_sorter, layout_of }
import ./verdict { judge }

expect suggest(four_lane_sorter()) is none

test "one missing gate is mended by one suggestion, wherever it was" {
  whole = Pattern.smooth.layout(8)
  for at, column in whole.columns {
    for gate in column.gates {
      var layout = copy whole
      layout.remove_gate(at, gate.low)
      placement = suggest(layout) else panic("a gate is missing")
      expect layout.place(placement.column, placement.gate)
      expect judge(layout).sorts_everything()
    }
  }
}

test "suggestions alone build a layout that sorts everything" {
  lanes: LaneCount = each(2..=12)
  var layout = Layout(lanes)
  while suggest(layout) is some(placement) { expect layout.place(placement.column, placement.gate) }
  expect judge(layout).sorts_everything()
}

// The claims would let `suggest` give up at any time, and the page would then blame a full board.
test "from any layout, suggestions go on until it sorts everything or the board is full" (
  lanes: LaneCount,
  pairs: List<(Lane, Lane)>,
) {
  var layout = any_layout(lanes, pairs)
  while suggest(layout) is some(placement) { expect layout.place(placement.column, placement.gate) }
  expect judge(layout).sorts_everything() or layout.is_full()
}

test "there's no suggestion when no place is left for a gate that would help" {
  expect suggest(layout_of(3, List.filled(24, [(0, 1)]))) is none
}

test "a gate is idle just when no two-color tune makes it swap" (
  lanes: LaneCount,
  pairs: List<(Lane, Lane)>,
) {
  layout = any_layout(lanes, pairs)
  songs =
    List.filled_by(two_color.count(lanes), number => layout.bars(two_color.tune(lanes, number)))
  idle = idle_gates(layout)
  for at, column in layout.columns {
    for gate in column.gates {
      expect idle.has(Placement { column: at, gate }) == songs.all(bars => not gate.swaps(bars[at]))
    }
  }
}

test "on the largest board, a gate that's repeated is idle, and the first of the two isn't" {
  for low in 0..11 {
    for high in low + 1..12 {
      expect idle_gates(layout_of(12, [[(low, high)], [(low, high)]]))
        == [Placement { column: 1, gate: Gate { low, high } }]
    }
  }
}
