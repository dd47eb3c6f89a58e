import ./verdict

test "every pattern sorts every tune" {
  lanes: LaneCount = each(2..=12)
  for pattern in Pattern.all {
    layout = pattern.layout(lanes)
    expect layout.lanes == lanes
    expect verdict.judge(layout).sorts_everything()
  }
}

test "the smooth pattern has the fewest gates" {
  lanes: LaneCount = each(2..=12)
  expect Pattern.smooth.layout(lanes).gate_count() == fewest_gates(lanes)
}

fn size_of(pattern: Pattern, lanes: LaneCount) -> (Int, Int) {
  layout = pattern.layout(lanes)
  (layout.gate_count(), layout.columns.size)
}

test "the patterns have the gates and columns that the textbooks give" {
  expect size_of(:slow_tide, 12) == (66, 21)
  expect size_of(:ripples, 12) == (66, 12)
  expect size_of(:currents, 12) == (41, 10)
  expect size_of(:currents, 8) == (19, 6)
}
