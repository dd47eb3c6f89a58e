import ./column { Lane }
import ./layout { LaneCount }
import ./samples { any_layout, four_lane_sorter, layout_of }

expect two_color.tune(4, 0b0110) == [1, 4, 4, 1]
expect two_color.tune(3, 0b001) == [3, 1, 1]
expect judge(four_lane_sorter()) == Verdict { tried: 16, defeats: [] }

test "without its last gate, the four-lane sorter fails if each half has one white piece" {
  layout = layout_of(4, [[(0, 1), (2, 3)], [(0, 2), (1, 3)]])
  expect judge(layout).defeats == [0b0101, 0b0110, 0b1001, 0b1010]
}

test "with no gates, only the tunes that already rise are sorted" {
  lanes: LaneCount = each(2, 7, 12)
  verdict = judge(Layout(lanes))
  expect verdict.tried - verdict.defeats.size == lanes + 1
}

fn orderings(size: Int) -> List<List<Int>> {
  if size == 0 { return [[]] }
  var all = List<List<Int>>()
  for shorter in orderings(size - 1) {
    for at in 0..size { all.push(shorter[..at] + [size] + shorter[at..]) }
  }

  all
}

type FewLanes = Int where 2 <= it <= 5

test "the verdict agrees with trying every full-color tune" (
  lanes: FewLanes,
  pairs: List<(Lane, Lane)>,
) {
  layout = any_layout(lanes, pairs)
  sorts_all = orderings(lanes).all(tune => layout.last_bar(tune) == tune.sorted())
  expect judge(layout).sorts_everything() == sorts_all
}
