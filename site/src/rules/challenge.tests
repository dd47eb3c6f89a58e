import ./column { Lane }
import ./layout { LaneCount }
import ./samples { any_layout }
import ./song { Song }

expect in_full_color(Layout(5), 0b01001) == [5, 3, 2, 4, 1]

test "the liveliest tune comes first, and then the others in turn" {
  verdict = Verdict { tried: 16, defeats: [0b0001, 0b0101, 0b0110] }
  expect next(verdict, none) == 0b0101
  expect next(verdict, 0b0101) == 0b0110
  expect next(verdict, 0b0110) == 0b0001
  expect next(Verdict { tried: 16, defeats: [] }, each(none, 3)) is none
}

test "a tune in full color has one of each piece" (
  lanes: LaneCount,
  number: u16,
  pairs: List<(Lane, Lane)>,
) {
  layout = any_layout(lanes, pairs)
  expect Song.of(in_full_color(layout, number), layout) is not none
}
