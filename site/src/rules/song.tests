import ./samples { four_lane_sorter }

fn sample() -> Song {
  Song.of([3, 4, 1, 2], four_lane_sorter()) else panic("the sample is valid")
}

test "a tune needs exactly one of each piece" {
  tune: List<Int> = each([1, 2, 3], [1, 2, 3, 4, 5], [1, 2, 2, 4], [0, 1, 2, 3], [1, 2, 3, 5])
  expect Song.of(tune, four_lane_sorter()) is none
}

test "pieces come and go without disturbing the others" {
  expect sample().with_lanes(3).tune == [3, 1, 2]
  expect sample().with_lanes(6).tune == [3, 4, 6, 5, 1, 2]
  expect sample().with_lanes(12).with_lanes(4) == sample()
}
