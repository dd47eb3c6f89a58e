import ./samples { layout_of }

// Only green-white-green, which is tune 2, defeats these gates.
fn sample() -> Showing {
  Showing(Song.of([3, 1, 2], layout_of(3, [[(0, 2)], [(0, 1)]])) else panic("the sample is valid"))
}

test "the sea's tune is shown in place of the song's own" {
  var showing = sample()
  expect showing.bars() == [[3, 1, 2], [2, 1, 3], [1, 2, 3]] and showing.adopted() is none
  showing.set_challenge(2)
  expect showing.bars() == [[1, 3, 1], [1, 3, 1], [1, 3, 1]]
  expect showing.adopted()?.tune == [2, 3, 1]
}

// Tune 10 would have the same three lowest digits as tune 2.
test "a tune that's sorted, or that has no grain in the verdict, is no challenge" {
  var showing = sample()
  showing.set_challenge(2)
  showing.set_challenge(each(none, 5, 10, -2))
  expect showing == sample()
}
