import ./verdict

test "every pattern sorts every tune" {
  lanes: LaneCount = each(2..=12)
  for pattern in Pattern.all {
    layout = pattern.layout(lanes)
    expect layout.lanes == lanes
    expect verdict.judge(layout).sorts_everything()
  }
}

test "the smooth pattern has the fewest gates" {
  lanes: LaneCount = each(2..=12)
  expect Pattern.smooth.layout(lanes).gate_count() == fewest_gates(lanes)
}

// Without its top lane, each of these serves for one piece fewer.
table shortest_song(lanes: LaneCount) -> Str {
  2      => "ab.ab"
  3..=4  => "abcd.abcd.acbd.bc"
  5..=6  => "abcdef.afbdce.bcde.adcf.abcdef.bcde"
  7..=8  => "abcdefgh.acbdegfh.aebfcgdh.abcdefgh.cedf.bedg.bcdefg"
  9..=10 => "abcdefghij.abcfdgehij.agbicedjfh.acbdefgihj.abchdfegij.bcdefghi.bdcefhgi.cdefgh"
  else   => "abcdefghijkl.aibhcgdlekfj.acbedfgihkjl.abcjehfgkl.bdchejik.abcdefghijkl.bcdfgijk.cedgfihj.bcdefghijk"
}

test "the fewest columns can be reached" {
  lanes: LaneCount = each(2..=12)
  song = song_text.read(shortest_song(lanes)) else panic("the table holds valid songs")
  layout = song.layout.with_lanes(lanes)
  expect layout.columns.size == fewest_columns(lanes) and verdict.judge(layout).sorts_everything()
}

fn size_of(pattern: Pattern, lanes: LaneCount) -> (Int, Int) {
  layout = pattern.layout(lanes)
  (layout.gate_count(), layout.columns.size)
}

test "the patterns have the gates and columns that the textbooks give" {
  expect size_of(:slow_tide, 12) == (66, 21)
  expect size_of(:ripples, 12) == (66, 12)
  expect size_of(:currents, 12) == (41, 10)
  expect size_of(:currents, 8) == (19, 6)
}
