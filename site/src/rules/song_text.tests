import ./samples { any_layout, four_lane_sorter }

expect read("cdab.abcd.acbd.bc") == Song.of([3, 4, 1, 2], four_lane_sorter())

test "empty columns survive being written and read" {
  text = each("ba", "ba.", "ba..ab..")
  expect read(text).map(song => write(song)) == text
}

test "a text that breaks a rule is refused" {
  expect read(each("", "a", "aa", "ac", "abcdefghijklm", "BA", "bé")) is none
  expect read(each("cab.a", "cab.aa", "cab.ad", "cab.abbc", "cab.abab", "cab.a-")) is none
}

test "a text may have 24 columns and no more" {
  expect read("ba" + ".ab".repeat(24)) is not none
  expect read("ba" + each(".ab", ".").repeat(25)) is none
}

test "any song reads back as it was written" (lanes: LaneCount, pairs: List<(Lane, Lane)>) {
  tune = List.filled_by(lanes, lane => (lane + 1) % lanes + 1)
  song = Song.of(tune, any_layout(lanes, pairs)) else panic("the tune has each piece")
  expect read(write(song)) == song
}

test "no text makes the reader panic" (text: Text) {
  _ = read(text)
  _ = read("cdab.{text}")
}
