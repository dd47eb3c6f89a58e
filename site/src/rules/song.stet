// A song is what a beachcomber makes: a tune, and a layout for it to pass through.
import ./layout { LaneCount, Layout }

pub type Song { pub readonly tune: List<Int>, pub readonly layout: Layout }
  claim is_tune(@tune, @layout.lanes)

// A tune for n lanes has one of each piece from 1 to n, and nothing else.
pub spec fn is_tune(tune: [Int], lanes: Int) -> Bool {
  tune.size == lanes and every piece: Int {
    tune.count_of(piece) == if 1 <= piece <= lanes { 1 } else { 0 }
  }
}

fn has_each_piece(tune: [Int]) -> Bool {
  claim result == is_tune(tune, tune.size)

  for piece in 1..=tune.size {
    if not tune.has(piece) { return false }
  }

  // With every piece there, no room is left for a second of any, or for a stranger.
  prove every piece: Int {
    tune.count_of(piece) == if 1 <= piece <= tune.size { 1 } else { 0 }
  } by {
    pieces_take_room(tune, tune.size, piece)
  }

  true
}

proof fn pieces_take_room(tune: [Int], last: Int, other: Int) {
  require last >= 0, every piece in 1..=last { tune.has(piece) }
  decreases last
  claim tune.count(piece => 1 <= piece <= last or piece == other)
    >= last + tune.count_of(other) - if 1 <= other <= last { 1 } else { 0 }

  if last > 0 { pieces_take_room(tune, last - 1, other) }
}

// Returns none unless the tune has one of each piece for the layout's lanes.
pub fn Song.of(tune: [Int], layout: Layout) -> Song? {
  claim (result is not none) == is_tune(tune, layout.lanes)
  claim if result is some(song) { song.tune == tune and song.layout == layout }

  if tune.size != layout.lanes or not has_each_piece(tune) { return none }
  Song { tune, layout }
}

// A song with no gates, whose tune runs from the palest piece down to the deepest.
pub fn Song.falling(lanes: LaneCount) -> Song {
  Song.of(List.filled_by(lanes, lane => lanes - lane), Layout(lanes))
    else panic("a falling tune has one of each piece")
}

// Whether they have the same tune, and the same gates in each column.
pub fn Song.matches(self, other: Song) -> Bool {
  @tune == other.tune and @layout.matches(other.layout)
}

pub fn Song.with_tune(self, tune: [Int]) -> Song {
  require tune.size == @layout.lanes, has_each_piece(tune)
  claim result.tune == tune and result.layout == @layout

  Song { tune, layout: @layout }
}

pub fn Song.with_layout(self, layout: Layout) -> Song {
  require layout.lanes == @layout.lanes
  claim result.tune == @tune and result.layout == layout

  Song { tune: @tune, layout }
}

// The pieces that stay keep their order. New ones start in the middle, so they have some way to go.
pub fn Song.with_lanes(self, lanes: LaneCount) -> Song {
  claim result.layout == @layout.with_lanes(lanes)
  claim result.tune.filter(piece => piece <= @layout.lanes) == @tune.filter(piece => piece <= lanes)
  claim never panics

  var tune = @tune.filter(piece => piece <= lanes)
  proof count_of_lowest(@tune, lanes)
  prove is_tune(tune, tune.size)
  prove every piece in tune { piece <= @layout.lanes } by { count_of_positive(tune, piece) }
  proof filter_all(tune, piece => piece <= @layout.lanes)
  while tune.size < lanes {
    invariant is_tune(tune, tune.size) and min(lanes, @layout.lanes) <= tune.size <= lanes
    invariant tune.filter(piece => piece <= @layout.lanes) == @tune.filter(piece => piece <= lanes)

    tune.insert(tune.size / 2, tune.size + 1)
  }

  Song { tune, layout: @layout.with_lanes(lanes) }
}

proof fn count_of_lowest(tune: [Int], last: Int) {
  require is_tune(tune, tune.size), last >= 0
  decreases last
  claim tune.count(piece => piece <= last) == min(last, tune.size)

  // No piece is below the first, so none is counted before it.
  prove every piece in tune { piece >= 1 } by { count_of_positive(tune, piece) }

  if last > 0 {
    count_of_lowest(tune, last - 1)
    prove tune.count(piece => piece <= last)
      == tune.count(piece => piece <= last - 1) + tune.count_of(last)
  }
}
