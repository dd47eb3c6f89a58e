// A song is what a beachcomber makes: a tune, and a layout for it to pass through.
import ./layout { LaneCount, Layout }

// A tune of n pieces has each of the pieces from 1 to n.
pub type Song { pub readonly tune: List<Int>, pub readonly layout: Layout }
  claim @tune.size == @layout.lanes
  claim has_each_piece(@tune)

fn has_each_piece(tune: [Int]) -> Bool {
  claim result == every piece in 1..=tune.size { tune.has(piece) }

  for piece in 1..=tune.size {
    if not tune.has(piece) { return false }
  }

  true
}

// Returns none unless the tune has one of each piece for the layout's lanes.
pub fn Song.of(tune: [Int], layout: Layout) -> Song? {
  if tune.size != layout.lanes or not has_each_piece(tune) { return none }
  Song { tune, layout }
}

pub fn Song.with_tune(self, tune: [Int]) -> Song {
  Song.of(tune, @layout) else panic("a new tune has to use the same pieces")
}

pub fn Song.with_layout(self, layout: Layout) -> Song {
  require layout.lanes == @layout.lanes

  Song { tune: @tune, layout }
}

// The pieces that stay keep their order. New ones start in the middle, so they have some way to go.
pub fn Song.with_lanes(self, lanes: LaneCount) -> Song {
  var tune = @tune.filter(piece => piece <= lanes)
  while tune.size < lanes { tune.insert(tune.size / 2, tune.size + 1) }
  Song.of(tune, @layout.with_lanes(lanes)) else panic("each piece was kept or added once")
}
