// What the board is showing: a song, and perhaps a tune of the sea's in place of the song's own.
import ./challenge { in_full_color, is_recoloring }
import ./layout { Layout, rises, through_columns }
import ./song { Song }
import ./two_color { numbered }
import ./verdict { is_defeat, judge }

// `challenge` is the number of the sea's tune. Only this file can change either field.
pub type Showing { pub readonly song: Song, pub readonly challenge: Int? }
  // The sea's tune always defeats the layout that's on the board with it.
  claim if @challenge is some(number) { defeats(@song.layout, number) }

fn defeats(layout: Layout, number: Int) -> Bool {
  claim result == (0 <= number < 2.power(layout.lanes) and is_defeat(layout, number))

  0 <= number < two_color.count(layout.lanes)
    and not layout.sorts(two_color.tune(layout.lanes, number))
}

pub fn Showing.new(song: Song) -> Showing {
  claim result.song == song and result.challenge is none

  Showing { song, challenge: none }
}

// Any tune that the verdict lists is accepted. Anything else brings back the song's own.
pub fn Showing.set_challenge(edit self, number: Int?) {
  claim @song == old @song
  claim @challenge
    == if number is some(it) and judge(@song.layout).defeats.has(it) { number } else { none }

  @challenge = if number is some(it) and defeats(@song.layout, it) { number } else { none }
}

// A challenge stays while the gates are being worked on, and only for as long as it defeats them.
pub fn Showing.set_song(edit self, song: Song) {
  spec stays =
    song.tune == old @song.tune and old @challenge is some(it) and is_defeat(song.layout, it)
  claim @song == song
  claim @challenge == if stays { old @challenge } else { none }

  challenge = if song.tune == @song.tune { @challenge } else { none }
  self = Showing(song)
  @set_challenge(challenge)
}

pub fn Showing.bars(self) -> List<List<Int>> {
  spec lanes = @song.layout.lanes
  spec tune = if @challenge is some(number) { numbered(number, lanes, lanes) } else { @song.tune }
  claim result.size == @song.layout.columns.size + 1
  claim every at in 0..result.size {
    result[at] == through_columns(tune, @song.layout.columns[..at])
  }

  claim every bar in result { is_permutation(bar, result[0]) }

  // The sea is never seen to lose: the last bar of its tune is out of order.
  claim @challenge is none or not rises(result[result.size - 1])
  claim never panics

  layout = @song.layout
  layout.bars(@challenge.map(number => two_color.tune(layout.lanes, number)) else @song.tune)
}

// The song with the sea's tune for its own, in full color.
pub fn Showing.adopted(self) -> Song? {
  claim (result is none) == (@challenge is none)
  claim if result is some(song) {
    song.layout == @song.layout and not rises(through_columns(song.tune, song.layout.columns))
  }

  claim if result is some(song) and @challenge is some(number) { is_recoloring(song.tune, number) }
  claim never panics

  @song.with_tune(in_full_color(@song.layout, try @challenge))
}
