import ../rules/column { Lane }
import ../rules/layout { LaneCount }
import ../rules/samples { any_layout }

test "a swap clicks once, an unmoved piece is the refrain, and a sorted song resolves" {
  beats = all_beats([[3, 2, 1], [1, 2, 3]])
  expect beats[..4] == [[:chime(3), :downbeat], [:chime(2)], [:chime(1)], []]
  expect beats[4..8]
    == [[:chime(1), :click(0), :downbeat], [:refrain(2)], [:chime(3)], [:resolution]]
  expect beats.size == 14 and beats[8..].all(beat => beat.is_empty())
}

test "a song that ends unsorted clashes, even if it has no gates" {
  expect all_beats([[2, 1]])[..4] == [[:chime(2), :downbeat], [:chime(1)], [:clash], []]
}

fn piece_in(sound: Sound) -> Int? {
  match sound {
    :chime(piece) | :refrain(piece) => piece
    else => none
  }
}

test "every piece of every bar is heard, with a click for each swap" (
  lanes: LaneCount,
  pairs: List<(Lane, Lane)>,
  number: u16,
) {
  layout = any_layout(lanes, pairs)
  bars = layout.bars(List.filled_by(lanes, lane => (Int(number) >> lane) % 3))
  sounds = all_beats(bars).flat_map(beat => beat)
  expect sounds.filter_map(sound => piece_in(sound)) == bars.flat_map(bar => bar)

  var swaps = 0
  for at, column in layout.columns { swaps += column.gates.count(gate => gate.swaps(bars[at])) }
  expect sounds.count(sound => sound is :click(_)) == swaps
}
