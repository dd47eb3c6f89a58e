test "a paler piece always rings higher, in every scale" {
  for scale in Scale.all {
    for piece in 1..12 { expect scale.frequency(piece) < scale.frequency(piece + 1) }
  }
}

fn hertz(scale: Scale, pieces: [Int]) -> List<F64> {
  pieces.map(piece => scale.frequency(piece).round())
}

test "the scales are in tune" {
  expect hertz(:major, [1, 2, 3, 4, 5, 6, 7, 8])
    == [392.0, 440.0, 494.0, 523.0, 587.0, 659.0, 740.0, 784.0]
  expect hertz(:pentatonic, [4, 6, 12]) == [587.0, 784.0, 1760.0]
  expect hertz(:dorian, [3, 7]) == [466.0, 698.0]
  expect hertz(:whole_tone, [4, 7]) == [554.0, 784.0]
}

test "a piece's loudest tone is its own pitch, whether it moved or not" {
  sound: Sound = each(:chime(5), :refrain(5))
  expect tones_of(sound, :major).max_by(tone => tone.level)?.frequency == Scale.major.frequency(5)
}
