test "a paler piece always rings higher, in every scale" {
  for scale in Scale.all {
    for piece in 1..12 { expect scale.frequency(piece) < scale.frequency(piece + 1) }
  }
}

fn hertz(scale: Scale, pieces: [Int]) -> List<F64> {
  pieces.map(piece => scale.frequency(piece).round())
}

test "the scales are in tune" {
  expect hertz(:major, [1, 2, 3, 4, 5, 6, 7, 8])
    == [392.0, 440.0, 494.0, 523.0, 587.0, 659.0, 740.0, 784.0]
  expect hertz(:pentatonic, [4, 6, 12]) == [587.0, 784.0, 1760.0]
  expect hertz(:dorian, [3, 7]) == [466.0, 698.0]
  expect hertz(:whole_tone, [4, 7]) == [554.0, 784.0]
}

fn loudest(tones: [Tone]) -> Tone { tones.max_by(tone => tone.level) else panic("it's silent") }

test "a piece's loudest tone is its own pitch, whether it moved or not" {
  for scale in Scale.all {
    for piece in 1..=12 {
      for sound in [Sound.chime(piece), :refrain(piece)] {
        expect loudest(tones_of(sound, scale)).frequency == scale.frequency(piece)
      }
    }
  }
}

// The synthesizer would throw at a level or a decay of zero.
test "every sound can be heard, in every scale" {
  var sounds: List<Sound> = [:downbeat, :resolution, :clash]
  for lane in 0..12 {
    sounds.extend([:chime(lane + 1), :refrain(lane + 1), :click(lane)])
  }

  for scale in Scale.all {
    for sound in sounds {
      tones = tones_of(sound, scale)
      expect loudest(tones).level >= 0.1 and 60.0 < loudest(tones).frequency < 5000.0
      for tone in tones {
        expect 0.0 < tone.level < 0.3 and 20.0 < tone.frequency < 20_000.0
        expect tone.attack > 0.0 and tone.decay >= 0.01 and tone.delay >= 0.0
      }
    }
  }
}

// At the fastest tempo, a beat lasts 0.115 seconds.
test "a click is percussion: it comes at once, and is gone before the next beat" {
  tones = tones_of(:click(each(0..12)), :major)
  expect loudest(tones).frequency > 1000.0
  for tone in tones {
    expect tone.delay + tone.attack <= 0.002 and tone.decay <= 0.1
  }
}

test "a piece that moved is struck, and the refrain swells softly and rings on for longer" {
  piece = each(1..=12)
  (chime, refrain) = (tones_of(:chime(piece), :major), tones_of(:refrain(piece), :major))
  expect chime.all(tone => tone.attack <= 0.005) and refrain.all(tone => tone.attack >= 0.03)
  expect loudest(refrain).level < loudest(chime).level
  expect loudest(refrain).decay > loudest(chime).decay > 0.5
  expect chime.all(tone => tone.delay == 0.0) and refrain.all(tone => tone.delay == 0.0)
}

// The notes of a chord, as semitones above the keynote in any octave.
fn notes_in(sound: Sound, scale: Scale) -> List<Int> {
  var notes = List<Int>()
  for tone in tones_of(sound, scale) {
    note = (12.0 * (tone.frequency / 392.0).log2()).round().to_int_clamped(-99, 99).floor_mod(12)
    if not notes.has(note) { notes.push(note) }
  }

  notes.sorted()
}

test "a sorted song ends on the keynote's chord, and an unsorted one on a discord" {
  expect notes_in(:resolution, :major) == [0, 4, 7] and notes_in(:resolution, :dorian) == [0, 3, 7]
  expect notes_in(:clash, :major) == [0, 1, 6]
}
