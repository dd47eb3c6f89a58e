import math { tau }
import test_tabs { becomes_true, open_tab }

with test_tabs

// How strongly a frequency sounds in a fifth of a second of a recording.
fn strength(file: [u8], from_seconds: F64, frequency: F64) -> F64 {
  first = (from_seconds * 44_100.0).to_int() else panic("the time is finite")
  var real = 0.0, imaginary = 0.0
  for at in first..first + 8820 {
    sample = F64(i16.wrap(file.le16(44 + 2 * at) else panic("the recording is too short")))
    real += sample * (tau * frequency * F64(at) / 44_100.0).cos()
    imaginary += sample * (tau * frequency * F64(at) / 44_100.0).sin()
  }

  real.hypot(imaginary)
}

// This listens to the real synthesizer. The pieces 1, 2 and 3 are G, A and either B or B flat.
test "the saved sound has each bar's pitches, in order and in time" {
  set_time_limit(120s)
  tab = open_tab("/#cab.ab.bc")
  (scale, third) = each(("Major", 493.9), ("Shanty", 466.2))
  tab.type("Scale", scale)
  tab.type("Tempo", "60")
  tab.click("Save the sound")
  expect becomes_true(60s, () => tab.downloads().size == 1)
  file = tab.downloads()[0]
  expect file.name == "sea-glass-song.wav"

  pitches = [392.0, 440.0, third]
  for bar, pieces in [[3, 1, 2], [1, 3, 2], [1, 2, 3]] {
    for beat, piece in pieces {
      start = F64(bar * 4 + beat) * 0.5 + 0.03
      expect [392.0, 440.0, 466.2, 493.9].max_by(pitch => strength(file.body, start, pitch))
        == pitches[piece - 1]
    }
  }
}
