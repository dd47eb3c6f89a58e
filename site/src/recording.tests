import math { tau }
import test_tabs { BrowserTab, becomes_true, css, open_tab }
import ./visitor { bar }

with test_tabs

// How strongly a frequency sounds in a recording, over a fifth of a second unless told otherwise.
fn strength(file: [u8], from_seconds: F64, frequency: F64, samples: Int = 8820) -> F64 {
  first = (from_seconds * 44_100.0).to_int() else panic("the time is finite")
  var real = 0.0, imaginary = 0.0
  for at in first..first + samples {
    sample = F64(i16.wrap(file.le16(44 + 2 * at) else panic("the recording is too short")))
    real += sample * (tau * frequency * F64(at) / 44_100.0).cos()
    imaginary += sample * (tau * frequency * F64(at) / 44_100.0).sin()
  }

  real.hypot(imaginary)
}

// This listens to the real synthesizer. The pieces 1, 2 and 3 are G, A and either B or B flat.
test "the saved sound has each bar's pitches, in order and in time" {
  set_time_limit(120s)
  tab = open_tab("/#cab.ab.bc")
  (scale, third) = each(("Major", 493.9), ("Shanty", 466.2))
  tab.type("Scale", scale)
  tab.type("Tempo", "60")
  tab.click("Save the sound")
  expect becomes_true(60s, () => tab.downloads().size == 1)
  file = tab.downloads()[0]
  expect file.name == "sea-glass-song.wav"

  pitches = [392.0, 440.0, third]
  for bar, pieces in [[3, 1, 2], [1, 3, 2], [1, 2, 3]] {
    for beat, piece in pieces {
      start = F64(bar * 4 + beat) * 0.5 + 0.03
      expect [392.0, 440.0, 466.2, 493.9].max_by(pitch => strength(file.body, start, pitch))
        == pitches[piece - 1]
    }
  }
}

// At the slowest tempo, a beat is half a second, and a bar of three pieces is two seconds.
fn save_slowly(tab: BrowserTab) -> List<u8> {
  tab.type("Tempo", "60")
  tab.click("Save the sound")
  expect becomes_true(60s, () => tab.downloads().size == 1)
  tab.downloads()[0].body
}

// The bars are 2 1 3 and 1 2 3. Only a pebble in lane A has 3,679 Hz, and only the refrain has the
// octave below its piece.
test "the saved sound has the click and the refrain, and lasts until its ending has died away" {
  set_time_limit(120s)
  file = save_slowly(open_tab("/#bac.ab"))
  click = strength(file, 2.0, 3679.0, samples: 882)
  for start in [0.0, 0.5, 1.0, 2.5, 3.0] {
    expect click > 10.0 * strength(file, start, 3679.0, samples: 882)
  }

  expect strength(file, 3.03, 246.9) > 10.0 * strength(file, 1.03, 246.9)
  expect F64(file.size - 44) / 2.0 / 44_100.0 == 14.0 * 0.5 + 2.5
}

test "the sea's tune is the one that's saved while it's on the board" {
  set_time_limit(120s)
  tab = open_tab("/#bac.ab")
  tab.click(css("button.defeat"))
  tab.click("Stop")
  expect bar(tab, 0) == "1 3 1"
  file = save_slowly(tab)
  for (start, pitch) in [(0.03, 392.0), (0.53, 493.9), (1.03, 392.0)] {
    expect [392.0, 440.0, 493.9].max_by(other => strength(file, start, other)) == pitch
  }
}
