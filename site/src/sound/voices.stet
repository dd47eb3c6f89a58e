// What each sound is made of. Every one is a handful of sine tones that swell and die away.
import ./score { Sound }

pub table Scale | title: Str {
  major         | "Major"
  pentatonic    | "Pentatonic"
  dorian        | "Shanty"
  whole_tone    | "Sea fog"
}

// The semitones from the keynote to each note of one octave.
table steps(scale: Scale) -> List<Int> {
  :major      => [0, 2, 4, 5, 7, 9, 11]
  :pentatonic => [0, 2, 4, 7, 9]
  :dorian     => [0, 2, 3, 5, 7, 9, 10]
  :whole_tone => [0, 2, 4, 6, 8, 10]
}

// This is the G above middle C, in hertz.
const keynote = 392.0

// Piece 1 is the keynote, and each paler piece is the next note of the scale.
pub fn Scale.frequency(self, piece: Int) -> F64 {
  octave = steps(self)
  semitones = (piece - 1) / octave.size * 12 + octave[(piece - 1) % octave.size]
  keynote * 2.0.pow(F64(semitones) / 12.0)
}

// The times are in seconds.
pub data Tone { frequency: F64, level: F64, decay: F64, attack: F64 = 0.003, delay: F64 = 0.0 }

pub fn tones_of(sound: Sound, scale: Scale) -> List<Tone> {
  match sound {
    :chime(piece) => struck_glass(scale.frequency(piece))
    :refrain(piece) => rubbed_glass(scale.frequency(piece))
    :click(lane) => pebble(1300.0 + 70.0 * F64(lane))
    :downbeat => drone(1.6)
    :resolution => rolled_chord(scale) + drone(3.5)
    :clash => sour_chord()
  }
}

// Glass rings with overtones that aren't harmonics, and the high ones fade first.
fn struck_glass(frequency: F64) -> List<Tone> {
  [
    Tone { frequency, level: 0.26, decay: 1.3 },
    Tone { frequency: frequency * 2.0, level: 0.05, decay: 0.7 },
    Tone { frequency: frequency * 2.76, level: 0.045, decay: 0.3 },
    Tone { frequency: frequency * 5.4, level: 0.025, decay: 0.1 },
  ]
}

// Two tones that are just out of tune waver, like a wet finger on a rim, over their lower octave.
fn rubbed_glass(frequency: F64) -> List<Tone> {
  [
    Tone { frequency, level: 0.11, attack: 0.05, decay: 1.7 },
    Tone { frequency: frequency + 3.0, level: 0.045, attack: 0.08, decay: 1.7 },
    Tone { frequency: frequency / 2.0, level: 0.08, attack: 0.05, decay: 1.2 },
  ]
}

fn pebble(frequency: F64) -> List<Tone> {
  [
    Tone { frequency: frequency * 0.17, level: 0.2, attack: 0.001, decay: 0.08 },
    Tone { frequency, level: 0.22, attack: 0.0005, decay: 0.04 },
    Tone { frequency: frequency * 1.59, level: 0.16, attack: 0.0005, decay: 0.03 },
    Tone { frequency: frequency * 2.83, level: 0.12, attack: 0.0005, decay: 0.02 },
  ]
}

fn drone(decay: F64) -> List<Tone> {
  [
    Tone { frequency: keynote / 4.0, level: 0.16, attack: 0.02, decay },
    Tone { frequency: keynote / 2.0, level: 0.05, attack: 0.02, decay },
  ]
}

fn rolled_chord(scale: Scale) -> List<Tone> {
  third = scale.frequency(3)
  var tones = List<Tone>()
  for place, frequency in [
    keynote,
    third,
    keynote * 1.5,
    keynote * 2.0,
    third * 2.0,
    keynote * 4.0,
  ] {
    tones.push(Tone { frequency, level: 0.11, decay: 3.2, delay: 0.1 + 0.07 * F64(place) })
  }

  tones
}

// These are a semitone and a tritone above the keynote, an octave down.
fn sour_chord() -> List<Tone> {
  [1.0, 1.059, 1.414].map(ratio => Tone {
    frequency: keynote * ratio / 2.0,
    level: 0.14,
    attack: 0.01,
    decay: 2.0,
    delay: 0.1,
  })
}
