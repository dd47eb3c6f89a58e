// The page's loudspeaker. It's a port, so that a test can listen to what's played.
import browser
import ./score { Sound }
import ./synth { Synth }
import ./voices { Scale }

pub port Speaker {
  // Starting up takes a moment, so a song does this before it starts to keep time.
  warm_up()

  // `due` is the moment for the sounds, in seconds on the page's clock. It's now or just past.
  play(sounds: [Sound], scale: Scale, due: F64)
}

// Sounds are scheduled this many seconds ahead, so that a late timer doesn't upset the rhythm.
const lead = 0.05

data Output { context: AudioContext, synth: Synth }

// A browser allows sound only after a click or a key press, so this is made for the first note.
var output: Output? = none

// What to add to the page's clock to get the audio clock.
var clock_offset = 0.0

pub data BrowserSpeaker {}

pub BrowserSpeaker is Speaker {
  fn warm_up(self) { start_output() }

  fn play(self, sounds: [Sound], scale: Scale, due: F64) { play_aloud(sounds, scale, due) }
}

fn start_output() {
  if @output is none and window.supports("AudioContext") {
    context = AudioContext()
    @output = Output { context, synth: Synth(context) }
  }

  if @output is some(device) and device.context.state != :running { wake(device.context) }
}

fn play_aloud(sounds: [Sound], scale: Scale, due: F64) {
  // The synthesizer is given just these sounds. test/listen.mjs checks that they come out.
  claim before Synth.play(_, played, played_scale, _) { played == sounds and played_scale == scale }

  start_output()
  device = @output else return

  // The two clocks drift apart, and the audio clock stops whenever the device sleeps.
  now = device.context.current_time
  if not now < due + @clock_offset < now + 3.0 * lead { @clock_offset = now + lead - due }
  device.synth.play(sounds, scale, due + @clock_offset)
}

action wake(context: AudioContext) {
  overlap if running

  // A browser that refuses is asked again at the next note.
  await context.resume() catch _ { return }
}
