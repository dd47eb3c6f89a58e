// Makes the sounds with Web Audio, in a room that echoes a little, with surf behind each bar.
import browser
import random
import ./score { Sound }
import ./voices { Scale, Tone, tones_of }

const echo_seconds = 2.2
const surf_seconds = 3.0

pub type Synth { context: BaseAudioContext, mix: GainNode, surf: AudioBuffer }

pub fn Synth.new(context: BaseAudioContext) -> Synth {
  mix = GainNode(context, gain: 0.8)
  echo = ConvolverNode(context, buffer: noise(context, echo_seconds, fade: 6.0))
  limiter = DynamicsCompressorNode(context, threshold: -8, knee: 6, ratio: 8, attack: 0.002)
  mix.connect(limiter)
  mix.connect(echo).connect(GainNode(context, gain: 0.35)).connect(limiter)
  limiter.connect(context.destination)
  Synth { context, mix, surf: noise(context, surf_seconds, fade: 0.0) }
}

// `time` is in seconds on the context's clock.
pub fn Synth.play(self, sounds: [Sound], scale: Scale, time: F64) {
  for sound in sounds {
    for tone in tones_of(sound, scale) { @ring(tone, time + tone.delay) }
    if sound == :downbeat { @wash(time) }
  }
}

fn Synth.ring(self, tone: Tone, start: F64) {
  end = start + tone.attack + tone.decay
  envelope = GainNode(@context, gain: 0)
  envelope.gain.set_value_at_time(0, start)
  envelope.gain.linear_ramp_to_value_at_time(tone.level, start + tone.attack)
  envelope.gain.exponential_ramp_to_value_at_time(tone.level / 1000.0, end)

  oscillator = OscillatorNode(@context, frequency: tone.frequency)
  oscillator.connect(envelope).connect(@mix)
  oscillator.start(start)
  oscillator.stop(end)
}

// A wave runs up the sand and draws back.
fn Synth.wash(self, start: F64) {
  envelope = GainNode(@context, gain: 0)
  envelope.gain.set_value_at_time(0, start)
  envelope.gain.linear_ramp_to_value_at_time(0.05, start + surf_seconds / 3.0)
  envelope.gain.linear_ramp_to_value_at_time(0, start + surf_seconds)

  source = AudioBufferSourceNode(@context, buffer: @surf)
  source
    .connect(BiquadFilterNode(@context, type: :lowpass, frequency: 800))
    .connect(envelope)
    .connect(@mix)
  source.start(start)
}

// Stereo noise, which falls by a factor of e as many times as `fade` says.
fn noise(context: BaseAudioContext, seconds: F64, fade: F64) -> AudioBuffer {
  length = (seconds * context.sample_rate).to_int() else panic("a sample rate is a finite number")
  buffer = context.create_buffer(2, length, context.sample_rate)
  var dice = random.new(1)
  for channel in 0..2 {
    var samples = List<F32>()
    for at in 0..length {
      samples.push(F32((dice.float() * 2.0 - 1.0) * (-fade * F64(at) / F64(length)).exp()))
    }

    buffer.copy_to_channel(samples, channel)
  }

  buffer
}
