// Saves the song that's on the board as a sound file, made by the synthesizer that plays it aloud.
import browser
import widgets/toasts
import ./player
import ./sound/score
import ./sound/synth { Synth }
import ./sound/wav
import ./studio

// This leaves time for the last chord to die away.
const tail_seconds = 2.5

pub action save() {
  skip if running

  samples = await render() catch _ {
    toasts.show("This browser couldn’t record the song.", kind: :error)
    return
  }

  Files.download(File([Uint8Array(wav.encode(samples))], "sea-glass-song.wav", type: "audio/wav"))
}

fn render() -> List<F32> {
  beats = score.all_beats(studio.bars)
  seconds = F64(beats.size) * player.beat_seconds + tail_seconds
  context = OfflineAudioContext(1, (seconds * F64(wav.sample_rate)).ceil(), wav.sample_rate)
  instrument = Synth(context)
  for beat, sounds in beats {
    instrument.play(sounds, player.scale, F64(beat) * player.beat_seconds)
  }

  recording = await context.start_rendering()
  recording.get_channel_data(0).list()
}
