// Plays the bars that are on the board. It reads them afresh on each beat, so a change is heard at
// once.
import ./rules/challenge
import ./sound/score { Playhead, Sound }
import ./sound/speaker { Speaker }
import ./sound/voices { Scale }
import ./studio
import ./tune_rack

// A tempo counts pairs of beats in a minute, as if each piece were an eighth note.
pub const slowest = 60
pub const fastest = 260
pub type Tempo = Int where slowest <= it <= fastest

pub var tempo: Tempo = 140
pub var scale = Scale.major
pub var is_looping = false
pub var is_muted = false

var position = Playhead {}

pub live is_playing = play.running
pub live playhead = if @is_playing { some(@position) } else { none }
pub live beat_seconds = 30.0 / F64(@tempo)

pub fn is_at(bar: Int, beat: Int?) -> Bool {
  @playhead is some(at) and at.bar == bar and at.beat == beat
}

pub fn set_tempo(tempo: Tempo) { @tempo = tempo }

pub fn set_scale(scale: Scale) { @scale = scale }

pub fn toggle_looping() { @is_looping = not @is_looping }

pub fn toggle_muted() { @is_muted = not @is_muted }

pub fn toggle_playing() {
  if @is_playing { stop() } else { play_own_tune() }
}

pub fn stop() { play.stop() }

pub fn play_own_tune() {
  studio.set_challenge(none)
  play(0)
}

pub fn play_challenge(number: Int) {
  studio.set_challenge(number)
  play(0)
}

pub fn play_next_challenge() {
  if challenge.next(studio.verdict, studio.challenge) is some(number) { play_challenge(number) }
}

pub action play(first_bar: Int) {
  restart if running

  Speaker.warm_up()
  var ending = await perform(first_bar)
  while ending != :cut_short and (@is_looping or (ending == :heard and answer_with_challenge())) {
    ending = await perform(0)
  }
}

// A song that reaches its end has been `heard` only if its last chord sounded for the song as it
// now stands. A change can skip that chord, or come after it.
type Ending = cut_short | unheard | heard

// A tune that came out sorted may only have been lucky, and then the sea answers with one that
// isn't. But that would take the tune's pieces off the board, so it doesn't while one is held.
fn answer_with_challenge() -> Bool {
  if tune_rack.is_piece_held() { return false }
  if studio.challenge is not none or not studio.layout.sorts(studio.song.tune) { return false }
  studio.set_challenge(challenge.next(studio.verdict, none))
  studio.challenge is not none
}

// It's cut short if its bar or its challenge leaves the board, or if the song changes after the
// last chord and Repeat is off.
fn perform(first_bar: Int) -> Ending {
  playing = studio.challenge
  var at = Playhead { bar: first_bar }
  var due = seconds_now()
  var revision_at_chord: Int? = none
  while at.bar < studio.bars.size and studio.challenge == playing {
    @position = at
    sounds = score.sounds_at(studio.bars, at)
    if sounds.has(:resolution) or sounds.has(:clash) { revision_at_chord = studio.revision }
    sound(sounds, due)
    due = await wait_a_beat(due)
    if revision_at_chord is some(revision) and revision != studio.revision {
      if not @is_looping { return :cut_short }
      revision_at_chord = none
    }

    at = score.beat_after(studio.bars, at) else {
      if studio.challenge != playing { return :cut_short }
      return if revision_at_chord is none { :unheard } else { :heard }
    }
  }

  :cut_short
}

// Each beat is timed from when the last was due, so lateness doesn't add up. But a tab that was
// held up for longer carries on from now, and doesn't rush through the beats that it missed.
fn wait_a_beat(last_due: F64) -> F64 {
  now = seconds_now()
  due = max(last_due + @beat_seconds, now + @beat_seconds / 2.0)
  await sleep(Duration.from_ms(((due - now) * 1000.0).to_int_clamped(1, 1000)))
  due
}

// Answers a touch on the board, unless that would interrupt the song.
pub fn ring(touched: Sound) {
  if not @is_playing { sound([touched], seconds_now()) }
}

fn sound(sounds: [Sound], due: F64) {
  if not @is_muted and not sounds.is_empty() { Speaker.play(sounds, @scale, due) }
}

fn seconds_now() -> F64 { F64(Clock.monotonic_micros()) / 1_000_000.0 }
