// Plays the bars that are on the board. It reads them afresh on each beat, so a change is heard at
// once.
import ./rules/challenge
import ./sound/score { Playhead, Sound }
import ./sound/speaker { Speaker }
import ./sound/voices { Scale }
import ./studio
import ./tune_rack

// A tempo counts pairs of beats in a minute, as if each piece were an eighth note.
pub const slowest = 60
pub const fastest = 260
pub type Tempo = Int where slowest <= it <= fastest

pub var tempo: Tempo = 140
pub var scale = Scale.major
pub var is_looping = false
pub var is_muted = false

var position = Playhead {}

pub live is_playing = play.running
pub live playhead = if @is_playing { some(@position) } else { none }
pub live beat_seconds = 30.0 / F64(@tempo)

pub fn is_at(bar: Int, beat: Int?) -> Bool {
  @playhead is some(at) and at.bar == bar and at.beat == beat
}

pub fn set_tempo(tempo: Tempo) { @tempo = tempo }

pub fn set_scale(scale: Scale) { @scale = scale }

pub fn toggle_looping() { @is_looping = not @is_looping }

pub fn toggle_muted() { @is_muted = not @is_muted }

pub fn toggle_playing() {
  if @is_playing { stop() } else { play_own_tune() }
}

pub fn stop() { play.stop() }

pub fn play_own_tune() {
  studio.set_challenge(none)
  play(0)
}

pub fn play_challenge(number: Int) {
  studio.set_challenge(number)
  play(0)
}

pub fn play_next_challenge() {
  if challenge.next(studio.verdict, studio.challenge) is some(number) { play_challenge(number) }
}

// One time through the song. `challenge` is the sea's tune, if that's the one being played, and
// `due` is the time of the beat that it's at.
data Round { challenge: Int?, at: Playhead, due: F64, chord: Chord = :not_yet }

// The last chord has `sounded` for one revision of the song. It's `outdated` once Repeat has
// carried the round past a later change.
type Chord = not_yet | sounded(revision: Int) | outdated

type Next = beat(Playhead) | repeat | answer(challenge: Int) | end

pub action play(first_bar: Int) {
  restart if running

  Speaker.warm_up()
  var round = begin_round(first_bar)
  loop {
    sound_beat(edit round)
    round.due = await wait_a_beat(round.due)
    match what_follows(round) {
      :beat(at) => round.at = at
      :repeat => round = begin_round(0)
      :answer(number) => {
        studio.set_challenge(number)
        round = begin_round(0)
      }
      :end => return
    }
  }
}

// After each beat, this alone decides whether playing goes on, repeats, is answered or ends.
fn what_follows(round: Round) -> Next {
  if studio.challenge != round.challenge { return :end }
  if is_changed_since(round.chord) and not @is_looping { return :end }

  // A change may have taken away the bar that's playing.
  if score.beat_after(studio.bars, round.at) is some(at) {
    return if at.bar < studio.bars.size { :beat(at) } else { :end }
  }

  if @is_looping { return :repeat }

  // A tune that was heard to come out sorted may only have been lucky, and then the sea answers
  // with one that isn't. It doesn't while a piece is held, since that piece would leave the board.
  was_heard_sorted =
    round.challenge is none and round.chord is :sounded(_) and studio.layout.sorts(studio.song.tune)
  if not was_heard_sorted or tune_rack.is_piece_held() { return :end }
  if challenge.next(studio.verdict, none) is some(number) { :answer(number) } else { :end }
}

fn is_changed_since(chord: Chord) -> Bool {
  chord is :sounded(revision) and revision != studio.revision
}

fn begin_round(bar: Int) -> Round {
  Round { challenge: studio.challenge, at: Playhead { bar }, due: seconds_now() }
}

fn sound_beat(edit round: Round) {
  @position = round.at
  sounds = score.sounds_at(studio.bars, round.at)
  sound(sounds, round.due)
  if sounds.has(:resolution) or sounds.has(:clash) {
    round.chord = :sounded(studio.revision)
  } else if is_changed_since(round.chord) {
    round.chord = :outdated
  }
}

// Each beat is timed from when the last was due, so lateness doesn't add up. But a tab that was
// held up for longer carries on from now, and doesn't rush through the beats that it missed.
fn wait_a_beat(last_due: F64) -> F64 {
  now = seconds_now()
  due = max(last_due + @beat_seconds, now + @beat_seconds / 2.0)
  await sleep(Duration.from_ms(((due - now) * 1000.0).to_int_clamped(1, 1000)))
  due
}

// Answers a touch on the board, unless that would interrupt the song.
pub fn ring(touched: Sound) {
  if not @is_playing { sound([touched], seconds_now()) }
}

fn sound(sounds: [Sound], due: F64) {
  if not @is_muted and not sounds.is_empty() { Speaker.play(sounds, @scale, due) }
}

fn seconds_now() -> F64 { F64(Clock.monotonic_micros()) / 1_000_000.0 }
