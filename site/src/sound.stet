// Every sound is made on the spot, so there's nothing to download.
import browser
import ./art/vowel { Expression, Vowel }
import ./rules/game { Game }

// A browser allows sound only after a click or a key press, so this is made for the first one.
var audio: AudioContext? = none

// Makes the noise for whatever has just happened in the game.
pub fn announce(game: Game) {
  if @audio is none and window.supports("AudioContext") { @audio = AudioContext() }
  context = @audio else return

  match game.news {
    :picked if game.picked is some(seat) => {
      pitch = if game.lab.roll.is_pupil(seat) { 240.0 } else { 130.0 }
      say(context, Expression.of(game.lab.words[seat]), pitch)
    }
    :swapped(_) => {
      glide(context, 180.0, 1400.0, 0.6)
      glide(context, 1400.0, 180.0, 0.6)
      if game.lab.is_solved() { ring_bell(context) }
    }
    news if news.is_bad() => glide(context, 150.0, 100.0, 0.3)
    :went_back(_) | :crossed_out(_) => {
      glide(context, 600.0, 300.0, 0.15)
      if game.lab.is_solved() { ring_bell(context) }
    }
    else => {}
  }
}

// The two resonances of the mouth, in hertz, that tell one vowel from another.
table formants(vowel: Vowel) -> [F64; 2] {
  :a => [800.0, 1250.0]
  :e => [530.0, 1900.0]
  :i => [300.0, 2400.0]
  :o => [500.0, 850.0]
  :u => [320.0, 750.0]
}

// A voice slides from the word's first vowel to its last.
fn say(context: AudioContext, expression: Expression, pitch: F64) {
  (start, end) = (context.current_time, context.current_time + 0.4)
  voice = OscillatorNode(context, frequency: pitch, type: :sawtooth)
  voice.frequency.set_value_at_time(pitch, start)
  voice.frequency.linear_ramp_to_value_at_time(pitch * 1.2, end)
  volume = envelope(context, 0.25, start, end)
  for at, formant in formants(expression.eyes) {
    mouth = BiquadFilterNode(context, type: :bandpass)
    mouth.q.value = 6.0
    mouth.frequency.set_value_at_time(formant, start)
    mouth.frequency.linear_ramp_to_value_at_time(formants(expression.mouth)[at], start + 0.25)
    voice.connect(mouth)
    mouth.connect(volume)
  }

  voice.start(start)
  voice.stop(end)
}

fn glide(context: AudioContext, from: F64, to: F64, seconds: F64) {
  start = context.current_time
  tone = OscillatorNode(context, type: :triangle)
  tone.frequency.set_value_at_time(from, start)
  tone.frequency.exponential_ramp_to_value_at_time(to, start + seconds)
  tone.connect(envelope(context, 0.07, start, start + seconds))
  tone.start(start)
  tone.stop(start + seconds)
}

// It waits for the last swap to land.
fn ring_bell(context: AudioContext) {
  for at, frequency in [523.25, 659.25, 783.99, 1046.5] {
    start = context.current_time + 0.75 + F64(at) * 0.13
    tone = OscillatorNode(context, frequency: frequency)
    tone.connect(envelope(context, 0.08, start, start + 0.8))
    tone.start(start)
    tone.stop(start + 0.8)
  }
}

// A way to the speakers that fades in and out, since a sudden start or stop would click.
fn envelope(context: AudioContext, loudness: F64, start: F64, end: F64) -> GainNode {
  volume = GainNode(context, gain: 0.0)
  volume.gain.set_value_at_time(0.0, start)
  volume.gain.linear_ramp_to_value_at_time(loudness, start + 0.02)
  volume.gain.linear_ramp_to_value_at_time(0.0, end)
  volume.connect(context.destination)
  volume
}
