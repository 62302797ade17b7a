// A thud for each knock and a chime for each scrap, so that a chain plays a tune as it grows.
import browser
import storage
import ./burst { Burst }
import ./drift { ticks_a_second }

// These are the steps of a pentatonic scale, in semitones, so any notes sound well together.
const scale = [0, 2, 4, 7, 9, 12, 14, 16, 19, 21, 24, 26, 28]
const lowest_pitch = 261.63
const most_notes_at_once = 3

live muted = storage.slot("muted", false)
pub live is_on = not @muted.value

var audio: AudioContext? = none

pub fn toggle() {
  @muted.set(@is_on)
  wake()
}

// A browser allows sound only if this is first called for a click or a key press.
pub fn wake() {
  if @is_on and @audio is none and window.supports("AudioContext") { @audio = AudioContext() }
}

pub fn play(bursts: [Burst]) {
  context = @audio else return
  if not @is_on { return }
  for burst in bursts[..min(bursts.size, most_notes_at_once)] {
    if burst.is_knock() { thud(context) } else { chime(context, burst) }
  }
}

fn thud(context: AudioContext) {
  Tone { from: 170.0, to: 45.0, seconds: 0.22, loudness: 0.5 }.play(context)
  Tone { from: 620.0, to: 240.0, seconds: 0.05, loudness: 0.15 }.play(context)
}

// Each link of a chain is a step higher. A slow burst rings on, a doubled one shimmers, and one
// that's inside out slides up to its note.
fn chime(context: AudioContext, burst: Burst) {
  shape = burst.shape
  pitch = lowest_pitch * F64(2).pow(F64(scale[burst.inherited.size % scale.size]) / 12.0)
  seconds = min(F64(shape.lifetime()) / F64(ticks_a_second), 3.0)
  from = if shape.is_inside_out { pitch * 0.7 } else { pitch }
  Tone { from, to: pitch, seconds, loudness: 0.07 }.play(context)
  overtone = pitch * (if shape.hearts.size > 1 { 1.008 } else { 3.0 })
  Tone { from: overtone, to: overtone, seconds: seconds / 2.0, loudness: 0.025 }.play(context)
}

// A tone slides quickly from one pitch to another, in hertz, and then dies away.
data Tone { from: F64, to: F64, seconds: F64, loudness: F64 }

fn Tone.play(self, context: AudioContext) {
  now = context.current_time
  wave = OscillatorNode(context)
  wave.frequency.set_value_at_time(@from, now)
  wave.frequency.exponential_ramp_to_value_at_time(@to, now + min(@seconds, 0.15))
  volume = GainNode(context)
  volume.gain.set_value_at_time(0.0, now)
  volume.gain.linear_ramp_to_value_at_time(@loudness, now + 0.006)
  volume.gain.exponential_ramp_to_value_at_time(0.0005, now + @seconds)
  wave.connect(volume)
  volume.connect(context.destination)
  wave.start(now)
  wave.stop(now + @seconds)
}
