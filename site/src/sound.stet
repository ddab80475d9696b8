// The sounds, which are all made from plain tones.
import browser
import storage

live muted = storage.slot("muted", false)
pub live is_muted = @muted.value

// A browser allows sound only after a click or a key press, so this is made for the first one.
var audio: AudioContext? = none

pub fn toggle() { @muted.set(not @is_muted) }

pub fn twang() { play(:triangle, 140.0, 420.0, 0.14, 0.2) }

pub fn thud(force: F64) {
  play(:sine, 190.0, 55.0, 0.2, min(0.12 + force / 300.0, 0.6))
}

pub fn squelch() { play(:sawtooth, 360.0, 60.0, 0.3, 0.12) }
pub fn plop() { play(:sine, 260.0, 720.0, 0.1, 0.2) }

pub fn fanfare() {
  for index, pitch in [523.25, 659.25, 783.99, 1046.5] {
    play(:triangle, pitch, pitch, 0.5, 0.16, delay: F64(index) * 0.11)
  }
}

// Slides from one pitch to another while it fades.
fn play(wave: OscillatorType, from: F64, to: F64, seconds: F64, loudness: F64, delay: F64 = 0.0) {
  if @is_muted { return }
  if @audio is none and window.supports("AudioContext") { @audio = AudioContext() }
  context = @audio else return
  start = context.current_time + delay
  tone = OscillatorNode(context, type: wave)
  tone.frequency.set_value_at_time(from, start)
  tone.frequency.exponential_ramp_to_value_at_time(to, start + seconds)
  volume = GainNode(context)
  volume.gain.set_value_at_time(loudness, start)
  volume.gain.exponential_ramp_to_value_at_time(0.001, start + seconds)
  tone.connect(volume)
  volume.connect(context.destination)
  tone.start(start)
  tone.stop(start + seconds)
}
