// Each perch has a note, so every scramble plays its own little tune.
import browser
import storage
import ./dance { Arrival }
import ./saves
import ./species { Perch }

// A pentatonic scale, so that any run of notes sounds well. It rises round the ring.
table pitch(perch: Perch) -> F64 {
  :left_eye    => 392.0
  :left_brow   => 440.0
  :left_crest  => 523.25
  :top         => 587.33
  :right_crest => 659.25
  :right_brow  => 783.99
  :right_eye   => 880.0
}

live wants_sound = storage.slot("crown-of-butterflies.sound", true)
pub live is_on = @wants_sound.value

// A browser allows sound only after a press, so this is made at the first blink.
var audio: AudioContext? = none

pub fn toggle() {
  @wants_sound.set(not @is_on)

  // Portraits and blinks that couldn't be saved are tried again at every save, and this is one.
  saves.write_pending()
}

pub fn blink() {
  if @is_on and @audio is none and window.supports("AudioContext") { @audio = AudioContext() }
  ring(196.0, 0.14)
}

// A landing rings out, and a visitor that's turned away only taps.
pub fn arrive(arrival: Arrival) {
  loudness = if arrival.visit.outcome is :turned_away(_) { 0.025 } else { 0.12 }
  ring(pitch(arrival.visit.perch), loudness)
}

pub fn fanfare() {
  for at, perch in Perch.all { ring(pitch(perch), 0.08, delay: 0.08 * F64(at)) }
}

fn ring(frequency: F64, loudness: F64, delay: F64 = 0.0) {
  if not @is_on { return }
  context = @audio else return
  start = context.current_time + delay
  tone = OscillatorNode(context, frequency: frequency, type: :sine)
  volume = GainNode(context, gain: 0.0)
  volume.gain.set_value_at_time(0.0, start)
  volume.gain.linear_ramp_to_value_at_time(loudness, start + 0.008)
  volume.gain.exponential_ramp_to_value_at_time(0.0005, start + 0.9)
  tone.connect(volume)
  volume.connect(context.destination)
  tone.start(start)
  tone.stop(start + 0.9)
}
