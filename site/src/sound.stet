// A soft note for each beat. The page is silent until someone taps.
import browser
import ./pond { Voice }

// Both tunes are pentatonic, so any two notes agree. They're in semitones above middle C.
const call_tune = [0, 2, 4, 7, 9, 7, 4, 2]
const answer_tune = [19, 16, 14, 12, 14, 16, 19, 21]
const middle_c = 261.63

// Every note of the answer is above all of the call's, and within two octaves of middle C.
claim every low in call_tune {
  every high in answer_tune { 0 <= low < high <= 24 }
}

pub var is_muted = false
var audio: AudioContext? = none

// A browser allows sound only once a person has pressed something.
pub fn wake() {
  if @audio is none and window.supports("AudioContext") { @audio = AudioContext() }
}

// A finger's press doesn't count until it's lifted, so its first note has to be let out then.
pub action resume() {
  restart if running

  context = @audio else return
  await context.resume() catch _ { return }
}

pub fn toggle() {
  @is_muted = not @is_muted
  wake()
}

// Sounds a strider's first, second or later beat.
pub fn play(voice: Voice, index: Int) {
  context = @audio else return
  if @is_muted { return }
  semitones = if voice == :call { call_tune[index] } else { answer_tune[index] }
  pitch = middle_c * (F64(semitones) / 12.0).exp2()
  now = context.current_time

  // The pitch slides up at first, as a drop of water's does.
  tone = OscillatorNode(context, type: :sine)
  tone.frequency.set_value_at_time(pitch * 0.8, now)
  tone.frequency.exponential_ramp_to_value_at_time(pitch, now + 0.03)
  volume = GainNode(context)
  volume.gain.set_value_at_time(0.0, now)
  volume.gain.linear_ramp_to_value_at_time(0.12, now + 0.005)
  volume.gain.exponential_ramp_to_value_at_time(0.001, now + 0.7)
  tone.connect(volume)
  volume.connect(context.destination)
  tone.start(now)
  tone.stop(now + 0.7)
}
