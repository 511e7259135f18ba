// The sounds of a move, which keep time with its animation.
import browser
import ../picture/draining { fizz_seconds, row_seconds }
import ../rules/game { Fall, Outcome }
import ./saved

pub live is_on = saved.is_sound_on

// A browser allows sound only after a click or a key press, so this is made for the first note.
var audio: AudioContext? = none

// These are pentatonic, so that any of them sound well together.
const scale = [523.25, 587.33, 659.25, 783.99, 880.0, 1046.5]

pub fn toggle() { saved.keep_sound(not @is_on) }

// A larger patch goes with a deeper blip, and each row of the fall rings a higher note.
pub fn play_move(move: Fall, outcome: Outcome) {
  blip = 900.0 / F64(move.patch.size + 2).sqrt()
  ring(0.0, blip, blip * 2.2, 0.14)
  for row in 0..draining.longest_drop(move) {
    pitch = scale[min(row, scale.size - 1)]
    ring(fizz_seconds + row_seconds * (F64(row) + 0.7), pitch, pitch, 0.35)
  }

  end = draining.duration(move)
  match outcome {
    :playing => {}
    :cleared => for i, pitch in scale { ring(end + 0.08 * F64(i), pitch, pitch, 1.0) }
    :popped => ring(end, 700.0, 50.0, 0.22)
  }
}

fn ring(delay: F64, from: F64, to: F64, length: F64) {
  if not @is_on { return }
  Speaker.start_note(delay, from, to, length)
}

// This is a port so that a test can listen.
pub port Speaker {
  // The note slides from one pitch to another as it fades. Its delay and length are in seconds.
  start_note(delay: F64, from: F64, to: F64, length: F64)
}

pub data WebAudio {}

pub WebAudio is Speaker {
  fn start_note(self, delay: F64, from: F64, to: F64, length: F64) {
    start_oscillator(delay, from, to, length)
  }
}

fn start_oscillator(delay: F64, from: F64, to: F64, length: F64) {
  if @audio is none and window.supports("AudioContext") { @audio = AudioContext() }
  context = @audio else return

  start = context.current_time + delay
  tone = OscillatorNode(context, type: :sine)
  tone.frequency.set_value_at_time(from, start)
  tone.frequency.exponential_ramp_to_value_at_time(to, start + length)
  volume = GainNode(context)
  volume.gain.set_value_at_time(0.001, start)
  volume.gain.exponential_ramp_to_value_at_time(0.12, start + 0.01)
  volume.gain.exponential_ramp_to_value_at_time(0.001, start + length)
  tone.connect(volume)
  volume.connect(context.destination)
  tone.start(start)
  tone.stop(start + length)
}
