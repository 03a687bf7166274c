// Lets you tune by ear. The static hisses, and gives way to a chord as the signal rises.
import browser
import random
import ./signal { Score }
import ./tuner

const chord_hertz: List<F64> = [220.0, 277.18, 329.63, 440.0]

// A test listens in the browser's place.
pub port Loudspeaker {
  // It's false if the browser has no sound.
  start() -> Bool
  play(hiss: F64, chord: F64)
}

pub var is_on = false

pub fn toggle() { @is_on = not @is_on and Loudspeaker.start() }

task follow_signal {
  restart on @is_on, tuner.strength

  (hiss, chord) = loudness(@is_on, tuner.strength)
  Loudspeaker.play(hiss, chord)
}

// The hiss's, and the chord's.
fn loudness(is_switched_on: Bool, strength: Score) -> (F64, F64) {
  volume = if is_switched_on { 1.0 } else { 0.0 }
  clear = min(F64(strength) / 70.0, 1.0)
  (volume * 0.07 * (1.0 - clear).powi(2), volume * 0.035 * clear.pow(1.5))
}

data Speaker { context: AudioContext, hiss: GainNode, chord: GainNode }

// A browser allows sound only after a click or a key press, so this is made when it's switched on.
var built: Speaker? = none

pub data WebAudio {}

pub WebAudio is Loudspeaker {
  fn start(self) -> Bool { start_audio() }
  fn play(self, hiss: F64, chord: F64) { set_gains(hiss, chord) }
}

fn start_audio() -> Bool {
  if @built is none and window.supports("AudioContext") { @built = build() }
  @built is not none
}

fn set_gains(hiss: F64, chord: F64) {
  playing = @built else return
  now = playing.context.current_time
  playing.hiss.gain.set_target_at_time(hiss, now, 0.05)
  playing.chord.gain.set_target_at_time(chord, now, 0.05)
}

fn build() -> Speaker {
  context = AudioContext()
  (hiss, chord) = (GainNode(context, gain: 0), GainNode(context, gain: 0))
  noise = AudioBufferSourceNode(context, buffer: white_noise(), loop_value: true)
  noise.connect(hiss)
  noise.start()
  for frequency in chord_hertz {
    tone = OscillatorNode(context, frequency: frequency, type: :sine)
    tone.connect(chord)
    tone.start()
  }

  hiss.connect(context.destination)
  chord.connect(context.destination)
  Speaker { context, hiss, chord }
}

// The low sample rate takes the edge off it, as a small loudspeaker would.
fn white_noise() -> AudioBuffer {
  var rng = random.new(0)
  samples = List.filled_by(32_000, _ => F32(2.0 * rng.float() - 1.0))
  buffer = AudioBuffer(length: samples.size, sample_rate: 8000)
  buffer.copy_to_channel(Float32Array(samples), 0)
  buffer
}
