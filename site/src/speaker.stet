// Lets you tune by ear. The static hisses, and gives way to a chord as the signal rises.
import browser
import random
import ./tuner

const chord_hertz: List<F64> = [220.0, 277.18, 329.63, 440.0]

data Speaker { context: AudioContext, hiss: GainNode, chord: GainNode }

// A browser allows sound only after a click or a key press, so this is made when it's switched on.
var speaker: Speaker? = none

pub var is_on = false

pub fn toggle() {
  if @speaker is none and window.supports("AudioContext") { @speaker = build() }
  @is_on = not @is_on and @speaker is not none
}

task follow_signal {
  restart on @is_on, tuner.strength

  playing = @speaker else return
  volume = if @is_on { 1.0 } else { 0.0 }
  clear = min(F64(tuner.strength) / 70.0, 1.0)
  now = playing.context.current_time
  playing.hiss.gain.set_target_at_time(volume * 0.07 * (1.0 - clear).powi(2), now, 0.05)
  playing.chord.gain.set_target_at_time(volume * 0.035 * clear.pow(1.5), now, 0.05)
}

fn build() -> Speaker {
  context = AudioContext()
  (hiss, chord) = (GainNode(context, gain: 0), GainNode(context, gain: 0))
  noise = AudioBufferSourceNode(context, buffer: white_noise(), loop_value: true)
  noise.connect(hiss)
  noise.start()
  for frequency in chord_hertz {
    tone = OscillatorNode(context, frequency: frequency, type: :sine)
    tone.connect(chord)
    tone.start()
  }

  hiss.connect(context.destination)
  chord.connect(context.destination)
  Speaker { context, hiss, chord }
}

// The low sample rate takes the edge off it, as a small loudspeaker would.
fn white_noise() -> AudioBuffer {
  var rng = random.new(0)
  samples = List.filled_by(32_000, _ => F32(2.0 * rng.float() - 1.0))
  buffer = AudioBuffer(length: samples.size, sample_rate: 8000)
  buffer.copy_to_channel(Float32Array(samples), 0)
  buffer
}
