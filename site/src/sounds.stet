// The game's few noises, which are made on the spot. Every bar knocks alike, whatever it does.
import browser
import random
import ./keeping/keepsakes
import ./rules/assembly { Outcome }

var audio: AudioContext? = none

// A browser allows sound only after a press, and on a phone only once a finger has lifted. If it
// still refuses, the game is just silent.
pub action wake() {
  restart if running

  if keepsakes.is_muted { return }
  if @audio is none and window.supports("AudioContext") { @audio = AudioContext() }
  context = @audio else return
  await context.resume() catch _ {}
}

// Knocks that were asked for while sound was still refused would all play at once later.
pub fn knock() {
  if @audio?.state != :running { return }
  tone(210.0, delay: 0.0, length: 0.09)
  tone(470.0, delay: 0.0, length: 0.04)
}

pub fn react_to(outcome: Outcome) {
  match outcome {
    :folded => clatter()
    :stood(0) => for at, pitch in [523.25, 659.25, 783.99] {
      tone(pitch, delay: 0.11 * F64(at), length: 0.9)
    }
    :stood(late) => sigh(0.7 + 0.35 * F64(late))
  }
}

fn clatter() {
  for (delay, pitch) in [
    (0.3, 150.0), (0.42, 240.0), (0.55, 70.0), (0.6, 185.0), (0.72, 110.0), (0.9, 290.0),
  ] {
    tone(pitch, delay: delay, length: 0.2)
  }
}

fn speaker() -> AudioContext? {
  if keepsakes.is_muted { none } else { @audio }
}

fn tone(pitch: F64, delay: F64 = 0.0, length: F64 = 0.1) {
  context = speaker() else return
  start = context.current_time + delay
  wave = OscillatorNode(context, frequency: pitch, type: :triangle)
  wave.connect(swell(context, start, 0.004, length))
  wave.start(start)
  wave.stop(start + length)
}

// A sigh is a hiss whose pitch sinks.
fn sigh(length: F64) {
  context = speaker() else return
  start = context.current_time
  mouth = BiquadFilterNode(context, type: :bandpass, q: 1.6)
  mouth.frequency.set_value_at_time(1300.0, start)
  mouth.frequency.exponential_ramp_to_value_at_time(420.0, start + length)
  mouth.connect(swell(context, start, 0.25 * length, 1.8 * length))

  breath = AudioBufferSourceNode(context, buffer: hiss(context, 1.8 * length))
  breath.connect(mouth)
  breath.start(start)
}

fn hiss(context: AudioContext, length: F64) -> AudioBuffer {
  size = (length * context.sample_rate).to_int_clamped(1)
  var rng = random.new(1)
  buffer = context.create_buffer(1, size, context.sample_rate)
  buffer.copy_to_channel(Float32Array(List.filled_by(size, _ => F32(2.0 * rng.float() - 1.0))), 0)
  buffer
}

// A volume control that rises for `attack` seconds, and has died away after `length`.
fn swell(context: AudioContext, start: F64, attack: F64, length: F64) -> GainNode {
  volume = GainNode(context, gain: 0.0)
  volume.gain.set_value_at_time(0.0, start)
  volume.gain.linear_ramp_to_value_at_time(0.28, start + attack)
  volume.gain.exponential_ramp_to_value_at_time(0.001, start + length)
  volume.connect(context.destination)
  volume
}
