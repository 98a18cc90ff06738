// Plops, creaks and splashes, which are made on the spot.
import browser
import random
import storage
import ./beats { Beat }

live muted = storage.slot("muted", false)
pub live is_on = not @muted.value

var audio: AudioContext? = none

pub fn toggle() { @muted.set(@is_on) }

// A browser allows sound only after a click or a key press, so one of those has to call this.
pub fn wake() {
  if @audio is none and window.supports("AudioContext") { @audio = AudioContext() }
}

pub fn play(beat: Beat) {
  context = speaker() else return
  match beat.kind {
    :reach => return
    :push | :rough_push => {
      // A deeper column makes a deeper plop.
      pitch = 300.0 - 36.0 * F64(beat.to.columns[beat.column].size)
      glide(context, pitch, 2.6 * pitch, delay: 0.32, length: 0.18)
      splash(context, delay: 0.32, length: 0.3)
    }
    :strain => {
      for creak in [0.0, 1.0, 2.0] {
        glide(
          context,
          330.0 + 90.0 * creak,
          480.0 + 120.0 * creak,
          delay: 0.15 * creak,
          length: 0.13,
        )
      }
    }
    :burst => {
      glide(context, 130.0, 700.0, delay: 0.05, length: 0.5)
      splash(context, delay: 0.1, length: 1.0)
    }
  }
}

pub fn fanfare() {
  context = speaker() else return
  for index, pitch in [392.0, 523.25, 659.25, 783.99] {
    glide(context, pitch, pitch, delay: 0.13 * F64(index), length: 0.6)
  }
}

fn speaker() -> AudioContext? {
  if @is_on { @audio } else { none }
}

fn glide(context: AudioContext, from: F64, to: F64, delay: F64, length: F64) {
  start = context.current_time + delay
  tone = OscillatorNode(context, type: :triangle)
  tone.frequency.set_value_at_time(from, start)
  tone.frequency.exponential_ramp_to_value_at_time(to, start + length)
  tone.connect(fading(context, start, length))
  tone.start(start)
  tone.stop(start + length)
}

fn splash(context: AudioContext, delay: F64, length: F64) {
  start = context.current_time + delay
  hiss = AudioBufferSourceNode(context, buffer: second_of_noise(context))
  muffler = BiquadFilterNode(context, type: :bandpass, frequency: 1400.0)
  hiss.connect(muffler)
  muffler.connect(fading(context, start, length))
  hiss.start(start)
  hiss.stop(start + length)
}

fn second_of_noise(context: AudioContext) -> AudioBuffer {
  rate = 22_050
  var rng = random.new(1)
  noise = context.create_buffer(1, rate, rate)
  noise.copy_to_channel(Float32Array(List.filled_by(rate, _ => F32(2.0 * rng.float() - 1.0))), 0)
  noise
}

fn fading(context: AudioContext, start: F64, length: F64) -> GainNode {
  volume = GainNode(context, gain: 0.0)
  volume.gain.set_value_at_time(0.001, start)
  volume.gain.exponential_ramp_to_value_at_time(0.2, start + 0.02)
  volume.gain.exponential_ramp_to_value_at_time(0.001, start + length)
  volume.connect(context.destination)
  volume
}
