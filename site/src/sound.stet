// The temple's sounds, which are all made here from tones and noise.
import browser
import random
import storage
import ./scene/playback { Cue }

live muted = storage.slot("muted", false, shows_notice: false)
pub live is_muted = @muted.value
pub live is_unsaved = @muted.has_failed

// A browser allows sound only after a click or a key press, and every cue follows one.
var audio: AudioContext? = none

// Each stone rings its own note of a pentatonic scale, and the door plays them all.
const notes = [392.0, 440.0, 523.25, 587.33, 659.25]

pub fn toggle() { @muted.set(not @is_muted) }

pub fn play(cue: Cue) {
  if @is_muted { return }
  if @audio is none and window.supports("AudioContext") { @audio = AudioContext() }
  context = @audio else return
  match cue {
    :footstep => rumble(context, cutoff: 900.0, volume: 0.12, seconds: 0.07)
    :tipped => rumble(context, cutoff: 130.0, volume: 0.9, seconds: 0.7)
    :scraped(_) => rumble(context, cutoff: 520.0, volume: 0.25, seconds: 0.3)
    :stopped(_) => {
      rumble(context, cutoff: 320.0, volume: 0.5, seconds: 0.2)
      ring(context, 70.0, seconds: 0.25)
    }
    :locked(index) => {
      rumble(context, cutoff: 1800.0, volume: 0.25, seconds: 0.08)
      ring(context, notes[index % notes.size], seconds: 1.4)
    }
    :opened => {
      rumble(context, cutoff: 180.0, volume: 0.7, seconds: 1.4)
      for index, note in notes {
        ring(context, note, seconds: 2.0, delay: 0.25 + 0.11 * F64(index))
      }
    }
  }
}

fn ring(context: AudioContext, frequency: F64, seconds: F64 = 1.0, delay: F64 = 0.0) {
  start = context.current_time + delay
  tone = OscillatorNode(context, frequency: frequency, type: :triangle)
  tone.connect(fading(context, 0.14, start, seconds))
  tone.start(start)
  tone.stop(start + seconds)
}

// Noise with its high notes taken out sounds like stone on stone.
fn rumble(context: AudioContext, cutoff: F64 = 400.0, volume: F64 = 0.3, seconds: F64 = 0.3) {
  start = context.current_time
  hiss = AudioBufferSourceNode(context, buffer: noise(context), loop_value: true)
  filter = BiquadFilterNode(context, type: :lowpass, frequency: cutoff)
  hiss.connect(filter)
  filter.connect(fading(context, volume, start, seconds))
  hiss.start(start)
  hiss.stop(start + seconds)
}

const hiss_rate = 8000
const hiss_samples: List<F32> = white_noise()

fn white_noise() -> List<F32> {
  var rng = random.new(1)
  List.filled_by(hiss_rate / 2, _ => F32(2.0 * rng.float() - 1.0))
}

fn noise(context: AudioContext) -> AudioBuffer {
  buffer = context.create_buffer(1, hiss_samples.size, hiss_rate)
  buffer.copy_to_channel(hiss_samples, 0)
  buffer
}

fn fading(context: AudioContext, volume: F64, start: F64, seconds: F64) -> GainNode {
  fader = GainNode(context)
  fader.gain.set_value_at_time(volume, start)
  fader.gain.exponential_ramp_to_value_at_time(0.001, start + seconds)
  fader.connect(context.destination)
  fader
}
