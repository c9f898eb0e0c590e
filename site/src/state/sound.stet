import browser
import storage
import ../scene/cues { Cue }

live muted = storage.slot("muted", false)
pub live is_on = not @muted.value

var audio: AudioContext? = none

pub fn toggle() { @muted.set(@is_on) }

// A browser allows sound only if it's first asked for during a click or a key press.
pub fn prepare() {
  if @is_on and @audio is none and window.supports("AudioContext") { @audio = AudioContext() }
}

pub fn play(cue: Cue) {
  match cue {
    :thud(layer) => tone(230.0 + 50.0 * F64(layer), bend: 0.45, length: 0.18)
    :squeak => for n in 0..2 {
      tone(1900.0, bend: 1.4, length: 0.07, delay: 0.09 * F64(n), volume: 0.04)
    }
    :till => for n, pitch in [1319.0, 1760.0] { tone(pitch, delay: 0.08 * F64(n), volume: 0.07) }
    :ting => for n, pitch in [1568.0, 2093.0, 2637.0] {
      tone(pitch, delay: 0.06 * F64(n), volume: 0.04)
    }
    :fanfare => for n, pitch in [523.0, 659.0, 784.0, 1047.0] { tone(pitch, delay: 0.13 * F64(n)) }
  }
}

fn tone(pitch: F64, bend: F64 = 1.0, length: F64 = 0.6, delay: F64 = 0.0, volume: F64 = 0.16) {
  context = @audio else return
  if not @is_on { return }
  start = context.current_time + delay
  wave = OscillatorNode(context, type: :triangle)
  wave.frequency.set_value_at_time(pitch, start)
  wave.frequency.exponential_ramp_to_value_at_time(pitch * bend, start + length)
  fade = GainNode(context)
  fade.gain.set_value_at_time(volume, start)
  fade.gain.exponential_ramp_to_value_at_time(0.001, start + length)
  wave.connect(fade)
  fade.connect(context.destination)
  wave.start(start)
  wave.stop(start + length)
}
