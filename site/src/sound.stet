// Makes the run's noises from plain tones.
import browser
import ./rules/noises { Noise }
import ./saved

// The posts ring up a major chord.
const bell_pitches = [523.25, 659.26, 783.99, 1046.5]

var audio: AudioContext? = none

// A browser allows sound only after a click or a key press, so this is called from one.
pub fn wake() {
  if @audio is none and window.supports("AudioContext") { @audio = AudioContext() }
}

pub fn play(noise: Noise) {
  if saved.notebook.is_muted { return }
  context = @audio else return
  match noise {
    :bell(post) => {
      pitch = bell_pitches[post % bell_pitches.size]
      tone(context, pitch, pitch, 0.16, 1.3)
      tone(context, pitch * 2.76, pitch * 2.76, 0.04, 0.5)
    }
    :thud => tone(context, 130.0, 50.0, 0.35, 0.25)
    :splash => for bubble in 0..5 {
      pitch = 140.0 + 90.0 * F64(bubble)
      tone(context, pitch, pitch * 3.0, 0.18, 0.16, delay: 0.07 * F64(bubble))
    }
  }
}

// The tone slides from one pitch to the other as it dies away.
fn tone(context: AudioContext, from: F64, to: F64, loudness: F64, seconds: F64, delay: F64 = 0.0) {
  start = context.current_time + delay
  wave = OscillatorNode(context)
  wave.frequency.set_value_at_time(from, start)
  wave.frequency.exponential_ramp_to_value_at_time(to, start + seconds)
  volume = GainNode(context)
  volume.gain.set_value_at_time(loudness, start)
  volume.gain.exponential_ramp_to_value_at_time(0.001, start + seconds)
  wave.connect(volume)
  volume.connect(context.destination)
  wave.start(start)
  wave.stop(start + seconds)
}
