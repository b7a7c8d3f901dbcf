// The ring of the hammer.
import browser

// A struck bar's overtones aren't whole multiples of its note. Each fades faster than the last.
const overtones: [F64; 4] = [1.0, 2.76, 5.4, 8.93]

pub var is_on = true
var audio: AudioContext? = none

pub fn toggle() {
  wake()
  @is_on = not @is_on
}

// A browser only allows sound after a click or a key press, so call this from a handler of one.
pub fn wake() {
  if @audio is none and window.supports("AudioContext") { @audio = AudioContext() }
}

// Soft metal swallows a blow with a thud, and hard metal rings higher and for longer. `hardness` is
// a percentage of the annealed metal's.
pub fn clang(hardness: Int) {
  context = @audio else return
  if not @is_on { return }
  ring = F64(hardness - 100).clamp(0.0, 100.0) / 100.0
  tone(context, 95.0, 0.35, 0.16)
  for k, overtone in overtones {
    rank = F64(k + 1)
    tone(context, (430.0 + ring * 190.0) * overtone, 0.11 / rank, (0.18 + ring * 1.1) / rank)
  }
}

fn tone(context: AudioContext, frequency: F64, loudness: F64, seconds: F64) {
  now = context.current_time
  (wave, volume) = (OscillatorNode(context, frequency: frequency), GainNode(context))
  volume.gain.set_value_at_time(loudness, now)
  volume.gain.exponential_ramp_to_value_at_time(0.0005, now + seconds)
  wave.connect(volume)
  volume.connect(context.destination)
  wave.start(now)
  wave.stop(now + seconds)
}
