// The ring of the hammer.
import browser

// A struck bar's overtones aren't whole multiples of its note. Each fades faster than the last.
const overtones: [F64; 4] = [1.0, 2.76, 5.4, 8.93]

pub data Tone { frequency: F64, loudness: F64, seconds: F64 }

// This is a port so that a test can listen.
pub port Speaker {
  play(tones: [Tone])
}

pub var is_on = true
var audio: AudioContext? = none

pub fn toggle() {
  wake()
  @is_on = not @is_on
}

// A browser only allows sound after a click or a key press, so call this from a handler of one.
pub fn wake() {
  if @audio is none and window.supports("AudioContext") { @audio = AudioContext() }
}

// Soft metal swallows a blow with a thud, and hard metal rings higher and for longer. `hardness` is
// a percentage of the annealed metal's.
pub fn clang(hardness: Int) {
  if not @is_on { return }
  ring = F64(hardness - 100).clamp(0.0, 100.0) / 100.0
  var tones: List<Tone> = [Tone { frequency: 95.0, loudness: 0.35, seconds: 0.16 }]
  for k, overtone in overtones {
    rank = F64(k + 1)
    tones.push(Tone {
      frequency: (430.0 + ring * 190.0) * overtone,
      loudness: 0.11 / rank,
      seconds: (0.18 + ring * 1.1) / rank,
    })
  }

  Speaker.play(tones)
}

pub data WebAudio {}

pub WebAudio is Speaker {
  fn play(self, tones: [Tone]) {
    for tone in tones { start(tone) }
  }
}

fn start(tone: Tone) {
  context = @audio else return
  now = context.current_time
  (wave, volume) = (OscillatorNode(context, frequency: tone.frequency), GainNode(context))
  volume.gain.set_value_at_time(tone.loudness, now)
  volume.gain.exponential_ramp_to_value_at_time(0.0005, now + tone.seconds)
  wave.connect(volume)
  volume.connect(context.destination)
  wave.start(now)
  wave.stop(now + tone.seconds)
}
