// Every sound is a tone or two, made as it's needed.
import browser
import storage
import ./rules/event { Event }
import ./rules/fabric { Fabric }

live muted = storage.slot("muted", false)
pub live is_muted = @muted.value

// A browser allows sound only after a click or a key press, so this is made for the first tone.
var audio: AudioContext? = none

pub fn toggle() { @muted.set(not @is_muted) }

// A tone that slides between two pitches, in hertz, as it dies away.
data Tone { from: F64, to: F64, seconds: F64, is_rough: Bool = false }

table landing_tone(fabric: Fabric) -> Tone {
  :plush    => Tone { from: 150.0, to: 55.0, seconds: 0.16 }
  :satin    => Tone { from: 900.0, to: 320.0, seconds: 0.14 }
  :corduroy => Tone { from: 95.0, to: 70.0, seconds: 0.13, is_rough: true }
  :rubber   => Tone { from: 130.0, to: 520.0, seconds: 0.32 }
  :felt     => Tone { from: 80.0, to: 50.0, seconds: 0.08 }
}

pub fn play(event: Event) {
  match event {
    :landed(landing) => sound(landing_tone(landing.fabric), landing.speed / 3500.0)
    :tore(_) => sound(Tone { from: 45.0, to: 170.0, seconds: 0.4, is_rough: true }, 0.5)
    :found(_) => chime([784.0, 1175.0])
    :reached_reel => chime([659.0])
    :mishap(_) => sound(Tone { from: 520.0, to: 160.0, seconds: 0.7 }, 0.2)
    :left_room => chime([523.0, 659.0, 784.0, 1047.0])
  }
}

pub fn sew() { chime([587.0, 740.0, 587.0, 880.0]) }

fn chime(pitches: [F64]) {
  for i, pitch in pitches {
    sound(Tone { from: pitch, to: pitch, seconds: 0.5 }, 0.1, delay: F64(i) * 0.09)
  }
}

fn sound(tone: Tone, loudness: F64, delay: F64 = 0.0) {
  if @is_muted { return }
  if @audio is none and window.supports("AudioContext") { @audio = AudioContext() }
  context = @audio else return
  (start, end) = (context.current_time + delay, context.current_time + delay + tone.seconds)

  wave = OscillatorNode(
    context,
    frequency: tone.from,
    type: if tone.is_rough { :sawtooth } else { :sine },
  )
  wave.frequency.set_value_at_time(tone.from, start)
  wave.frequency.exponential_ramp_to_value_at_time(tone.to, end)
  volume = GainNode(context)
  volume.gain.set_value_at_time(if tone.is_rough { loudness * 0.4 } else { loudness }, start)
  volume.gain.exponential_ramp_to_value_at_time(0.001, end)
  wave.connect(volume)
  volume.connect(context.destination)
  wave.start(start)
  wave.stop(end)
}
