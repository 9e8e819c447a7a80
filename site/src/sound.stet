// The line's twang and the birds' calls. They're off until someone asks for them.
import browser
import ./motion { mix }
import ./news { News }

pub var is_on = false

// A browser allows sound only after a click or a key press, so this is made when it's turned on.
var audio: AudioContext? = none

// A tone that slides from one pitch to another as it dies away.
data Tone { from: F64, to: F64, seconds: F64, volume: F64 }

pub fn toggle() {
  if @audio is none and window.supports("AudioContext") { @audio = AudioContext() }
  @is_on = not @is_on
}

// A tighter line sounds higher, and a longer pull louder.
pub fn twang(tautness: F64, pull: F64) {
  pitch = mix(75.0, 170.0, tautness)
  play(Tone { from: pitch * 1.15, to: pitch, seconds: 1.2, volume: min(pull / 350.0, 0.4) })
}

// A warbler's flight call is a thin rising "tseep", and a smaller bird's is higher.
pub fn call(news: News) {
  match news {
    :let_go(warbler, _, _) => {
      pitch = 5600.0 - 130.0 * F64(warbler.grams)
      play(Tone { from: pitch, to: pitch * 1.4, seconds: 0.16, volume: 0.07 })
    }
    :landed(_, _, _) => play(Tone { from: 3400.0, to: 2200.0, seconds: 0.05, volume: 0.05 })
  }
}

fn play(tone: Tone) {
  if not @is_on { return }
  context = @audio else return
  (start, end) = (context.current_time, context.current_time + tone.seconds)
  voice = OscillatorNode(context, type: :triangle)
  voice.frequency.set_value_at_time(tone.from, start)
  voice.frequency.exponential_ramp_to_value_at_time(tone.to, end)
  loudness = GainNode(context)
  loudness.gain.set_value_at_time(tone.volume, start)
  loudness.gain.exponential_ramp_to_value_at_time(0.001, end)
  voice.connect(loudness)
  loudness.connect(context.destination)
  voice.start(start)
  voice.stop(end)
}
