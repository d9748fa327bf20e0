// The page's sounds. A move sounds the same whether or not it was a slip.
import browser
import icons { Icon }
import storage
import ./rules/stair { Side, Step }

live is_on = storage.slot("sound", true)

// A browser allows sound only after a click or a key press, so this is made for the first note.
var audio: AudioContext? = none

// A pentatonic scale, with a note for the bed and for each step above it.
const scale = [261.63, 293.66, 329.63, 392.0, 440.0, 523.25, 587.33, 659.26]

pub view Switch() {
  <button
    class="ghost icon"
    aria-label="Sound"
    aria-pressed={@is_on.value}
    on.click={@is_on.set(not @is_on.value)}
  >
    <Icon name={if @is_on.value { icons.volume_2 } else { icons.volume_x }}/>
  </button>
}

// One note for each step that a move sets foot on. The shadows are an octave lower.
pub fn footsteps(side: Side, steps: [Step], seconds_apart: F64) {
  for index, step in steps {
    pitch = if side == :sleepers { scale[step] } else { scale[step] / 2.0 }
    ring(pitch, seconds_apart * F64(index + 1), 0.9, 0.1)
  }
}

pub fn thud() {
  for pitch in [62.0, 87.0, 131.0] { ring(pitch, 0.0, 0.45, 0.2) }
}

pub fn sunrise() {
  for index, step in [0, 2, 3, 5, 7] { ring(scale[step], 0.3 + 0.16 * F64(index), 2.4, 0.07) }
}

fn ring(pitch: F64, delay: F64, length: F64, loudness: F64) {
  if @is_on.value { Speaker.ring(pitch, delay, length, loudness) }
}

// Every note goes through here, so that a test can listen.
pub port Speaker {
  ring(pitch: F64, delay: F64, length: F64, loudness: F64)
}

pub data BrowserSpeaker {}

pub BrowserSpeaker is Speaker {
  fn ring(self, pitch: F64, delay: F64, length: F64, loudness: F64) {
    chime(pitch, delay, length, loudness)
  }
}

fn chime(pitch: F64, delay: F64, length: F64, loudness: F64) {
  if @audio is none and window.supports("AudioContext") { @audio = AudioContext() }
  context = @audio else return
  begins = context.current_time + delay
  tone = OscillatorNode(context, frequency: pitch, type: :triangle)
  volume = GainNode(context, gain: 0.0)
  volume.gain.set_value_at_time(0.0, begins)
  volume.gain.linear_ramp_to_value_at_time(loudness, begins + 0.012)
  volume.gain.exponential_ramp_to_value_at_time(0.0005, begins + length)
  tone.connect(volume)
  volume.connect(context.destination)
  tone.start(begins)
  tone.stop(begins + length)
}
