import browser
import icons { Icon }
import storage
import ./rules/tune { Note }

live muted = storage.slot("muted", false)

// A browser allows sound only after a click or a key press, so this is made for the first note.
var audio: AudioContext? = none

pub fn toggle() { @muted.set(not @muted.value) }

pub fn play(notes: [Note]) {
  if @muted.value or notes.is_empty() { return }
  if @audio is none and window.supports("AudioContext") { @audio = AudioContext() }
  context = @audio else return
  if context.state != :running { wake(context) }
  for note in notes {
    frequency = 261.63 * (F64(note.pitch) / 12.0).exp2()
    start = context.current_time + note.delay

    // A plucked tooth rings with a brief overtone, two octaves up.
    ring(context, frequency, start, 0.13, 1.1)
    ring(context, frequency * 4.0, start, 0.025, 0.25)
  }
}

// A phone suspends the sound when the page is put away. If it won't resume, the show goes on
// silently.
action wake(context: AudioContext) {
  restart if running

  await context.resume() catch _ { return }
}

fn ring(context: AudioContext, frequency: F64, start: F64, loudness: F64, seconds: F64) {
  tone = OscillatorNode(context, frequency: frequency, type: :triangle)
  volume = GainNode(context, gain: 0.0)
  volume.gain.set_value_at_time(0.0, start)
  volume.gain.linear_ramp_to_value_at_time(loudness, start + 0.004)
  volume.gain.exponential_ramp_to_value_at_time(0.0005, start + seconds)
  tone.connect(volume)
  volume.connect(context.destination)
  tone.start(start)
  tone.stop(start + seconds)
}

pub view SoundButton() {
  <button class="ghost small" on.click={toggle()}>
    <Icon name={if @muted.value { icons.volume_x } else { icons.volume_2 }}/>
    if @muted.value { "Sound is off" } else { "Sound is on" }
  </button>
}
