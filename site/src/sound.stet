// The clink of a toll, and the peddler's last sigh.
import browser
import storage

live muted = storage.slot("muted", false)
pub live is_on = not @muted.value

// A browser allows sound only after a click or a key press, so this is made for the first note.
var audio: AudioContext? = none

pub fn toggle() { @muted.set(@is_on) }

// Each toll rings a step higher than the one before.
pub fn clink(toll: Int, last_toll: Int) {
  frequency = 620.0 * 2.0.pow(F64(toll) / F64(last_toll))
  play(frequency, 0.0, 0.12)
  play(frequency * 1.5, 0.06, 0.35)
}

pub fn sigh() {
  for beat, frequency in [293.7, 277.2, 261.6, 246.9] {
    play(frequency, F64(beat) * 0.35, if beat == 3 { 1.8 } else { 0.6 })
  }
}

fn play(frequency: F64, delay: F64, seconds: F64) {
  if not @is_on or not window.supports("AudioContext") { return }

  // A replay can begin as the page loads, and its notes would all sound at the first click.
  if not window.navigator.user_activation.has_been_active { return }

  if @audio is none { @audio = AudioContext() }
  context = @audio else return
  start = context.current_time + delay
  tone = OscillatorNode(context, frequency: frequency, type: :triangle)
  volume = GainNode(context)
  volume.gain.set_value_at_time(0.12, start)
  volume.gain.exponential_ramp_to_value_at_time(0.001, start + seconds)
  tone.connect(volume)
  volume.connect(context.destination)
  tone.start(start)
  tone.stop(start + seconds)
}
