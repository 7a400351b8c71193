// Each traveler rings their own note as they notice a suitcase, so a run plays two against three
// against four.
import browser
import storage
import ./motion
import ./play

// These are in hertz, and come from a pentatonic scale so that any of them sound well together.
const notes: List<F64> = [261.63, 392.0, 659.25, 440.0, 587.33, 329.63, 783.99]

live setting = storage.slot("sound", true)
pub live is_on = @setting.value

// A browser allows sound only after a click or a key press, so this is made for the first note.
var audio: AudioContext? = none

pub fn toggle() { @setting.set(not @is_on) }

task ring_notes {
  restart on motion.step

  for who in play.game.puzzle.everyone() {
    if @is_on and play.watched_by(who) is not none { Bells.ring(who) }
  }
}

// This is a port so that a test can listen.
pub port Bells {
  ring(who: Int)
}

pub data BrowserBells {}

pub BrowserBells is Bells {
  fn ring(self, who: Int) { play_note(notes[who]) }
}

fn play_note(frequency: F64) {
  if @audio is none and window.supports("AudioContext") { @audio = AudioContext() }
  context = @audio else return
  now = context.current_time
  tone = OscillatorNode(context, frequency: frequency, type: :triangle)
  volume = GainNode(context)
  volume.gain.set_value_at_time(0.0, now)
  volume.gain.linear_ramp_to_value_at_time(0.07, now + 0.01)
  volume.gain.exponential_ramp_to_value_at_time(0.0005, now + 0.9)
  tone.connect(volume)
  volume.connect(context.destination)
  tone.start(now)
  tone.stop(now + 0.9)
}
