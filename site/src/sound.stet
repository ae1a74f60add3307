import browser
import ./calls { Note }
import ./saved

var audio: AudioContext? = none

// A browser allows sound only after a gesture, and a touch counts only once it has ended.
pub action wake() {
  overlap if running

  if not saved.has_sound or not window.supports("AudioContext") { return }
  if @audio is none { @audio = AudioContext() }
  context = @audio else return

  // If the browser refuses, the game goes on in silence, and the next gesture asks again.
  await context.resume() catch _ { return }
}

pub fn play(notes: [Note]) {
  context = @audio else return
  if not saved.has_sound { return }
  for note in notes { play_note(context, note) }
}

fn play_note(context: AudioContext, note: Note) {
  start = context.current_time + note.delay
  end = start + note.length
  tone = OscillatorNode(context, type: :sine)
  tone.frequency.set_value_at_time(note.from, start)
  tone.frequency.exponential_ramp_to_value_at_time(note.to, end)
  volume = GainNode(context, gain: 0)
  volume.gain.set_value_at_time(0, start)
  volume.gain.linear_ramp_to_value_at_time(note.volume, start + note.length * 0.2)
  volume.gain.linear_ramp_to_value_at_time(note.volume * 0.7, start + note.length * 0.75)
  volume.gain.linear_ramp_to_value_at_time(0, end)
  tone.connect(volume)
  volume.connect(context.destination)
  tone.start(start)
  tone.stop(end)
}
