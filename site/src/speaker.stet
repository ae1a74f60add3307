// The browser's audio. It's behind a port, so that a test can listen.
import browser
import ./calls { Note }

pub port Speaker {
  wake()
  play(note: Note)

  // Ends every note for good, even one that hasn't begun.
  hush()
}

// A note that's cut off any faster makes a click.
const hush_seconds = 0.02

var audio: AudioContext? = none

// Every note since the last hush goes through this.
var output: GainNode? = none

pub data BrowserSpeaker {}

pub BrowserSpeaker is Speaker {
  fn wake(self) { resume() }

  fn play(self, note: Note) { play_note(note) }

  fn hush(self) { fade_out() }
}

action resume() {
  overlap if running

  if not window.supports("AudioContext") { return }
  if @audio is none { @audio = AudioContext() }
  context = @audio else return

  // If the browser refuses, the game goes on in silence, and the next gesture asks again.
  await context.resume() catch _ { return }
}

fn play_note(note: Note) {
  context = @audio else return
  start = context.current_time + note.delay
  end = start + note.length
  tone = OscillatorNode(context, type: :sine)
  tone.frequency.set_value_at_time(note.from, start)
  tone.frequency.exponential_ramp_to_value_at_time(note.to, end)
  volume = GainNode(context, gain: 0)
  volume.gain.set_value_at_time(0, start)
  volume.gain.linear_ramp_to_value_at_time(note.volume, start + note.length * 0.2)
  volume.gain.linear_ramp_to_value_at_time(note.volume * 0.7, start + note.length * 0.75)
  volume.gain.linear_ramp_to_value_at_time(0, end)
  tone.connect(volume)
  volume.connect(output_of(context))
  tone.start(start)
  tone.stop(end)
}

fn output_of(context: AudioContext) -> GainNode {
  if @output is some(output) { return output }
  node = GainNode(context)
  node.connect(context.destination)
  @output = node
  node
}

fn fade_out() {
  node = @output.take() else return
  now = node.context.current_time
  node.gain.set_value_at_time(1, now)
  node.gain.linear_ramp_to_value_at_time(0, now + hush_seconds)
}
