// Lets the game be heard while the sound is on.
import ./calls { Note }
import ./saved
import ./speaker { Speaker }

// A browser allows sound only after a gesture, and a touch counts only once it has ended.
pub fn wake() {
  if saved.has_sound { Speaker.wake() }
}

pub fn play(notes: [Note]) {
  if not saved.has_sound { return }
  for note in notes { Speaker.play(note) }
}

// This follows what's saved, since another tab can turn the sound off too.
task hush {
  run while not saved.has_sound

  Speaker.hush()
}
