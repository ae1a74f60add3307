// What each event sounds like. A gibbon's call is a pure, rising whoop, so a sine wave will do.
import ./rules/crossing { Event }
import ./rules/gibbon { Gibbon }

// A glide between two pitches in hertz. `delay` and `length` are in seconds.
pub data Note { from: F64, to: F64, length: F64, volume: F64 = 0.1, delay: F64 = 0.0 }

// The smaller the gibbon, the higher its voice.
fn voice_of(gibbon: Gibbon) -> F64 { 430.0 / gibbon.size }

pub fn notes_for(event: Event) -> List<Note> {
  match event {
    :took_off(gibbon) => [thump(gibbon), whoop(gibbon, 1.0, 1.6, 0.42)]
    :caught(gibbon, _) => [
      thump(gibbon),
      whoop(gibbon, 1.25, 1.5, 0.13, delay: 0.1),
      whoop(gibbon, 1.5, 2.0, 0.2, delay: 0.27),
    ]
    :missed(gibbon) => [whoop(gibbon, 1.5, 0.75, 0.55)]
    :went_back(gibbon) => [
      whoop(gibbon, 1.0, 1.2, 0.18),
      whoop(gibbon, 1.0, 1.2, 0.18, delay: 0.25),
    ]
    :rejoined(_) | :stepped_aside => []
  }
}

// A family that's over sings together, in whoops that come faster and higher.
pub fn song_of(family: [Gibbon]) -> List<Note> {
  var notes = List<Note>(), delay = 0.7
  for turn in 0..12 {
    length = 0.5 * 0.88.powi(turn)
    notes.push(whoop(family[turn % family.size], 1.0, 1.5 + F64(turn) * 0.04, length, delay: delay))
    delay += length * 0.9
  }

  notes
}

fn whoop(gibbon: Gibbon, from: F64, to: F64, length: F64, delay: F64 = 0.0) -> Note {
  Note { from: voice_of(gibbon) * from, to: voice_of(gibbon) * to, length, delay }
}

// The knock of wood, which is louder under a heavier gibbon.
fn thump(gibbon: Gibbon) -> Note {
  Note { from: 170.0, to: 55.0, length: 0.16, volume: 0.025 * F64(gibbon.weight) }
}

// The browser refuses a glide that starts or ends at nothing.
test "every note can be heard, and none is loud" (event: Event, gibbon: Gibbon) {
  for note in notes_for(event) + song_of([gibbon]) {
    expect 50.0 < min(note.from, note.to) and max(note.from, note.to) < 2000.0
    expect 0.0 < note.volume < 0.25 and note.length > 0.05
  }
}
