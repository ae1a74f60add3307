// What the browser remembers between visits.
import json { Json }
import storage
import ./rules/families { FamilyId }
import ./scores { Scores }

data Choices { shows_guide: Bool = true, has_sound: Bool = true }
Choices is Json

live choices = storage.slot("choices", Choices {})
live score_slot = storage.slot("scores", Scores {})

pub live scores = @score_slot.value
pub live shows_guide = @choices.value.shows_guide
pub live has_sound = @choices.value.has_sound

pub fn toggle_sound() { @choices.change(it => it.has_sound = not it.has_sound) }
pub fn toggle_guide() { @choices.change(it => it.shows_guide = not it.shows_guide) }

pub fn record(id: FamilyId, leaps: Int) { @score_slot.change(it => it.record(id, leaps)) }
