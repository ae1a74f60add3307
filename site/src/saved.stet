// What the browser remembers between visits.
import json { Json }
import storage

data Choices { shows_guide: Bool = true }
Choices is Json

live choices = storage.slot("choices", Choices {})

pub live shows_guide = @choices.value.shows_guide

pub fn toggle_guide() { @choices.change(it => it.shows_guide = not it.shows_guide) }
