// What the page says about a crossing.
import ./rules/crossing { Crossing }
import ./rules/gibbon { Gibbon }
import ./rules/outlook { Outlook }

pub type Whereabouts = waiting | up | climbing | across

pub fn whereabouts(gibbon: Gibbon, crossing: Crossing) -> Whereabouts {
  if crossing.troop.across.has(gibbon) { return :across }
  match crossing.troop.line.find(gibbon) {
    some(0) => :up
    some(_) => :waiting
    none => :climbing
  }
}

// What the player should do next, or what they're waiting for.
pub fn advice(crossing: Crossing, outlook: Outlook, is_guided: Bool = false) -> Text {
  if crossing.is_finished() { return "Everyone is over." }
  climber = crossing.troop.climbers.last()?.gibbon
  gibbon = crossing.troop.line.first() else return climbing_news(climber)
  if crossing.turn is :flying(_, _) { return "{gibbon.title} flies…" }
  if crossing.is_little_one_stuck() and outlook is not :chance(_) {
    return stuck_advice(crossing, outlook)
  }

  if crossing.turn is :swinging(_, _) { return swinging_advice(crossing, is_guided) }
  if crossing.leaps == 0 { return "Hold anywhere, or Space, to swing {gibbon.title}." }
  prompt = if gibbon == :little_one {
    "Hold for Little One, while the boughs still swing!"
  } else {
    "Hold to swing {gibbon.title}."
  }

  if climber is none { prompt } else { "{climbing_news(climber)} {prompt}" }
}

fn swinging_advice(crossing: Crossing, is_guided: Bool) -> Text {
  if not is_guided { return "Let go on the way up." }
  if crossing.is_little_one_over() { return "Let go in the fan." }
  if crossing.is_little_one_next() {
    return "Keep holding until the gold fan appears, and let go in it."
  }

  "Let go in the fan. Gold lends the best swing."
}

fn climbing_news(climber: Gibbon?) -> Text {
  gibbon = climber else return ""
  "{gibbon.title} is climbing back."
}

fn stuck_advice(crossing: Crossing, outlook: Outlook) -> Text {
  (trouble, loan) = if outlook == :too_little {
    ("There's too little swing.", "some")
  } else {
    ("There's no good chance on this swing.", "another")
  }

  if crossing.troop.line.size > 1 and crossing.turn is :swinging(_, _) {
    return "{trouble} Let go, so that {crossing.troop.line[1].title} can lend {loan}."
  }

  helper = crossing.troop.line.get(1)
    else crossing.troop.climbers.first()?.gibbon
    else crossing.heaviest_across()

  match helper {
    some(gibbon) => "{trouble} {gibbon.title} is coming to lend {loan}."
    none => trouble
  }
}

// The words beside the gauge's mark.
pub fn gauge_label(crossing: Crossing) -> Str {
  if crossing.is_little_one_over() { return "Little One no longer needs the swing" }
  "Lend Little One at least this much swing"
}

// The line under a motion study.
pub fn summary(crossing: Crossing) -> Text {
  size = crossing.troop.family.size
  praise = if crossing.leaps == size { ", and not one wasted" } else { "" }
  "{size} gibbons over in {crossing.leaps} leaps{praise}"
}
