// The only way over is a leap that reaches, and the only way back is to help Little One.
import ./bough { Bough }
import ./clearing { Loads }
import ./crossing { Crossing }
import ./forecast { chance_on_this_swing }
import ./gibbon { Gibbon }
import ./leap { Flight, launch }
import ./outcome { outcome, patient_outcome, ticked }
import ./troop { Climber }
import ./vector { Vector }

// Holding keeps the first in line swinging, and letting go lets it fly. After less than a fifth of
// a second it hangs on instead.
pub proof fn player_holds_and_lets_go(before: Crossing, is_held: Bool) {
  require not before.troop.line.is_empty()

  after = ticked(before, is_held)
  (gibbon, event) = (before.troop.line[0], outcome(before, is_held).event)

  claim if is_held and before.turn is (:hanging | :swinging(_, _)) {
    after.turn is :swinging(_, _) and after.troop.line.first() == gibbon
  }

  claim if before.turn is :swinging(since, _) and not is_held {
    (event == :took_off(gibbon)) == (after.now() - since >= 24)
  }

  claim if after.turn is :swinging(since, _) {
    is_held and since == if before.turn is :swinging(began, _) { began } else { after.now() }
  }
}

// A leap starts when the first in line is let go, from its own swing under the near bough. Nothing
// steers it after that.
pub proof fn flights_start_from_a_swing(before: Crossing, is_held: Bool) {
  after = ticked(before, is_held)
  unkicked = ticked(before, true).clearing.near

  claim if after.turn is :flying(since, launched) {
    if before.turn is :swinging(_, swing) {
      not is_held
        and since == after.now()
        and identical(launched, launch(before.troop.line[0], swing, unkicked))
    } else {
      identical(after.turn, before.turn)
    }
  }
}

// Whether the outer quarter of `bough` has a place, `along` it, that the gibbon's arm reaches.
spec fn reaches(gibbon: Gibbon, position: Vector, bough: Bough, along: F64) -> Bool {
  0.75 <= along <= 1.0 and (bough.point(along) - position).length() <= gibbon.reach()
}

// One who gets across was first in line and in the air, with the far bough within its reach.
pub proof fn only_a_catch_gets_across(before: Crossing, is_held: Bool) {
  after = ticked(before, is_held)

  claim match outcome(before, is_held).event {
    some(:caught(gibbon, along)) => before.troop.line.first() == gibbon
      and after.troop.across == before.troop.across + [gibbon]
      and before.turn is :flying(since, launched)
      and reaches(gibbon, launched.after(after.now() - since).position, after.clearing.far, along)
    some(:went_back(_)) => true
    else => after.troop.across == before.troop.across
  }

  prove if outcome(before, is_held).event is some(:caught(gibbon, along)) {
    before.turn is :flying(since, launched)
      and reaches(gibbon, launched.after(after.now() - since).position, after.clearing.far, along)
  }
}

// A flight ends only in a catch or a miss, and a miss is falling, far below the bough.
pub proof fn flights_end_in_a_catch_or_a_miss(before: Crossing, is_held: Bool) {
  after = ticked(before, is_held)

  claim if before.turn is :flying(since, launched) and not before.troop.line.is_empty() {
    match outcome(before, is_held).event {
      some(:caught(_, _)) => true
      some(:missed(_)) => has_fallen(launched.after(after.now() - since), after.clearing.far)
      else => identical(after.turn, before.turn)
    }
  }
}

spec fn has_fallen(flight: Flight, bough: Bough) -> Bool {
  flight.velocity.y > 0.0 and flight.position.y > bough.bare_tip.y + 220.0
}

// Nobody jumps the line. It changes only by an event, and only Little One ever steps aside.
pub proof fn line_keeps_its_order(before: Crossing, is_held: Bool) {
  (line, troop) = (before.troop.line, ticked(before, is_held).troop)

  claim match outcome(before, is_held).event {
    none | some(:took_off(_)) => identical(troop, before.troop)
    some(:caught(gibbon, _) | :missed(gibbon)) => line == [gibbon] + troop.line
    some(:rejoined(gibbon)) => troop.line == line + [gibbon]
    some(:went_back(_)) => troop.line == line
    some(:stepped_aside) => line.first() == :little_one and troop.line == line[1..] + [:little_one]
  }
}

// Nothing reorders the climbers or sets one back, and nobody is back before four seconds are up.
pub proof fn climbers_keep_their_order(before: Crossing, is_held: Bool) {
  after = ticked(before, is_held)
  climbers = before.troop.climbers

  claim match outcome(before, is_held).event {
    some(:missed(gibbon) | :went_back(gibbon)) =>
      after.troop.climbers == climbers + [Climber { gibbon, since: after.now() }]
    some(:rejoined(_)) =>
      after.troop.climbers == climbers[1..] and after.now() - climbers[0].since >= 480
    else => after.troop.climbers == climbers
  }
}

// Only a takeoff counts as a leap, and every one does.
pub proof fn every_leap_counts(before: Crossing, is_held: Bool) {
  has_leapt = outcome(before, is_held).event is some(:took_off(_))

  claim ticked(before, is_held).leaps == before.leaps + if has_leapt { 1 } else { 0 }
}

// Little One is the only one who isn't across, and isn't in the air.
spec fn is_left_behind(crossing: Crossing) -> Bool {
  troop = crossing.troop
  troop.line + troop.climbers.map(climber => climber.gibbon) == [:little_one]
    and not troop.across.is_empty()
    and crossing.turn is not :flying(_, _)
}

// One who's across goes back only if Little One is left behind with the swing spent. It's the
// heaviest, and it goes alone.
pub proof fn only_a_helper_goes_back(before: Crossing, is_held: Bool) {
  after = ticked(before, is_held)

  claim if outcome(before, is_held).event is some(:went_back(_)) {
    is_left_behind(before) and after.is_swing_spent
  }

  claim if outcome(before, is_held).event is some(:went_back(helper)) {
    before.troop.across.has(helper)
      and before.troop.across.all(other => other.weight <= helper.weight)
      and after.troop.across.size == before.troop.across.size - 1
      and after.troop.climbers
        == before.troop.climbers + [Climber { gibbon: helper, since: after.now() }]
  }
}

// Help doesn't fail to come, unless Little One leaps or gets back to the line at that very tick.
pub proof fn help_comes(before: Crossing, is_held: Bool) {
  require is_left_behind(before) and before.is_swing_spent

  claim outcome(before, is_held).event
    is some(:went_back(_) | :took_off(:little_one) | :rejoined(:little_one))
}

// The swing counts as spent from when it falls below the mark until the next leap. In a patient
// tick, nothing else spends it.
pub proof fn swing_is_spent_below_the_mark(before: Crossing, is_held: Bool) {
  after = patient_outcome(before, is_held).after
  was_spent = before.is_swing_spent

  claim identical(after.mark, before.mark)
  claim match patient_outcome(before, is_held).event {
    some(:took_off(_)) => not after.is_swing_spent
    some(:caught(_, _) | :missed(_) | :rejoined(_)) => after.is_swing_spent == was_spent
    some(:stepped_aside) =>
      after.is_swing_spent and (was_spent or is_under_the_mark(after, after.loads()))
    // The swing is measured before the helper's weight leaves the far bough.
    some(:went_back(_)) =>
      was_spent or is_under_the_mark(after, Loads { ..after.loads(), far: before.loads().far })
    none => after.is_swing_spent == (was_spent or is_under_the_mark(after, after.loads()))
  }
}

// While a gibbon is in the air, its landing may yet add to the swing.
spec fn is_under_the_mark(crossing: Crossing, loads: Loads) -> Bool {
  crossing.turn is not :flying(_, _) and crossing.clearing.swing(loads) < crossing.mark
}

// A real tick differs from a patient one in just this. On Little One's turn, the swing is also
// spent if no chance is awaited and a look from that very moment finds none.
pub proof fn swing_is_spent_without_a_chance(before: Crossing, is_held: Bool) {
  (real, patient) = (outcome(before, is_held), patient_outcome(before, is_held))
  (after, unjudged) = (real.after, patient.after)
  is_up = unjudged.troop.line.first() == :little_one and unjudged.turn is not :flying(_, _)
  is_waiting = unjudged.awaited is some(chance) and chance.last > unjudged.now()

  claim identical(real.event, patient.event)
    and identical(after.clearing, unjudged.clearing)
    and identical(after.troop, unjudged.troop)
    and identical(after.turn, unjudged.turn)
    and identical(after.mark, unjudged.mark)

  claim if is_up and not is_waiting and not unjudged.is_swing_spent {
    after.awaited == chance_on_this_swing(unjudged)
      and after.is_swing_spent == (after.awaited is none)
  } else {
    identical(after, unjudged)
  }

  // A chance that was found for another hold, or before a leap, is never waited for.
  claim if patient.event is some(:took_off(_))
      or (before.turn == :hanging and unjudged.turn is :swinging(_, _)) {
    unjudged.awaited is none
  } else {
    unjudged.awaited == before.awaited
  }
}

// Nothing can spoil a finished crossing.
pub proof fn finished_stays_finished(before: Crossing, is_held: Bool) {
  require before.is_finished()

  claim identical(ticked(before, is_held).troop, before.troop)
  claim ticked(before, is_held).leaps == before.leaps
}
