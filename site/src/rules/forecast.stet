// What would happen if the player held on, and let go at each of the coming ticks. It's found by
// playing copies of the crossing, so it can't disagree with the rules.
import ./crossing { Crossing }

// A run of ticks at which a release would catch the far bough. It includes `first` and `last`.
pub data Chance { first: Int, last: Int }

pub fn Chance.size(self) -> Int { @last - @first + 1 }
pub fn Chance.middle(self) -> Int { (@first + @last) / 2 }

// The crossing as the gibbon catches the far bough, if it lets go at the next tick and does.
pub fn after_catch(take crossing: Crossing) -> Crossing? {
  if crossing.tick(false) is not some(:took_off(_)) { return none }
  loop {
    match crossing.tick(false) {
      some(:caught(_, _)) => return crossing
      some(:missed(_)) => return none
      else => {}
    }
  }
}

// The chances that come in the next `ticks` of holding.
pub fn chances_within(take crossing: Crossing, ticks: Int) -> List<Chance> {
  var chances = List<Chance>()
  for _ in 0..ticks {
    release = crossing.now() + 1
    if after_catch(copy crossing) is not none {
      if edit chances.last() is some(chance) and chance.last == release - 1 {
        chance.last = release
      } else {
        chances.push(Chance { first: release, last: release })
      }
    }

    _ = crossing.tick(true)
  }

  chances
}
