// Finds chances the slow way, by trying every release. The quick search in forecast.stet is tested
// against this, so the two have to stay apart.
import ./crossing { Crossing }
import ./forecast { Chance, after_catch }

// The chances that come in the next `ticks` of holding, or `patiently`, that would come if no help
// came early.
pub fn chances_within(
  take crossing: Crossing,
  ticks: Int,
  patiently: Bool = false,
) -> List<Chance> {
  var chances = List<Chance>()
  for _ in 0..ticks {
    release = crossing.now() + 1
    if after_catch(copy crossing) is not none {
      if edit chances.last() is some(chance) and chance.last == release - 1 {
        chance.last = release
      } else {
        chances.push(Chance { first: release, last: release })
      }
    }

    _ = if patiently { crossing.tick_patiently(true) } else { crossing.tick(true) }
  }

  chances
}

// The chances of a thirtieth of a second, in a hold that lasts until the swing is under the mark.
pub fn chances_before_the_mark(crossing: Crossing) -> List<Chance> {
  end = spent_at(copy crossing)
  chances_within(copy crossing, end - crossing.now() + 40, patiently: true)
    .filter(chance => chance.size() >= 4 and chance.first <= end)
}

// The tick at which the swing is spent, if the player holds and no help comes early.
pub fn spent_at(take crossing: Crossing) -> Int {
  while not crossing.is_swing_spent { _ = crossing.tick_patiently(true) }
  crossing.now()
}
