// Looks half a swing ahead of a gibbon that's being held, to show the player when to let go.
import ./crossing { Crossing }
import ./forecast { after_catch, fair_chance, next_chance }
import ./time { ticks_per_second }

// Swing fades while Little One gets ready, so a leap has to leave this many times the mark.
const plenty = 1.8

// After a gold leap, Little One's chance comes within this many ticks of the landing.
const longest_wait = 5 * ticks_per_second

// How far behind the fan a gibbon has to be, in radians, to be seen clear of it.
const clearance = 0.1

// Letting go at the tick `release`, from `angle`, would catch the far bough. If it `lends_enough`,
// it's drawn in gold.
pub data Opening { release: Int, angle: F64, lends_enough: Bool }

// `ahead` is the crossing as it will be if the player holds on. `openings` has those that are
// coming, and the ones just gone that belong with them.
pub type Guide {
  ahead: Crossing? = none,
  pub readonly openings: List<Opening> = [],
  // A gibbon passes the same angles on its way back, when letting go would miss. So there's no fan
  // until it's behind them all.
  is_too_soon: Bool = false,
}

pub fn Guide.new() -> Guide { Guide {} }

// Call it after each tick.
pub fn Guide.follow(edit self, crossing: Crossing) {
  :swinging(_, swing) = crossing.turn else {
    self = Guide()
    return
  }

  now = crossing.now()
  if @openings.last() is some(last) and last.release <= now { @openings.clear() }
  horizon = (crossing.troop.line[0].period / 2.0 * F64(ticks_per_second)).to_int_clamped()
  var ahead = @ahead.take() else copy crossing
  while ahead.now() < now + horizon {
    if opening_at(ahead) is some(opening) { @openings.push(opening) }
    _ = ahead.tick(true)
  }

  @ahead = ahead
  @is_too_soon =
    swing.is_going_back() and @openings.any(opening => opening.angle < swing.angle() + clearance)
}

// Whether letting go at the next tick would catch the far bough.
pub fn Guide.is_open(self, now: Int) -> Bool { @opens_within(now, 1) }

pub fn Guide.opens_within(self, now: Int, ticks: Int) -> Bool {
  @openings.any(opening => now < opening.release <= now + ticks)
}

// Openings that follow one another tick by tick, and are of one kind. The angles are in radians.
pub data Blade { from: F64, to: F64, lends_enough: Bool }

pub fn Guide.blades(self) -> List<Blade> {
  if @is_too_soon { return [] }
  var blades = List<Blade>(), last_release = 0
  for opening in @openings {
    is_joined = opening.release == last_release + 1 and not blades.is_empty()
    if is_joined { blades[blades.size - 1].to = opening.angle }
    if not is_joined or blades[blades.size - 1].lends_enough != opening.lends_enough {
      blades.push(Blade {
        from: opening.angle,
        to: opening.angle,
        lends_enough: opening.lends_enough,
      })
    }

    last_release = opening.release
  }

  blades
}

fn opening_at(crossing: Crossing) -> Opening? {
  :swinging(_, swing) = crossing.turn else return none
  landed = try after_catch(crossing)
  Opening { release: crossing.now() + 1, angle: swing.angle(), lends_enough: lends_enough(landed) }
}

// Plenty of swing is no use if the boughs are out of step. So when Little One is next, there also
// has to be a fair chance ahead, for a player who takes hold by the time that it reaches the tip.
fn lends_enough(landed: Crossing) -> Bool {
  if landed.is_little_one_over() { return true }
  if landed.swing() < plenty * landed.mark { return false }
  not landed.is_little_one_next() or next_chance(copy landed, fair_chance, longest_wait) is not none
}
