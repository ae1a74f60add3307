// Records each leap as a series of exposures, for the motion study.
import ../rules/bough { Bough }
import ../rules/crossing { Crossing, Event, stepping_ticks }
import ../rules/gibbon { Gibbon }
import ./cast { Cast }
import ./pose { Pose }

const ticks_per_exposure = 2

// A take begins this many exposures before the release, which is about the top of the backswing.
const run_up = 34

// So that a long struggle can't fill the memory or the picture, only this many spare takes are
// kept.
const most_spare_takes = 10

pub data Exposure { pose: Pose, near: Bough, far: Bough }
pub data Take { gibbon: Gibbon, exposures: List<Exposure> }

// `crossings` has the leap that put each gibbon across, in the order that they landed. `spares` has
// the misses, and the earlier leaps of those who went back.
pub type Study {
  pub readonly crossings: List<Take> = [],
  pub readonly spares: List<Take> = [],
  rolling: List<Exposure> = [],
  landed_at: Int? = none,
}

pub fn Study.new() -> Study { Study {} }

// Call it after each tick, once the cast has followed that tick.
pub fn Study.follow(edit self, crossing: Crossing, cast: Cast, event: Event?) {
  match event {
    some(:caught(gibbon, _)) => {
      @crossings.push(Take { gibbon, exposures: replace(edit @rolling, []) })
      @landed_at = crossing.now()
    }
    some(:missed(gibbon)) => @add_spare(Take { gibbon, exposures: replace(edit @rolling, []) })
    some(:went_back(gibbon)) => {
      if @crossings.find_where(it => it.gibbon == gibbon) is some(index) {
        @add_spare(@crossings.remove(index))
        @landed_at = none
      }
    }
    else => {}
  }

  if crossing.now() % ticks_per_exposure == 0 { @expose(crossing, cast) }
}

fn Study.add_spare(edit self, take spare: Take) {
  @spares.push(spare)
  if @spares.size > most_spare_takes { _ = @spares.remove(0) }
}

fn Study.expose(edit self, crossing: Crossing, cast: Cast) {
  // The camera stays on one who has landed until the next is ready.
  if @landed_at is some(tick) and crossing.now() - tick < stepping_ticks {
    edit landing = @crossings[@crossings.size - 1]
    landing.exposures.push(exposure_of(landing.gibbon, crossing, cast))
  }

  if crossing.turn is (:hanging | :stepping_up(_)) {
    @rolling.clear()
    return
  }

  @rolling.push(exposure_of(crossing.troop.line[0], crossing, cast))
  if crossing.turn is :swinging(_, _) and @rolling.size > run_up { _ = @rolling.remove(0) }
}

fn exposure_of(gibbon: Gibbon, crossing: Crossing, cast: Cast) -> Exposure {
  actor = cast.actors.first_where(it => it.gibbon == gibbon) else panic("a gibbon has no actor")
  Exposure { pose: actor.pose, near: crossing.clearing.near, far: crossing.clearing.far }
}
