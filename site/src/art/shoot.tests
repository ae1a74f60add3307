// A crossing and the art that follows it, for the art's tests.
import ../rules/crossing { Crossing, Family }
import ./air { Air }
import ./cast { Cast }
import ./study { Study }

pub data Shoot { crossing: Crossing, cast: Cast, air: Air = Air(), study: Study = Study() }

pub fn Shoot.new(family: Family) -> Shoot {
  crossing = Crossing(family)
  Shoot { cast: Cast(crossing), crossing }
}

pub fn Shoot.run(edit self, ticks: Int, is_held: Bool = false) {
  for _ in 0..ticks {
    event = @crossing.tick(is_held)
    @cast.follow(@crossing, event)
    @air.follow(@crossing, @cast, event)
    @study.follow(@crossing, @cast, event)
  }
}
