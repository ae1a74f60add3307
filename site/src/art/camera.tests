import ../rules/checked { is_held }
import ../rules/crossing { Crossing }
import ../rules/families { Species }
import ./cast { Actor, Cast }
import ./figure { arms_of }

const phones = [(390.0, 800.0), (360.0, 640.0)]

// Whether a gibbon's head, body and limbs are all in view, with their fur.
fn Camera.shows(self, actor: Actor) -> Bool {
  (pose, size) = (actor.pose, actor.gibbon.size)
  [lead_arm, trail_arm] = arms_of(pose, size)
  limbs = [lead_arm[1], lead_arm[2], trail_arm[1], trail_arm[2], pose.lead_foot, pose.trail_foot]
  limbs.all(point => @shows_disc(point, 2.0 + 4.0 * size))
    and [pose.head, pose.chest, pose.hips].all(point => @shows_disc(point, 6.0 + 10.0 * size))
}

fn Camera.shows_disc(self, at: Vector, radius: F64) -> Bool {
  @left() + radius <= at.x <= @right() - radius and @top() + radius <= at.y <= @bottom() - radius
}

// In this time a swing fades to under a hundredth.
const settling_ticks = 7200

test "an upright phone shows all of the Hainan family, at the start and with four across" {
  (width, height) = each(phones)
  camera = Camera(width, height)
  var crossing = Crossing(Species.hainan.family()), cast = Cast(crossing)
  expect cast.actors.count(actor => camera.shows(actor)) == 6
  for _ in 0..1300 + settling_ticks {
    event = crossing.tick(crossing.now() < 1300 and is_held([144, 418, 680, 1300], crossing))
    cast.follow(crossing, event)
  }

  expect crossing.troop.across.size == 4
  expect cast.actors.count(actor => camera.shows(actor)) == 6
}
