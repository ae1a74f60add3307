import ../rules/chances { chances_within }
import ../rules/checked { is_held }
import ../rules/families { FamilyId }
import ../rules/plays { Named, Wild, either }
import ./cast { Actor }
import ./figure { arms_of }
import ./shoot { Shoot }

const phones = [(390.0, 800.0), (360.0, 640.0)]

// Half the width of Father's upper arm, with its dark edge. No elbow, hand or foot is thicker.
const limb_radius = 5.45

// Whether a gibbon's head, body and limbs are all in view, with their fur.
fn Camera.shows(self, actor: Actor) -> Bool {
  (pose, size) = (actor.pose, actor.gibbon.size)
  [lead_arm, trail_arm] = arms_of(pose, size)
  limbs = [lead_arm[1], lead_arm[2], trail_arm[1], trail_arm[2], pose.lead_foot, pose.trail_foot]
  limbs.all(point => @shows_disc(point, limb_radius))
    and [pose.head, pose.chest, pose.hips].all(point => @shows_disc(point, 6.0 + 10.0 * size))
}

fn Camera.shows_disc(self, at: Vector, radius: F64) -> Bool {
  @left() + radius <= at.x <= @right() - radius and @top() + radius <= at.y <= @bottom() - radius
}

// In this time a swing fades to under a thousandth.
const settling_ticks = 10_000

test "an upright phone shows all of the Hainan family, at the start and with four across" {
  (width, height) = each(phones)
  camera = Camera(width, height)
  var shoot = Shoot(FamilyId.hainan.family())
  expect shoot.cast.actors.count(actor => camera.shows(actor)) == 6
  for _ in 0..1300 {
    shoot.run(1, is_held: is_held([144, 418, 680, 1300], shoot.crossing))
  }

  shoot.run(settling_ticks)
  expect shoot.crossing.troop.across.size == 4
  expect shoot.cast.actors.count(actor => camera.shows(actor)) == 6
}

// Lets the boughs settle, and then looks through both of the wind's gusts.
fn expect_all_in_view(edit shoot: Shoot) {
  shoot.run(settling_ticks)
  for _ in 0..50 {
    shoot.run(30)
    for (width, height) in phones {
      camera = Camera(width, height)
      pan = if shoot.crossing.is_finished() { camera.room_to_pan() } else { 0.0 }
      expect shoot.cast.actors.all(actor => camera.panned(pan).shows(actor))
    }
  }
}

test "an upright phone shows everyone at rest, whatever order catches and misses leave them in" (
  named: Named,
  wild: Wild,
  catches: [Bool; 9],
) {
  set_time_limit(120s)
  var shoot = Shoot(either(named, wild))
  expect_all_in_view(edit shoot)
  for is_catch in catches {
    chance = if is_catch { chances_within(copy shoot.crossing, 360).first() } else { none }
    hold = if chance is some(it) { it.middle() - shoot.crossing.now() - 1 } else { 40 }
    shoot.run(hold, is_held: true)
    expect_all_in_view(edit shoot)
  }
}

test "an upright phone shows every family at the start, and once it's over" {
  id = each(FamilyId.all)
  var shoot = Shoot(id.family())
  var waiting = copy shoot
  expect_all_in_view(edit waiting)
  while not shoot.crossing.is_finished() {
    shoot.run(1, is_held: is_held(id.checked().releases, shoot.crossing))
  }

  expect_all_in_view(edit shoot)
}

test "a phone draws the gap at least three quarters as wide as a view of the leap alone would" {
  (width, height) = each(phones)
  expect Camera(width, height).scale >= 0.75 * width / 760.0
}

test "a window that isn't upright is centered on the gap, and keeps it large" {
  (width, height, scale) =
    each((1280.0, 800.0, 1.0847), (800.0, 390.0, 0.5417), (760.0, 760.0, 1.0))

  camera = Camera(width, height)
  expect camera.scale.is_near(scale, 0.0001) and camera.center == Vector { y: 100.0 }
}
