import ../rules/chances { chances_within }
import ../rules/families { FamilyId }
import ../rules/plays { Fumble, Named, Wild, either }
import ./shoot { Shoot }
import ./thicket { thicket_top }

// Plays on for `ticks`, and returns the farthest that anyone above the thicket moved in one.
fn Shoot.longest_step(edit self, ticks: Int, is_held: Bool = false) -> F64 {
  var longest = 0.0
  for _ in 0..ticks {
    chests = @cast.actors.map(actor => actor.pose.chest)
    @run(1, is_held: is_held)
    for index, from in chests {
      if from.y > thicket_top { continue }
      longest = max(longest, (@cast.actors[index].pose.chest - from).length())
    }
  }

  longest
}

// The fastest flight covers about 11 in a tick.
const smooth_step = 14.0

test "a gibbon never jumps from place to place, except in the thicket" (
  named: Named,
  wild: Wild,
  fumbles: List<Fumble>,
) {
  family = either(named, wild)
  var shoot = Shoot(family)
  for fumble in fumbles {
    expect shoot.longest_step(Int(fumble.wait) * 3) < smooth_step
    expect shoot.longest_step(Int(fumble.hold), is_held: true) < smooth_step
    expect shoot.cast.actors.map(actor => actor.gibbon) == family.members
  }
}

test "a gibbon never jumps from place to place after any catch that a swing allows" (
  named: Named,
  wild: Wild,
  waits: [u8; 6],
) {
  set_time_limit(120s)
  var shoot = Shoot(either(named, wild))
  for wait in waits {
    shoot.run(Int(wait) + 100)
    chance = chances_within(copy shoot.crossing, 360).first() else return
    shoot.run(chance.first - shoot.crossing.now() - 1, is_held: true)
    for late in 0..chance.size() by 3 {
      var trial = copy shoot
      trial.run(late, is_held: true)
      expect trial.longest_step(300) < smooth_step
    }

    shoot.run(Int(wait) % chance.size(), is_held: true)
  }
}

test "one who catches from straight above doesn't flip sides as the bough swings by" {
  var shoot = Shoot(FamilyId.yellow_cheeked.family())
  for (wait, hold) in [(225, 135), (177, 137)] {
    shoot.run(wait)
    shoot.run(hold, is_held: true)
  }

  expect shoot.longest_step(300) < smooth_step
  expect shoot.crossing.troop.across.last() == :mother
}

test "one who's let go too soon to leap swings back, and doesn't snap back" {
  var shoot = Shoot(FamilyId.lar.family())
  shoot.run(23, is_held: true)
  expect shoot.longest_step(100) < smooth_step
}

test "the one who's swinging has a hand on the tip, and its body where it would leave from" {
  var shoot = Shoot(FamilyId.lar.family())
  shoot.run(140, is_held: true)
  pose = shoot.cast.actors[0].pose
  expect (pose.trail_hand - shoot.crossing.clearing.near.tip()).length() < 1e-9
  shoot.run(1)
  expect shoot.crossing.turn is :flying(_, launched)
    and (pose.chest.toward(pose.hips, 0.4) - launched.position).length() < 3.0
}
