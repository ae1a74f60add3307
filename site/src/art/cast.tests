import ../rules/families { Species }
import ../rules/forecast { chances_within }
import ../rules/plays { Fumble, either }
import ../rules/wild { Wild }
import ./thicket { thicket_top }

// Plays on for `ticks`, and returns the farthest that anyone above the thicket moved in one.
fn Cast.longest_step(edit self, edit crossing: Crossing, ticks: Int, is_held: Bool) -> F64 {
  var longest = 0.0
  for _ in 0..ticks {
    chests = @actors.map(actor => actor.pose.chest)
    event = crossing.tick(is_held)
    @follow(crossing, event)
    for index, from in chests {
      if from.y > thicket_top { continue }
      longest = max(longest, (@actors[index].pose.chest - from).length())
    }
  }

  longest
}

// The fastest flight covers about 11 in a tick.
const smooth_step = 14.0

test "a gibbon never jumps from place to place, except in the thicket" (
  species: Species,
  wild: Wild,
  fumbles: List<Fumble>,
) {
  family = either(species, wild)
  var crossing = Crossing(family), cast = Cast(crossing)
  for fumble in fumbles {
    expect cast.longest_step(edit crossing, Int(fumble.wait) * 3, false) < smooth_step
    expect cast.longest_step(edit crossing, Int(fumble.hold), true) < smooth_step
    expect cast.actors.map(actor => actor.gibbon) == family.members
  }
}

test "nor does it jump after any catch that a swing allows" (
  species: Species,
  wild: Wild,
  waits: [u8; 6],
) {
  set_time_limit(120s)
  var crossing = Crossing(either(species, wild)), cast = Cast(crossing)
  for wait in waits {
    _ = cast.longest_step(edit crossing, Int(wait) + 100, false)
    chance = chances_within(copy crossing, 360).first() else return
    _ = cast.longest_step(edit crossing, chance.first - crossing.now() - 1, true)
    for late in 0..chance.size() by 3 {
      var trial = copy crossing, players = copy cast
      _ = players.longest_step(edit trial, late, true)
      expect players.longest_step(edit trial, 300, false) < smooth_step
    }

    _ = cast.longest_step(edit crossing, Int(wait) % chance.size(), true)
  }
}

test "one who catches from straight above doesn't flip sides as the bough swings by" {
  var crossing = Crossing(Species.yellow_cheeked.family()), cast = Cast(crossing)
  for (wait, hold) in [(225, 135), (177, 137)] {
    _ = cast.longest_step(edit crossing, wait, false)
    _ = cast.longest_step(edit crossing, hold, true)
  }

  expect cast.longest_step(edit crossing, 300, false) < smooth_step
  expect crossing.troop.across.last() == :mother
}

test "one who's let go too soon to leap swings back, and doesn't snap back" {
  var crossing = Crossing(Species.lar.family()), cast = Cast(crossing)
  _ = cast.longest_step(edit crossing, 23, true)
  expect cast.longest_step(edit crossing, 100, false) < smooth_step
}

test "the one who's swinging has a hand on the tip, and its body where it would leave from" {
  var crossing = Crossing(Species.lar.family()), cast = Cast(crossing)
  for _ in 0..140 {
    event = crossing.tick(true)
    cast.follow(crossing, event)
  }

  pose = cast.actors[0].pose
  expect (pose.trail_hand - crossing.clearing.near.tip()).length() < 1e-9
  _ = crossing.tick(false)
  expect crossing.turn is :flying(_, launched)
    and (pose.chest.toward(pose.hips, 0.4) - launched.position).length() < 3.0
}
