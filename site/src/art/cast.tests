import ../rules/families { Species }
import ./thicket { thicket_top }

data Fumble { wait: u8, hold: u8 }

test "a gibbon never jumps from place to place, except in the thicket" (
  species: Species,
  fumbles: List<Fumble>,
) {
  var crossing = Crossing(species.family()), cast = Cast(crossing)
  for fumble in fumbles {
    wait = Int(fumble.wait) * 3
    for tick in 0..wait + Int(fumble.hold) {
      before = copy cast
      event = crossing.tick(tick >= wait)
      cast.follow(crossing, event)
      expect cast.actors.map(actor => actor.gibbon) == species.family().members
      for index, actor in cast.actors {
        from = before.actors[index].pose.chest
        expect (actor.pose.chest - from).length() < 25.0 or from.y > thicket_top
      }
    }
  }
}

test "the one who's swinging has a hand on the tip, and its body where it would leave from" {
  var crossing = Crossing(Species.lar.family()), cast = Cast(crossing)
  for _ in 0..140 {
    event = crossing.tick(true)
    cast.follow(crossing, event)
  }

  pose = cast.actors[0].pose
  expect (pose.trail_hand - crossing.clearing.near.tip()).length() < 1e-9
  _ = crossing.tick(false)
  expect crossing.turn is :flying(_, launched)
    and (pose.chest.toward(pose.hips, 0.4) - launched.position).length() < 3.0
}
