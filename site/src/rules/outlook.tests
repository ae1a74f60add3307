import ./chances { chances_before_the_mark, spent_at }
import ./plays { Named, Wild, at_little_ones_turn, either }

test "while Little One is held, the gauge is lit only if a chance is really coming" (
  named: Named,
  wild: Wild,
  seed: u32,
  wait: u8,
) {
  set_time_limit(120s)
  var crossing = at_little_ones_turn(either(named, wild), seed), outlook = Outlook.not_asked
  for _ in 0..Int(wait) * 2 {
    _ = crossing.tick(false)
    outlook.follow(crossing)
  }

  (chances, end) = (chances_before_the_mark(crossing), spent_at(copy crossing))
  while crossing.now() + 1 < end {
    _ = crossing.tick(true)
    outlook.follow(crossing)
    if crossing.turn is not :swinging(_, _) { continue }
    coming = chances.first_where(chance => chance.last > crossing.now())
    expect if coming is some(chance) { outlook == :chance(chance) } else { crossing.is_swing_spent }
    expect outlook.is_swing_enough(crossing) == (coming is not none)
  }
}
