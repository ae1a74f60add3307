import ../rules/checked { is_held }
import ../rules/families { FamilyId }
import ./shoot { Shoot }

test "each gibbon's take runs without a break from the near tip to the far bough" {
  id = each(FamilyId.all)
  var shoot = Shoot(id.family())
  for _ in 0..3600 {
    shoot.run(1, is_held: is_held(id.checked().releases, shoot.crossing))
  }

  expect shoot.study.crossings.map(it => it.gibbon) == id.family().members
  expect shoot.study.spares.is_empty()
  for leap in shoot.study.crossings {
    [first, .., last] = leap.exposures else panic("a take is too short")
    expect (first.pose.trail_hand - first.near.tip()).length() < 1e-6
    expect last.pose.lead_hand.x >= last.far.tip().x - 1e-6
    for index in 1..leap.exposures.size {
      expect (leap.exposures[index].pose.chest - leap.exposures[index - 1].pose.chest).length()
        < 45.0
    }
  }
}

test "the leap of one who goes back becomes a spare" {
  var shoot = Shoot(FamilyId.lar.family())
  shoot.run(132, is_held: true)
  shoot.run(200)
  expect shoot.study.crossings.size == 1
  shoot.run(3000)
  expect shoot.study.crossings.is_empty() and shoot.study.spares.map(it => it.gibbon) == [:mother]
}

test "long holds and many misses don't pile up" {
  var shoot = Shoot(FamilyId.hainan.family())
  shoot.run(5000, is_held: true)
  expect shoot.study.rolling.size == 34
  while shoot.crossing.leaps < 30 {
    shoot.run(1)
    shoot.run(40, is_held: true)
  }

  expect shoot.study.spares.size == 10
}
