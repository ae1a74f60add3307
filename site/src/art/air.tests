import ../rules/families { FamilyId }
import ./shoot { Shoot }

test "a takeoff and a landing each shake leaves loose, which are gone a few seconds later" {
  var shoot = Shoot(FamilyId.lar.family())
  shoot.run(136, is_held: true)
  shoot.run(260 - 136)
  expect shoot.air.flurries.map(flurry => flurry.at.x.sign()) == [-1.0, 1.0]
  shoot.run(700 - 260)
  expect shoot.air.flurries.is_empty()
}
