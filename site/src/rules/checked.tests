import ./families { FamilyId }

test "a family is refused if its releases strand anyone, or cost a miss" {
  lar = FamilyId.lar.checked()
  (mother, little_one) = (lar.releases[0], lar.releases[1])
  expect check(lar.family, [mother, little_one]) is not none
  expect check(lar.family, []) is none
  expect check(lar.family, [mother]) is none
  expect check(lar.family, [mother, little_one + 40]) is none
  expect check(lar.family, [40, mother, little_one]) is none
}
