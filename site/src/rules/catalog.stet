// Every family that can be played: the seven that are named for their species, and the wild ones.
import ./checked { CheckedFamily }
import ./crossing { Family }
import ./families { Species }
import ./wild { Wild }

pub type FamilyId = named(Species) | wild(Wild)

// In the order that they're met.
pub const all_families: List<FamilyId> =
  Species.all.map(species => FamilyId.named(species)) + Wild.all.map(wild => FamilyId.wild(wild))

pub fn FamilyId.checked(self) -> CheckedFamily {
  match self {
    :named(species) => species.checked()
    :wild(wild) => wild.checked()
  }
}

pub fn FamilyId.family(self) -> Family { @checked().family }

// Whose coats and sky it wears.
pub fn FamilyId.species(self) -> Species {
  match self {
    :named(species) => species
    :wild(wild) => wild.species
  }
}

pub fn FamilyId.next(self) -> FamilyId? { all_families.get((try all_families.find(self)) + 1) }

test "the wild families follow the seven, in order" {
  expect FamilyId.named(:lar).next() == :named(:agile)
  expect FamilyId.named(:hainan).next() == :wild(:wild_1)
  expect FamilyId.wild(:wild_59).next() == :wild(:wild_60)
  expect FamilyId.wild(:wild_60).next() is none
}
