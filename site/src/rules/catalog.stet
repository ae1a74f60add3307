// Every family that can be played: the seven that are named for their species, and the wild ones.
import ./checked { CheckedFamily }
import ./crossing { Family }
import ./families { Species }
import ./wild { Wild }

pub type FamilyId = named(Species) | wild(Wild)

// In the order that they're met.
pub const all_families: List<FamilyId> =
  Species.all.map(species => FamilyId.named(species)) + Wild.all.map(wild => FamilyId.wild(wild))

pub fn FamilyId.checked(self) -> CheckedFamily {
  match self {
    :named(species) => species.checked()
    :wild(wild) => wild.checked()
  }
}

pub fn FamilyId.family(self) -> Family { @checked().family }
