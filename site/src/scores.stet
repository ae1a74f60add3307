// The fewest leaps that each family has been taken across in.
import json { Json }
import ./rules/families { Species }

// The key is the species' name.
pub data Scores { fewest_leaps: Map<Text, Int> = Map() }
pub Scores is Json

pub fn Scores.best(self, species: Species) -> Int? { @fewest_leaps.get(species.name) }

pub fn Scores.record(edit self, species: Species, leaps: Int) {
  // A worse crossing never replaces a better one, and no other family's score changes.
  claim @best(species) == min(leaps, old @best(species) else leaps)
  claim every other: Species { other == species or @best(other) == old @best(other) }

  @fewest_leaps[species.name] = min(leaps, @best(species) else leaps)
}

// Where a returning player starts.
pub fn Scores.first_not_crossed(self) -> Species {
  Species.all.first_where(species => @best(species) is none) else :lar
}
