import ./rules/families { FamilyId }

// The fewest leaps that each family has been taken across in.
import json { Json }

// The key is the family's name in its table, such as "lar" or "wild_17".
pub data Scores { fewest_leaps: Map<Text, Int> = Map() }
pub Scores is Json

pub fn Scores.best(self, id: FamilyId) -> Int? { @fewest_leaps.get(id.name) }

pub fn Scores.record(edit self, id: FamilyId, leaps: Int) {
  // A worse crossing never replaces a better one, and no other family's score changes.
  claim @best(id) == min(leaps, old @best(id) else leaps)
  claim every other: FamilyId { other == id or @best(other) == old @best(other) }

  @fewest_leaps[id.name] = min(leaps, @best(id) else leaps)
}

// One leap each.
pub fn Scores.is_perfect(self, id: FamilyId) -> Bool { @best(id) == id.family().members.size }

// Where a returning player starts.
pub fn Scores.first_not_crossed(self) -> FamilyId {
  FamilyId.all.first_where(id => @best(id) is none) else :lar
}

test "a returning player starts at the first uncrossed family, or at Lar if there's none" {
  var scores = Scores {}
  scores.record(:wild_60, 9)
  for id in FamilyId.all[..66] {
    expect scores.first_not_crossed() == id
    scores.record(id, 9)
  }

  expect scores.first_not_crossed() == :lar
}
