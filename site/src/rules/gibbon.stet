// No family has two gibbons of the same role, so a role also says which gibbon is meant.
// - `weight` is in kilograms.
// - `size` scales the whole body, and a grown gibbon's is about 1.
// - `period` is the seconds that one swing to and fro takes.
// - `fling` is the speed that it passes the bottom of a full swing at.
pub table Gibbon | title: Str    | weight: Int | size: F64 | period: F64 | fling: F64 {
  father         | "Father"      | 9           | 1.08      | 2.05        | 335.0
  mother         | "Mother"      | 8           | 1.0       | 1.95        | 345.0
  grandmother    | "Grandmother" | 7           | 0.96      | 2.2         | 345.0
  brother        | "Brother"     | 6           | 0.86      | 1.7         | 375.0
  sister         | "Sister"      | 5           | 0.78      | 1.55        | 395.0
  little_one     | "Little One"  | 2           | 0.55      | 1.4         | 290.0
}

claim every gibbon: Gibbon {
  gibbon == :little_one or gibbon.weight > Gibbon.little_one.weight
}

// How far its hand is from the middle of its body, with the arm stretched out.
pub fn Gibbon.reach(self) -> F64 { 78.0 * @size }

pub fn weight_of(gibbons: [Gibbon]) -> Int { gibbons.sum(gibbon => gibbon.weight) }
