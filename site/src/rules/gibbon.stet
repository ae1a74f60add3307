// No family has two gibbons of the same role, so a role also says which gibbon is meant.
// - `weight` is in kilograms.
// - `size` scales the whole body, and a grown gibbon's is about 1.
// - `period` is the seconds that one swing to and fro takes.
// - `fling` is the speed that it passes the bottom of a full swing at.
// - `carry` is the share of the bough's own speed that throws it along, which is most for the
//   lightest.
pub table Gibbon | title: Str    | weight: Int | size: F64 | period: F64 | fling: F64 | carry: F64 {
  father         | "Father"      | 9           | 1.08      | 2.05        | 410.0      | 0.4
  mother         | "Mother"      | 8           | 1.0       | 1.95        | 420.0      | 0.4
  grandmother    | "Grandmother" | 7           | 0.96      | 2.2         | 425.0      | 0.45
  brother        | "Brother"     | 6           | 0.86      | 1.7         | 440.0      | 0.5
  sister         | "Sister"      | 5           | 0.78      | 1.55        | 450.0      | 0.55
  little_one     | "Little One"  | 2           | 0.55      | 1.35        | 320.0      | 1.0
}

claim every gibbon: Gibbon {
  gibbon == :little_one or gibbon.weight > Gibbon.little_one.weight
}

// How far its hand is from the middle of its body, with the arm stretched out.
pub fn Gibbon.reach(self) -> F64 { 78.0 * @size }

pub fn weight_of(gibbons: [Gibbon]) -> Int { gibbons.sum(gibbon => gibbon.weight) }
