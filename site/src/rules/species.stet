// A species is only a look: the coats that a family wears, and the sky that it's met under. Each is
// a real species of gibbon.
pub table Species | title: Str {
  lar             | "Lar"
  agile           | "Agile"
  yellow_cheeked  | "Yellow-cheeked"
  silvery         | "Silvery"
  pileated        | "Pileated"
  hoolock         | "Hoolock"
  hainan          | "Hainan"
}
