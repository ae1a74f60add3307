// Where each member of a family is. Every gibbon is in the line, climbing back to it, or across.
import ./gibbon { Gibbon, weight_of }

pub data Climber { gibbon: Gibbon, since: Int }

// The first in `line` is the one whose turn it is, and stays there until its leap has ended.
pub type Troop {
  pub readonly family: List<Gibbon>,
  pub readonly line: List<Gibbon>,
  pub readonly climbers: List<Climber> = [],
  pub readonly across: List<Gibbon> = [],
}
  // The family's count never changes.
  claim @line.size + @climbers.size + @across.size == @family.size
  // Nor is anyone swapped for a copy of someone else.
  claim every gibbon: Gibbon {
    @line.count(other => other == gibbon)
        + @climbers.count(climber => climber.gibbon == gibbon)
        + @across.count(other => other == gibbon)
      == @family.count(other => other == gibbon)
  }

pub fn Troop.new(family: [Gibbon]) -> Troop {
  claim result.family == family and result.line == family

  Troop { family, line: family }
}

pub fn Troop.is_across(self) -> Bool {
  claim result == (@line.is_empty() and @climbers.is_empty())

  @across.size == @family.size
}

// The first in line has caught the far bough.
pub fn Troop.land(edit self) {
  require not @line.is_empty()

  claim identical(self, Troop {
    ..old self,
    line: old @line[1..],
    across: old @across + [old @line[0]],
  })

  @across.push(@line.remove(0))
}

// The first in line has missed.
pub fn Troop.fall(edit self, now: Int) {
  require not @line.is_empty()

  claim @line == old @line[1..] and @across == old @across and @family == old @family
  claim @climbers == old @climbers + [Climber { gibbon: old @line[0], since: now }]

  @climbers.push(Climber { gibbon: @line.remove(0), since: now })
}

// Whoever has been climbing the longest reaches the end of the line.
pub fn Troop.rejoin(edit self) {
  require not @climbers.is_empty()

  claim @line == old @line + [old @climbers[0].gibbon]
  claim @climbers == old @climbers[1..] and @across == old @across and @family == old @family

  @line.push(@climbers.remove(0).gibbon)
}

// The first in line lets the others go ahead.
pub fn Troop.step_aside(edit self) {
  require not @line.is_empty()

  claim @line == old @line[1..] + [old @line[0]] and weight_of(@line) == weight_of(old @line)
  claim @climbers == old @climbers and @across == old @across and @family == old @family

  first = @line.remove(0)
  @line.push(first)
}

// One who has crossed drops from the far bough, to climb the near tree again.
pub fn Troop.go_back(edit self, index: Int, now: Int) {
  require 0 <= index < @across.size

  claim @line == old @line and @family == old @family
  claim @climbers == old @climbers + [Climber { gibbon: old @across[index], since: now }]

  @climbers.push(Climber { gibbon: @across.remove(index), since: now })
}
