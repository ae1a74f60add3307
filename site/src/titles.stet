// What the page calls each family, and says of it.
import ./rules/clearing { Setting }
import ./rules/families { FamilyId, named_families, wild_families }
import ./rules/gibbon { Gibbon }

pub fn title(id: FamilyId) -> Text {
  if id.is_wild() { "Wild family {id.number()}" } else { "The {id.species.title} family" }
}

pub fn ordinal(id: FamilyId) -> Text {
  count = if id.is_wild() { wild_families.size } else { named_families.size }
  "{id.number()} of {count}"
}

pub fn picture_name(id: FamilyId) -> Text {
  if id.is_wild() { "gibbons-wild-{id.number()}.png" } else { "gibbons-{id.name}.png" }
}

// A wild family's is worked out from its trees and its line, so that it can't go stale.
pub fn hint(id: FamilyId) -> Text {
  if written_hint(id) is some(written) { return written }
  family = id.family()
  plan = if id.needs_planning() {
    "The first chance isn't always the best."
  } else {
    about_line(family.members)
  }

  "{about_trees(family.setting)} {plan}"
}

table written_hint(id: FamilyId) -> Str? {
  :lar            => "Mother goes first, and her leap lends Little One a swing."
  :agile          => "A leap can add to the swing that's there, or use it up."
  :yellow_cheeked => "The wind is up, and it leans on both trees."
  :silvery        => "The far bough is higher. Grandmother takes her time."
  :pileated       => "These two trees keep different time, and drift in and out of step."
  :hoolock        => "Sister is too light to lend much. Build up the swing before her turn."
  :hainan         => "The rarest of all, and there are six to get across."
  else            => none
}

// Whatever stands out the most.
fn about_trees(setting: Setting) -> Str {
  lag = setting.far_period - setting.near_period
  if lag > 0.35 { return "The far tree swings slower than the near one." }
  if lag < -0.35 { return "The far tree swings faster than the near one." }
  if setting.rise >= 25.0 { return "The far bough is higher." }
  if setting.wind >= 12.0 { return "The wind is up." }
  if setting.rise <= -40.0 { return "The far bough is lower." }
  if lag == 0.0 { "The trees keep the same time." } else { "The trees drift in and out of step." }
}

fn about_line(members: [Gibbon]) -> Text {
  place = members.find(:little_one) else panic("a family has no Little One")
  lender = members[place - 1].title
  if place == members.size - 1 {
    return "Little One goes last, on the swing that {lender} leaves."
  }

  "Little One isn't last, and goes right after {lender}."
}
