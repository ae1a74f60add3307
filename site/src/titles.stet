// What the page calls each family, and says of it.
import ./rules/catalog { FamilyId }
import ./rules/clearing { Setting }
import ./rules/families { Species }
import ./rules/gibbon { Gibbon }
import ./rules/wild { Wild }

pub fn title(id: FamilyId) -> Text {
  match id {
    :named(species) => "The {species.title} family"
    :wild(wild) => "Wild family {wild.number()}"
  }
}

pub fn ordinal(id: FamilyId) -> Text {
  match id {
    :named(species) => "{Int(species) + 1} of {Species.all.size}"
    :wild(wild) => "{wild.number()} of {Wild.all.size}"
  }
}

pub fn picture_name(id: FamilyId) -> Text {
  match id {
    :named(species) => "gibbons-{species.name}.png"
    :wild(wild) => "gibbons-wild-{wild.number()}.png"
  }
}

// A wild family's is worked out from its trees and its line, so that it can't go stale.
pub fn hint(id: FamilyId) -> Text {
  match id {
    :named(species) => species.hint
    :wild(wild) => {
      family = wild.family()
      plan = if wild.needs_planning() {
        "The first chance isn't always the best."
      } else {
        about_line(family.members)
      }

      "{about_trees(family.setting)} {plan}"
    }
  }
}

// Whatever stands out the most.
fn about_trees(setting: Setting) -> Str {
  lag = setting.far_period - setting.near_period
  if lag > 0.35 { return "The far tree swings slower than the near one." }
  if lag < -0.35 { return "The far tree swings faster than the near one." }
  if setting.rise >= 25.0 { return "The far bough is higher." }
  if setting.wind >= 12.0 { return "The wind is up." }
  if setting.rise <= -40.0 { return "The far bough is lower." }
  if lag == 0.0 { "The trees keep the same time." } else { "The trees drift in and out of step." }
}

fn about_line(members: [Gibbon]) -> Text {
  place = members.find(:little_one) else panic("a family has no Little One")
  lender = members[place - 1].title
  if place == members.size - 1 {
    return "Little One goes last, on the swing that {lender} leaves."
  }

  "Little One isn't last, and goes right after {lender}."
}
