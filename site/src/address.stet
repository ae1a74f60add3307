import ./rules/families { FamilyId, wild_families }

// The page's address names the wild family that's being played, so that it can be sent to a friend.
import router

pub fn family_in_address() -> FamilyId? {
  number = try router.query("wild")?.parse_digits(10)
  wild_families.first_where(id => id.number() == number)
}

// This adds no step to the history, so Back still leaves the page.
pub fn show_in_address(id: FamilyId) {
  if id.is_wild() {
    router.replace("/?wild={id.number()}")
  } else if router.query("wild") is not none {
    router.replace("/")
  }
}
