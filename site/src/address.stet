// The page's address names the wild family that's being played, so that it can be sent to a friend.
import router
import ./rules/catalog { FamilyId }
import ./rules/wild { Wild }

pub fn family_in_address() -> FamilyId? {
  number = try router.query("wild")?.parse_digits(10)
  :wild(try Wild.all.first_where(wild => wild.number() == number))
}

// This adds no step to the history, so Back still leaves the page.
pub fn show_in_address(id: FamilyId) {
  match id {
    :wild(wild) => router.replace("/?wild={wild.number()}")
    :named(_) => if router.query("wild") is not none { router.replace("/") }
  }
}
