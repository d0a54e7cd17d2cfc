// The reasons for refusing a change. The register gives those about people and partnerships, and
// the calls in families.stet check the rest, such as those about titles.

// Why a change to the population wasn't made.
pub type Refusal =
  | not_born_yet
  | dead
  | wrong_sex
  | wrong_age
  // This never reaches a user. The register gives it if chance proposes someone whom only the user
  // may have adopted, and `advance` proposes nobody like that.
  | not_adoptable
  | not_free
  | age_gap
  | too_close
  | already_ended
  | extinct
  | barred
  | already_holder
  | already_adopted
  | own_child
  | makes_partners_kin

Refusal is Shown {
  fn text(self) -> Text {
    match self {
      :not_born_yet => "that year of birth is still to come"
      :dead => "that person has died"
      :wrong_sex => "a couple is a woman and a man"
      :wrong_age => "the customs don't allow it at that age"
      :not_adoptable => "only an orphan with no family of their own is adopted by chance"
      :not_free => "that person isn't free to take a partner"
      :age_gap => "their ages are too far apart"
      :too_close => "they are too closely related"
      :already_ended => "that partnership has already ended"
      :extinct => "that title is extinct"
      :barred => "that person is barred from the title"
      :already_holder => "that person already holds the title"
      :already_adopted => "that person was adopted before"
      :own_child => "that person was born to one of the adopters"
      :makes_partners_kin => "that would make two partners, past or present, too closely related"
    }
  }
}
