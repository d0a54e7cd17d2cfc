// The customs that a population lives by.
import ./tree { Sex, Ties }

// A span of ages in years, which includes both ends.
pub data Ages { youngest: Int, oldest: Int }

pub fn Ages.has(self, age: Int) -> Bool { @youngest <= age <= @oldest }

pub data PartnerCustoms {
  // The ages at which a partnership may begin.
  women: Ages = Ages { youngest: 18, oldest: 50 },
  men: Ages = Ages { youngest: 18, oldest: 65 },
  largest_age_gap: Size = 12,
  // Kin of this degree or closer may not be partners. Siblings are 2, an uncle and his niece 3,
  // first cousins 4 and second cousins 6. An ancestor is forbidden at any distance.
  forbidden_degree: Size = 4,
  // Whether adoption counts toward that degree.
  ties: Ties = :birth_and_adoption,
  // How many partnerships one person may have in a lifetime, or none for no limit.
  most_in_a_life: Size? = none,
  // How many years pass between the end of one and the start of the next.
  years_between: Size = 1,
}

pub fn PartnerCustoms.ages(self, sex: Sex) -> Ages {
  if sex is :female { @women } else { @men }
}

pub data AdoptionCustoms {
  // Each adoptive parent is at least this many years older than the child.
  least_age_gap: Int = 18,
}

// A line is a child and all their descendants, who come before the next sibling. `eldest_line` is
// primogeniture, `youngest_line` is ultimogeniture, and `eldest_living` is seniority.
pub type Order = eldest_line | youngest_line | eldest_living

// With `only`, a title passes neither to the other sex nor through it.
pub type Preference = either | first(Sex) | only(Sex)
pub type AdoptedHeirs = excluded | after_birth_heirs | equal

// The declared order in which the descendants of a title's first holder inherit it.
pub data Succession {
  order: Order = :eldest_line,
  sex: Preference = :either,
  adopted: AdoptedHeirs = :excluded,
}

pub data Customs {
  // Anyone younger is a minor.
  adult_age: Int = 16,
  mothers: Ages = Ages { youngest: 18, oldest: 45 },
  fathers: Ages = Ages { youngest: 18, oldest: 70 },
  partners: PartnerCustoms = PartnerCustoms {},
  adoption: AdoptionCustoms = AdoptionCustoms {},
  succession: Succession = Succession {},
}
