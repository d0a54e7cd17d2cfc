// The customs that a population lives by.
import ./dice { Chance }
import ./tree { Sex, Ties }

// A span of ages in years, which includes both ends.
pub data Ages { youngest: Int, oldest: Int }

pub fn Ages.has(self, age: Int) -> Bool { @youngest <= age <= @oldest }

// Whether partners come from outside the population. If they're welcome, someone who seeks a
// partner finds one outside with this chance, and also whenever nobody inside will do.
pub type Outsiders = barred | welcome(Chance)

pub data PartnerCustoms {
  // The chance in each year that a single person seeks a partner, and that a couple separates.
  seeking_chance: Chance = 0.15,
  separation_chance: Chance = 0.005,
  outsiders: Outsiders = :welcome(0.1),
  // The ages at which a partnership may begin.
  women: Ages = Ages { youngest: 18, oldest: 50 },
  men: Ages = Ages { youngest: 18, oldest: 65 },
  largest_age_gap: Size = 12,
  // Kin of this degree or closer may not be partners. Siblings are 2, an uncle and his niece 3,
  // first cousins 4 and second cousins 6. An ancestor is forbidden at any distance.
  forbidden_degree: Size = 4,
  // Whether adoption counts toward that degree.
  ties: Ties = :birth_and_adoption,
  // How many partnerships one person may have in a lifetime, or none for no limit.
  most_in_a_life: Size? = none,
  // How many years pass between the end of one and the start of the next.
  years_between: Size = 1,
}

pub fn PartnerCustoms.ages(self, sex: Sex) -> Ages {
  if sex is :female { @women } else { @men }
}

pub data AdoptionCustoms {
  // The chance in each year that an orphan is offered to the couples who may adopt. While a
  // relative could take the child in, those are only the couples of such relatives.
  chance: Chance = 0.5,
  // Each adoptive parent is at least this many years older than the child.
  least_age_gap: Size = 18,
}

// `both` joins the father's and the mother's with a hyphen, taking the first part of each.
// `patronymic` is the father's given name with a suffix, and `matronymic` is the mother's.
pub type ChildSurname = fathers | mothers | both | patronymic(Suffixes) | matronymic(Suffixes)
pub data Suffixes { daughter: Text, son: Text }
pub type PartnerSurname = each_keeps_own | wife_takes_his | husband_takes_hers

pub data NamingCustoms {
  female_names: List<Text> = [
    "Ada", "Beatrix", "Clara", "Edith", "Freya", "Greta", "Hester", "Ida", "Joan", "Lena", "Maud",
    "Nell", "Orla", "Petra", "Rosa", "Sybil", "Thea", "Una", "Vera", "Winifred",
  ],
  male_names: List<Text> = [
    "Alban", "Bram", "Conrad", "Edmund", "Felix", "Giles", "Hugh", "Ivo", "Jasper", "Leif",
    "Martin", "Niall", "Osric", "Piers", "Ralph", "Simon", "Tobias", "Ulric", "Victor", "Walter",
  ],
  outsider_surnames: List<Text> = [
    "Ashby", "Brook", "Carver", "Dunn", "Elder", "Fenn", "Garth", "Holt", "Ingram", "Kemp", "Lowe",
    "Mercer", "Noakes", "Pike", "Reeve", "Stroud", "Thorne", "Webb",
  ],
  // The chance that a child is named after a grandparent or a parent.
  namesake_chance: Chance = 0.3,
  child_surname: ChildSurname = :fathers,
  partner_surname: PartnerSurname = :each_keeps_own,
}

pub fn NamingCustoms.given_names(self, sex: Sex) -> [Text] {
  if sex is :female { @female_names } else { @male_names }
}

// Where a new couple lives.
// - `own_household`: in one that either of them heads, or else in a new one.
// - `eldest_stays`: the same, but a head's eldest child at home brings their partner there.
// - `husbands_household` and `wifes_household`: wherever that partner lives.
pub type Residence = own_household | eldest_stays | husbands_household | wifes_household

pub data HouseholdCustoms {
  residence: Residence = :own_household,
  // A couple starts a new household rather than join one that has this many people, unless one of
  // them is its head. With none, a household never splits for its size.
  crowded_at: Size? = 12,
  // The parent whom the children live with after a separation.
  custody: Sex = :female,
}

// A line is a child and all their descendants, who come before the next sibling. `eldest_line` is
// primogeniture, `youngest_line` is ultimogeniture, and `eldest_living` is seniority.
pub type Order = eldest_line | youngest_line | eldest_living

// With `only`, a title passes neither to the other sex nor through it.
pub type Preference = either | first(Sex) | only(Sex)
pub type AdoptedHeirs = excluded | after_birth_heirs | equal

// The declared order in which the descendants of a title's root inherit it. The root is its first
// holder, or the person to whom it was last granted.
pub data Succession {
  order: Order = :eldest_line,
  sex: Preference = :either,
  adopted: AdoptedHeirs = :excluded,
}

pub data Customs {
  // Anyone younger is a minor.
  adult_age: Size = 16,
  mothers: Ages = Ages { youngest: 18, oldest: 45 },
  fathers: Ages = Ages { youngest: 18, oldest: 70 },
  partners: PartnerCustoms = PartnerCustoms {},
  naming: NamingCustoms = NamingCustoms {},
  households: HouseholdCustoms = HouseholdCustoms {},
  adoption: AdoptionCustoms = AdoptionCustoms {},
  succession: Succession = Succession {},
}
