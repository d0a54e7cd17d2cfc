// Turns generated choices into the customs and founders of a small history.
import families {
  AdoptionCustoms, Ages, ChildSurname, Customs, HouseholdCustoms, NamingCustoms, PartnerCustoms,
  PartnerSurname, Population, Rates, Residence, Sex, Succession, Ties,
}
import ./helpers { add_couple }

// Lives are short and eventful, so that a small history has many generations and orphans.
pub const hard_times = Rates { births: [(0, 0.45)], deaths: [(0, 0.02), (6, 0.11), (18, 0.4)] }

pub type Small = Int where 0 <= it <= 6

pub data Choices {
  forbidden_degree: Small,
  ties: Ties,
  years_between: Small,
  is_open: Bool,
  // Whether few people seek a partner, which leaves singles for the user to match.
  is_shy: Bool,
  // Whether people take partners and have children before they come of age.
  comes_of_age_late: Bool,
  is_adoption_certain: Bool,
  residence: Residence,
  crowded_at: Small?,
  custody: Sex,
  child_surname: ChildSurname,
  partner_surname: PartnerSurname,
  succession: Succession,
}

pub const usual = Choices {
  forbidden_degree: 4,
  ties: :birth_and_adoption,
  years_between: 3,
  is_open: true,
  is_shy: false,
  comes_of_age_late: false,
  is_adoption_certain: false,
  residence: :eldest_stays,
  crowded_at: 6,
  custody: :female,
  child_surname: :both,
  partner_surname: :wife_takes_his,
  succession: Succession {},
}

pub fn customs_from(choices: Choices) -> Customs {
  Customs {
    adult_age: if choices.comes_of_age_late { 9 } else { 5 },
    mothers: Ages { youngest: 6, oldest: 14 },
    fathers: Ages { youngest: 7, oldest: 17 },
    partners: PartnerCustoms {
      seeking_chance: if choices.is_shy { 0.15 } else { 0.6 },
      separation_chance: 0.08,
      outsiders: if choices.is_open { :welcome(0.1) } else { :barred },
      women: Ages { youngest: 5, oldest: 16 },
      men: Ages { youngest: 6, oldest: 20 },
      largest_age_gap: 9,
      forbidden_degree: choices.forbidden_degree,
      ties: choices.ties,
      most_in_a_life: 3,
      years_between: choices.years_between / 3,
    },
    naming: NamingCustoms {
      child_surname: choices.child_surname,
      partner_surname: choices.partner_surname,
    },
    households: HouseholdCustoms {
      residence: choices.residence,
      crowded_at: choices.crowded_at,
      custody: choices.custody,
    },
    adoption: AdoptionCustoms {
      chance: if choices.is_adoption_certain { 1.0 } else { 0.6 },
      least_age_gap: 3,
    },
    succession: choices.succession,
  }
}

pub fn found(customs: Customs, laws: [Succession]) -> Population {
  var world = Population(0, hard_times, customs)
  couples = List.filled_by(8, _ => add_couple(edit world, -7))
  for at, law in laws.first_items(8) {
    _ = world.add_title(
      "Title",
      if at % 2 == 0 { couples[at].father } else { couples[at].mother },
      law,
    )
  }

  world
}
