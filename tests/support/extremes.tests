// Takes the numbers in some customs to the ends of their ranges.
import families { Ages, Customs, Sex }

// A limit is either as small or as large as its type allows.
pub type End = least | most

pub type Extreme =
  | adult_age(End)
  // The ages for a birth or a partnership start at 0, or have no end.
  | parents_ages(Sex, End)
  | partners_ages(Sex, End)
  | largest_age_gap(End)
  | forbidden_degree(End)
  | most_in_a_life(End)
  | years_between(End)
  | crowded_at(End)
  | adoption_age_gap(End)
  | chances(End)
  | no_limit_on_partners

fn size_at(end: End) -> Size {
  if end is :least { 0 } else { Size.largest() }
}

fn widen(edit ages: Ages, end: End) {
  if end is :least { ages.youngest = 0 } else { ages.oldest = Int.max_value() }
}

pub fn apply(edit customs: Customs, extreme: Extreme) {
  match extreme {
    :adult_age(end) => customs.adult_age = size_at(end)
    :parents_ages(:female, end) => widen(edit customs.mothers, end)
    :parents_ages(:male, end) => widen(edit customs.fathers, end)
    :partners_ages(:female, end) => widen(edit customs.partners.women, end)
    :partners_ages(:male, end) => widen(edit customs.partners.men, end)
    :largest_age_gap(end) => customs.partners.largest_age_gap = size_at(end)
    :forbidden_degree(end) => customs.partners.forbidden_degree = size_at(end)
    :most_in_a_life(end) => customs.partners.most_in_a_life = size_at(end)
    :years_between(end) => customs.partners.years_between = size_at(end)
    :crowded_at(end) => customs.households.crowded_at = size_at(end)
    :adoption_age_gap(end) => customs.adoption.least_age_gap = size_at(end)
    :chances(end) => {
      chance = if end is :least { 0.0 } else { 1.0 }
      customs.partners.seeking_chance = chance
      customs.partners.separation_chance = chance
      customs.naming.namesake_chance = chance
      customs.adoption.chance = chance
    }
    :no_limit_on_partners => {
      widen(edit customs.partners.women, :most)
      widen(edit customs.partners.men, :most)
      customs.partners.largest_age_gap = Size.largest()
      customs.partners.most_in_a_life = none
    }
  }
}
