// How likely births and deaths are at each age.
import ./dice { Chance }
import ./tree { Sex }

// An age, and the chance in each year from that age until the next band's. Bands go youngest first.
// Below the first one the chance is 0, and the last one has no end.
pub type Band = (Size, Chance)

pub data Rates {
  // The chance that a woman who has a partner gives birth, by her age.
  births: List<Band>,
  deaths: List<Band>,
  // If it's given, this takes the place of `deaths` for males.
  male_deaths: List<Band>? = none,
  // The chance that a newborn is a girl.
  daughters: Chance = 0.49,
}

pub fn Rates.birth_chance(self, age: Int) -> Chance { chance_at(@births, age) }

pub fn Rates.death_chance(self, sex: Sex, age: Int) -> Chance { chance_at(@death_bands(sex), age) }

// Returns the first age from which death is certain at every age, or none if there's no such age.
pub fn Rates.oldest_age(self, sex: Sex) -> Int? {
  var oldest: Int? = none
  for (from_age, chance) in reverse @death_bands(sex) {
    if chance < 1.0 { break }
    oldest = from_age
  }

  oldest
}

fn Rates.death_bands(self, sex: Sex) -> [Band] {
  if sex is :male and @male_deaths is some(bands) { bands } else { @deaths }
}

fn chance_at(bands: [Band], age: Int) -> Chance {
  (_, chance) = bands.last_where(((from_age, _)) => from_age <= age) else return 0.0
  chance
}

test "a band lasts until the next one begins" {
  rates = Rates { births: [(18, 0.3), (40, 0.1)], deaths: [(0, 0.5)], male_deaths: [(0, 0.6)] }
  expect [17, 18, 39, 40, 999].map(age => F64(rates.birth_chance(age))) == [0.0, 0.3, 0.3, 0.1, 0.1]
  expect rates.death_chance(:female, 0) == 0.5 and rates.death_chance(:male, 0) == 0.6
}
