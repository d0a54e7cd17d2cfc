// How likely births and deaths are at each age.
import ./dice { Chance }
import ./tree { Sex }

// An age, and the chance in each year from that age until the next band's. Bands go youngest first.
// Below the first one the chance is 0, and the last one has no end.
pub type Band = (Size, Chance)

pub data Rates {
  // The chance that a woman who has a partner gives birth, by her age.
  births: List<Band>,
  deaths: List<Band>,
  // If it's given, this takes the place of `deaths` for males.
  male_deaths: List<Band>? = none,
  // The chance that a newborn is a girl.
  daughters: Chance = 0.49,
}

pub fn Rates.birth_chance(self, age: Int) -> Chance { chance_at(@births, age) }

pub fn Rates.death_chance(self, sex: Sex, age: Int) -> Chance {
  if sex is :male and @male_deaths is some(bands) {
    chance_at(bands, age)
  } else {
    chance_at(@deaths, age)
  }
}

fn chance_at(bands: [Band], age: Int) -> Chance {
  (_, chance) = bands.last_where(((from_age, _)) => from_age <= age) else return 0.0
  chance
}

test "a band lasts until the next one begins" {
  rates = Rates { births: [(18, 0.3), (40, 0.1)], deaths: [(0, 0.5)], male_deaths: [(0, 0.6)] }
  expect [17, 18, 39, 40, 999].map(age => F64(rates.birth_chance(age))) == [0.0, 0.3, 0.3, 0.1, 0.1]
  expect rates.death_chance(:female, 0) == 0.5 and rates.death_chance(:male, 0) == 0.6
}
