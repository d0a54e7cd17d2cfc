// Short ways to start a population in a test.
import families {
  Customs, Event, Founder, Parents, PartnerCustoms, PersonId, Population, Rates, Sex,
}
import random

// Nobody is born, and nobody dies.
pub const still = Rates { births: [], deaths: [] }

// No partnership begins or ends by choice.
pub const settled = Customs {
  partners: PartnerCustoms { seeking_chance: 0.0, separation_chance: 0.0 },
}

// Everyone who is single seeks a partner, and only within the population.
pub const eager = PartnerCustoms { seeking_chance: 1.0, separation_chance: 0.0, outsiders: :barred }

pub fn add(
  edit world: Population,
  given_name: Str,
  sex: Sex,
  born: i32,
  parents: Parents? = none,
) -> PersonId {
  world.add_founder(Founder { given_name, surname: "Vale", sex, born, parents })
}

pub fn add_couple(edit world: Population, born: i32) -> Parents {
  mother = world.add_founder(Founder { given_name: "Eve", surname: "Moor", sex: :female, born })
  father = add(edit world, "Tom", :male, born)
  _ = world.add_partnership(mother, father)
  Parents { mother, father }
}

pub fn run(edit world: Population, years: Int, seed: Int = 1) -> List<Event> {
  var rng = random.new(seed), events = List<Event>()
  for _ in 0..years { events.append(world.advance(() => rng.next())) }
  events
}
