// Short ways to start a population in a test.
import families {
  AdoptionCustoms, Customs, Event, Founder, Parents, PartnerCustoms, PersonId, Population, Rates,
  Sex, Tenure, TitleId,
}
import random

// Nobody is born, and nobody dies.
pub const still = Rates { births: [], deaths: [] }

// No partnership begins or ends by choice.
pub const settled = Customs {
  partners: PartnerCustoms { seeking_chance: 0.0, separation_chance: 0.0 },
}

// Everyone who is single seeks a partner, and only within the population.
pub const eager = PartnerCustoms { seeking_chance: 1.0, separation_chance: 0.0, outsiders: :barred }

pub fn add(
  edit world: Population,
  given_name: Str,
  sex: Sex,
  born: i32,
  parents: Parents? = none,
) -> PersonId {
  world.add_founder(Founder { given_name, surname: "Vale", sex, born, parents })
}

pub fn add_couple(edit world: Population, born: i32) -> Parents {
  mother = world.add_founder(Founder { given_name: "Eve", surname: "Moor", sex: :female, born })
  father = add(edit world, "Tom", :male, born)
  _ = world.add_partnership(mother, father)
  Parents { mother, father }
}

pub fn run(edit world: Population, years: Int, seed: Int = 1) -> List<Event> {
  var rng = random.new(seed), events = List<Event>()
  for _ in 0..years { events.append(world.advance(() => rng.next())) }
  events
}

// A king and queen with three children, and their eldest son's wife and child.
pub data Court {
  hugh: PersonId,
  ada: PersonId,
  ivo: PersonId,
  nell: PersonId,
  wat: PersonId,
  joan: PersonId,
  piers: PersonId,
  crown: TitleId,
}

// Nobody is adopted, either.
pub const quiet = Customs { ..settled, adoption: AdoptionCustoms { chance: 0.0 } }

// Starts in 1200. Ivo and Piers live in Joan's household, and the rest in Hugh's.
pub fn start_court(rates: Rates = still, customs: Customs = quiet) -> (Population, Court) {
  var world = Population(1200, rates, customs)
  hugh = add(edit world, "Hugh", :male, 1150)
  ada = world.add_founder(Founder { given_name: "Ada", surname: "Moor", sex: :female, born: 1155 })
  _ = world.add_partnership(hugh, ada)
  royals = Parents { mother: ada, father: hugh }
  ivo = add(edit world, "Ivo", :male, 1175, royals)
  nell = add(edit world, "Nell", :female, 1178, royals)
  wat = add(edit world, "Wat", :male, 1190, royals)
  joan =
    world.add_founder(Founder { given_name: "Joan", surname: "Rook", sex: :female, born: 1176 })
  _ = world.add_partnership(joan, ivo)
  piers = add(edit world, "Piers", :male, 1196, Parents { mother: joan, father: ivo })
  crown = world.add_title("The Crown", hugh)
  (world, Court { hugh, ada, ivo, nell, wat, joan, piers, crown })
}

pub fn holders(tenures: [Tenure]) -> List<(PersonId, Int)> {
  tenures.map(tenure => (tenure.holder, tenure.since))
}
