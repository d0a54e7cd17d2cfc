// Short ways to start a population in a test.
import families {
  Adoption, AdoptionCustoms, Customs, Event, Founder, Parents, PartnerCustoms, PartnershipId,
  PersonId, Population, Rates, Sex, Succession, Tenure, TitleId,
}
import random

// Nobody is born, and nobody dies.
pub const still = Rates { births: [], deaths: [] }

// No partnership begins or ends by choice.
pub const settled = Customs {
  partners: PartnerCustoms { seeking_chance: 0.0, separation_chance: 0.0 },
}

// Nobody is adopted, either.
pub const quiet = Customs { ..settled, adoption: AdoptionCustoms { chance: 0.0 } }

// Every orphan is adopted, if some couple may have them.
pub const certain_adoption = Customs { ..settled, adoption: AdoptionCustoms { chance: 1.0 } }

// Everyone who is single seeks a partner, and only within the population.
pub const eager = PartnerCustoms { seeking_chance: 1.0, separation_chance: 0.0, outsiders: :barred }

// Someone whose name has no surname in it is a Vale.
pub fn add(
  edit world: Population,
  name: Str,
  sex: Sex,
  born: i32,
  parents: Parents? = none,
) -> PersonId {
  (given_name, surname) = name.cut(' ')
  world.add_founder(Founder { given_name, surname: surname else "Vale", sex, born, parents })
}

pub fn add_couple(edit world: Population, born: i32) -> Parents {
  mother = add(edit world, "Eve Moor", :female, born)
  father = add(edit world, "Tom", :male, born)
  _ = world.add_partnership(mother, father)
  Parents { mother, father }
}

pub fn run(edit world: Population, years: Int, seed: Int = 1) -> List<Event> {
  var rng = random.new(seed), events = List<Event>()
  for _ in 0..years { events.append(world.advance(() => rng.next())) }
  events
}

pub fn holders(tenures: [Tenure]) -> List<(PersonId, Int)> {
  tenures.map(tenure => (tenure.holder, tenure.since))
}

pub fn head_of(world: Population, id: PersonId) -> PersonId? { world.household_of(id)?.head() }

// Adds Hugh and Ada, who are the king and queen of both the court and the realm.
pub fn add_royals(edit world: Population) -> Parents {
  father = add(edit world, "Hugh", :male, 1150)
  mother = add(edit world, "Ada Moor", :female, 1155)
  _ = world.add_partnership(father, mother)
  Parents { mother, father }
}

// Adds Tom and Joan, and their children Piers and Una.
pub fn add_rooks(edit world: Population) -> Parents {
  father = add(edit world, "Tom Rook", :male, 1173)
  mother = add(edit world, "Joan Fenn", :female, 1172)
  _ = world.add_partnership(father, mother)
  rooks = Parents { mother, father }
  _ = add(edit world, "Piers Rook", :male, 1194, rooks)
  _ = add(edit world, "Una Rook", :female, 1196, rooks)
  rooks
}

// One family, for tests of who succeeds whom. It's a king and queen with three children, and their
// eldest son's wife and child.
pub data Court {
  hugh: PersonId,
  ada: PersonId,
  ivo: PersonId,
  nell: PersonId,
  wat: PersonId,
  joan: PersonId,
  piers: PersonId,
  crown: TitleId,
}

// Starts in 1200. Ivo and Piers live in Joan's household, and the rest in Hugh's.
pub fn start_court(rates: Rates = still, customs: Customs = quiet) -> (Population, Court) {
  var world = Population(1200, rates, customs)
  royals = add_royals(edit world)
  (hugh, ada) = (royals.father, royals.mother)
  ivo = add(edit world, "Ivo", :male, 1175, royals)
  nell = add(edit world, "Nell", :female, 1178, royals)
  wat = add(edit world, "Wat", :male, 1190, royals)
  joan = add(edit world, "Joan Rook", :female, 1176)
  _ = world.add_partnership(joan, ivo)
  piers = add(edit world, "Piers", :male, 1196, Parents { mother: joan, father: ivo })
  crown = world.add_title("The Crown", hugh)
  (world, Court { hugh, ada, ivo, nell, wat, joan, piers, crown })
}

// Two families, for tests of children who move between them. They are a king and queen with one
// daughter, and the Rooks, who are no kin to them.
pub data Realm {
  hugh: PersonId,
  ada: PersonId,
  nell: PersonId,
  tom: PersonId,
  joan: PersonId,
  piers: PersonId,
  una: PersonId,
  royals: PartnershipId,
  crown: TitleId,
  earldom: TitleId,
  barony: TitleId,
  manor: TitleId,
}

// Starts in 1200. The Rooks live in Joan's household, and the Vales in Hugh's.
pub fn start_realm(customs: Customs = quiet) -> (Population, Realm) {
  var world = Population(1200, still, customs)
  Parents { mother: ada, father: hugh } = add_royals(edit world)
  royals = world.person(hugh).partnerships[0]
  nell = add(edit world, "Nell", :female, 1178, Parents { mother: ada, father: hugh })
  Parents { mother: joan, father: tom } = add_rooks(edit world)
  [piers, una] = copy world.person(joan).children else panic("the Rooks have two children")
  crown = world.add_title("The Crown", hugh, Succession { adopted: :equal })
  earldom = world.add_title("The Earldom", hugh, Succession { adopted: :after_birth_heirs })
  barony = world.add_title("The Barony", hugh, Succession { adopted: :excluded })
  manor = world.add_title("The Manor", tom)
  (world, Realm { hugh, ada, nell, tom, joan, piers, una, royals, crown, earldom, barony, manor })
}

pub fn by_royals(realm: Realm, year: Int) -> Adoption {
  Adoption { parents: Parents { mother: realm.ada, father: realm.hugh }, year }
}
