// Who takes an orphan in, and who adopts them by chance.
import families {
  AdoptionCustoms, Chance, Customs, Parents, PersonId, Population, Rates, Succession,
}
import ./support/helpers {
  Realm, add, add_couple, by_royals, certain_adoption, head_of, run, settled, start_realm, still,
}

// In the year 41, everyone who was born in 10 dies.
fn before_the_fever(chance: Chance) -> Population {
  rates = Rates { births: [], deaths: [(31, 1.0), (32, 0.0)] }
  Population(40, rates, Customs { ..settled, adoption: AdoptionCustoms { chance } })
}

fn add_orphan_of(edit world: Population, grandparents: Parents?) -> PersonId {
  mother = add(edit world, "Ida", :female, 10, grandparents)
  father = add(edit world, "Ivo Pike", :male, 10)
  _ = world.add_partnership(mother, father)
  add(edit world, "Kit Pike", :male, 35, Parents { mother, father })
}

test "an orphan is adopted by strangers who are old enough, and takes their name and home" (
  seed: u32,
) {
  var world = before_the_fever(1.0)
  orphan = add_orphan_of(edit world, none)
  _ = add_couple(edit world, 18)
  adopters = add_couple(edit world, 17)
  crown = world.add_title("Crown", adopters.father, Succession { adopted: :equal })
  expect run(edit world, 1, seed).last() == :adopted(orphan)
  expect world.person(orphan).adoption?.parents == adopters
  expect world.person(orphan).name.surname == "Vale"
  expect world.household_of(orphan)?.head() == adopters.mother
  expect world.line_of_succession(crown) == [orphan]
}

test "kin adopt before strangers, and shelter an orphan whom nobody adopts" (seed: u32) {
  adopts = each(true, false)
  var world = before_the_fever(if adopts { 1.0 } else { 0.0 })
  _ = add_couple(edit world, 0)
  grandparents = add_couple(edit world, -10)
  orphan = add_orphan_of(edit world, grandparents)
  _ = run(edit world, 1, seed)
  expect world.person(orphan).adoption?.parents == if adopts { some(grandparents) } else { none }
  expect world.household_of(orphan)?.members == [grandparents.mother, grandparents.father, orphan]
}

test "an orphan with nobody at all keeps the family's household" {
  var world = before_the_fever(1.0)
  orphan = add_orphan_of(edit world, none)
  _ = run(edit world, 1)
  expect world.household_of(orphan)?.head() == orphan and world.person(orphan).adoption is none
}

test "a child who has an adult at home stays there, though a relative lives elsewhere" {
  var world = Population(
    40,
    Rates { ..still, deaths: [(31, 1.0), (32, 0.0)] },
    Customs { ..settled, adoption: AdoptionCustoms { chance: 0.0 } },
  )

  // The mother lives with her parents until she dies, and the father lives alone.
  grandparents = add_couple(edit world, -10)
  mother = add(edit world, "Ida", :female, 10, grandparents)
  father = add(edit world, "Ivo", :male, -10)
  child = add(edit world, "Kit", :male, 35, Parents { mother, father })
  expect run(edit world, 1) == [:died(mother)]
  expect world.household_of(child)?.head() == grandparents.mother
}

test "a child who is adopted in the year of a vacancy may fill it" {
  var world = before_the_fever(1.0)
  orphan = add_orphan_of(edit world, none)
  elders = Parents {
    mother: add(edit world, "Una", :female, -10),
    father: add(edit world, "Hal", :male, -10),
  }

  daughter = add(edit world, "Ida", :female, 12, elders)
  _ = world.add_partnership(daughter, add(edit world, "Tom", :male, 12))
  law = Succession { order: :eldest_living, sex: :first(:male), adopted: :equal }
  crown = world.add_title("Crown", elders.father, law)
  world.set_rates(Rates { ..still, deaths: [(31, 1.0)] })
  expect run(edit world, 1).last_items(2) == [:adopted(orphan), :inherited(crown, orphan)]
}

test "orphans who are taken in at once never head their parents' household" {
  var world = before_the_fever(each(0.0, 1.0))
  orphan = add_orphan_of(edit world, add_couple(edit world, -10))
  parents = world.person(orphan).parents else panic("no parents")
  _ = add(edit world, "Baby", :female, 40, parents)
  _ = run(edit world, 1)
  household = world.households().last() else panic("no household")
  expect household.heads.map(tenure => tenure.holder) == [parents.father]
  expect household.ended_in == 41
}

test "orphans who have lived alone, and leave in one year, don't succeed each other as head" {
  var world = before_the_fever(1.0)
  orphan = add_orphan_of(edit world, none)
  parents = world.person(orphan).parents else panic("no parents")
  _ = add(edit world, "Baby", :female, 40, parents)
  _ = run(edit world, 1)
  _ = add_couple(edit world, 0)
  _ = run(edit world, 1)
  expect world.households()[0].heads.map(tenure => tenure.holder) == [parents.mother, orphan]
  expect world.households()[0].ended_in == 42
}

// Nell and her new partner Will have a son. Returns Will and the boy.
fn add_grandson(edit world: Population, realm: Realm) -> (PersonId, PersonId) {
  will = add(edit world, "Will Ash", :male, 1176)
  _ = world.add_partnership(realm.nell, will)
  (will, add(edit world, "Wat Ash", :male, 1196, Parents { mother: realm.nell, father: will }))
}

test "chance gives an orphan to strangers only once his widowed grandmother has died" (seed: u32) {
  var (world, realm) = start_realm(certain_adoption)
  Realm { hugh, ada, nell, tom, joan, crown, .. } = realm
  (will, wat) = add_grandson(edit world, realm)
  _ = world.kill([hugh, nell, will])
  expect world.title(crown).holder() == wat and head_of(world, wat) == ada
  expect run(edit world, 1, seed) == []
  expect "{world.person(wat).name}" == "Wat Ash" and head_of(world, wat) == ada

  _ = world.kill([ada])
  expect run(edit world, 1, seed) == [:adopted(wat)]
  expect world.person(wat).adoption?.parents == Parents { mother: joan, father: tom }
}

test "chance leaves an orphan with a sister who is too young to adopt him" (seed: u32) {
  var (world, realm) = start_realm(certain_adoption)
  Realm { hugh, ada, nell, .. } = realm
  will = add(edit world, "Will Ash", :male, 1176)
  _ = world.add_partnership(will, nell)
  wat = add(edit world, "Wat", :male, 1194, Parents { mother: ada, father: hugh })
  _ = world.kill([hugh, ada])
  expect world.household_of(wat)?.members == [will, nell, wat]
  expect run(edit world, 1, seed) == []
  expect "{world.person(wat).name}" == "Wat Vale" and world.person(wat).adoption is none
}

test "chance still gives an orphan to his grandparents" (seed: u32) {
  var (world, realm) = start_realm(certain_adoption)
  (will, wat) = add_grandson(edit world, realm)
  _ = world.kill([realm.nell, will])
  expect run(edit world, 1, seed) == [:adopted(wat)]
  expect world.person(wat).adoption == by_royals(realm, 1201)
  expect "{world.person(wat).name}" == "Wat Vale"
}

test "the user may give an orphan to strangers, though his grandmother lives" {
  var (world, realm) = start_realm()
  (will, wat) = add_grandson(edit world, realm)
  _ = world.kill([realm.hugh, realm.nell, will])
  world.adopt(world.person(realm.tom).partnerships[0], wat)
  expect "{world.person(wat).name}" == "Wat Rook" and head_of(world, wat) == realm.joan
}
