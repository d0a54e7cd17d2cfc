import families {
  AdoptionCustoms, Chance, Customs, Parents, PersonId, Population, Rates, Succession,
}
import ./helpers { add, add_couple, run, settled, still }

// In the year 41, everyone who was born in 10 dies.
fn before_the_fever(chance: Chance) -> Population {
  rates = Rates { births: [], deaths: [(31, 1.0), (32, 0.0)] }
  Population(40, rates, Customs { ..settled, adoption: AdoptionCustoms { chance } })
}

fn add_orphan_of(edit world: Population, grandparents: Parents?) -> PersonId {
  mother = add(edit world, "Ida", :female, 10, grandparents)
  father = add(edit world, "Ivo Pike", :male, 10)
  _ = world.add_partnership(mother, father)
  add(edit world, "Kit Pike", :male, 35, Parents { mother, father })
}

test "an orphan is adopted by strangers who are old enough, and takes their name and home" (
  seed: u32,
) {
  var world = before_the_fever(1.0)
  orphan = add_orphan_of(edit world, none)
  _ = add_couple(edit world, 18)
  adopters = add_couple(edit world, 17)
  crown = world.add_title("Crown", adopters.father, Succession { adopted: :equal })
  expect run(edit world, 1, seed).last() == :adopted(orphan)
  expect world.person(orphan).adoption?.parents == adopters
  expect world.person(orphan).name.surname == "Vale"
  expect world.household_of(orphan)?.head() == adopters.mother
  expect world.line_of_succession(crown) == [orphan]
}

test "kin adopt before strangers, and shelter an orphan whom nobody adopts" (seed: u32) {
  adopts = each(true, false)
  var world = before_the_fever(if adopts { 1.0 } else { 0.0 })
  _ = add_couple(edit world, 0)
  grandparents = add_couple(edit world, -10)
  orphan = add_orphan_of(edit world, grandparents)
  _ = run(edit world, 1, seed)
  expect world.person(orphan).adoption?.parents == if adopts { some(grandparents) } else { none }
  expect world.household_of(orphan)?.members == [grandparents.mother, grandparents.father, orphan]
}

test "an orphan with nobody at all keeps the family's household" {
  var world = before_the_fever(1.0)
  orphan = add_orphan_of(edit world, none)
  _ = run(edit world, 1)
  expect world.household_of(orphan)?.head() == orphan and world.person(orphan).adoption is none
}

test "a child who has an adult at home stays there, though a relative lives elsewhere" {
  var world = Population(
    40,
    Rates { ..still, deaths: [(31, 1.0), (32, 0.0)] },
    Customs { ..settled, adoption: AdoptionCustoms { chance: 0.0 } },
  )

  // The mother lives with her parents until she dies, and the father lives alone.
  grandparents = add_couple(edit world, -10)
  mother = add(edit world, "Ida", :female, 10, grandparents)
  father = add(edit world, "Ivo", :male, -10)
  child = add(edit world, "Kit", :male, 35, Parents { mother, father })
  expect run(edit world, 1) == [:died(mother)]
  expect world.household_of(child)?.head() == grandparents.mother
}

test "a child who is adopted in the year of a vacancy may fill it" {
  var world = before_the_fever(1.0)
  orphan = add_orphan_of(edit world, none)
  elders = Parents {
    mother: add(edit world, "Una", :female, -10),
    father: add(edit world, "Hal", :male, -10),
  }

  daughter = add(edit world, "Ida", :female, 12, elders)
  _ = world.add_partnership(daughter, add(edit world, "Tom", :male, 12))
  law = Succession { order: :eldest_living, sex: :first(:male), adopted: :equal }
  crown = world.add_title("Crown", elders.father, law)
  world.set_rates(Rates { ..still, deaths: [(31, 1.0)] })
  expect run(edit world, 1).last_items(2) == [:adopted(orphan), :inherited(crown, orphan)]
}

test "orphans who are taken in at once never head their parents' household" {
  var world = before_the_fever(each(0.0, 1.0))
  orphan = add_orphan_of(edit world, add_couple(edit world, -10))
  parents = world.person(orphan).parents else panic("no parents")
  _ = add(edit world, "Baby", :female, 40, parents)
  _ = run(edit world, 1)
  household = world.households().last() else panic("no household")
  expect household.heads.map(tenure => tenure.holder) == [parents.father]
  expect household.ended_in == 41
}

test "orphans who have lived alone, and leave in one year, don't succeed each other as head" {
  var world = before_the_fever(1.0)
  orphan = add_orphan_of(edit world, none)
  parents = world.person(orphan).parents else panic("no parents")
  _ = add(edit world, "Baby", :female, 40, parents)
  _ = run(edit world, 1)
  _ = add_couple(edit world, 0)
  _ = run(edit world, 1)
  expect world.households()[0].heads.map(tenure => tenure.holder) == [parents.mother, orphan]
  expect world.households()[0].ended_in == 42
}
