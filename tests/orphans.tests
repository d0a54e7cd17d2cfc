import families {
  AdoptionCustoms, Chance, Customs, Founder, Parents, PersonId, Population, Rates, Succession,
}
import ./helpers { add, add_couple, run, settled }

// In the year 41, everyone who was born in 10 dies.
fn before_the_fever(chance: Chance) -> Population {
  rates = Rates { births: [], deaths: [(31, 1.0), (32, 0.0)] }
  Population(40, rates, Customs { ..settled, adoption: AdoptionCustoms { chance } })
}

fn add_orphan_of(edit world: Population, grandparents: Parents?) -> PersonId {
  mother = add(edit world, "Ida", :female, 10, grandparents)
  father = world.add_founder(Founder { given_name: "Ivo", surname: "Pike", sex: :male, born: 10 })
  _ = world.add_partnership(mother, father)
  world.add_founder(Founder {
    given_name: "Kit",
    surname: "Pike",
    sex: :male,
    born: 35,
    parents: Parents { mother, father },
  })
}

test "an orphan is adopted by strangers who are old enough, and takes their name and home" (
  seed: u32,
) {
  var world = before_the_fever(1.0)
  orphan = add_orphan_of(edit world, none)
  _ = add_couple(edit world, 18)
  adopters = add_couple(edit world, 17)
  crown = world.add_title("Crown", adopters.father, Succession { adopted: :equal })
  expect run(edit world, 1, seed).last() == :adopted(orphan)
  expect world.person(orphan).adoption?.parents == adopters
  expect world.person(orphan).name.surname == "Vale"
  expect world.household_of(orphan)?.head() == adopters.mother
  expect world.line_of_succession(world.title(crown)) == [orphan]
}

test "kin adopt before strangers, and shelter an orphan whom nobody adopts" (seed: u32) {
  adopts = each(true, false)
  var world = before_the_fever(if adopts { 1.0 } else { 0.0 })
  _ = add_couple(edit world, 0)
  grandparents = add_couple(edit world, -10)
  orphan = add_orphan_of(edit world, grandparents)
  _ = run(edit world, 1, seed)
  expect world.person(orphan).adoption?.parents == if adopts { some(grandparents) } else { none }
  expect world.household_of(orphan)?.members == [grandparents.mother, grandparents.father, orphan]
}

test "an orphan with nobody at all keeps the family's household" {
  var world = before_the_fever(1.0)
  orphan = add_orphan_of(edit world, none)
  _ = run(edit world, 1)
  expect world.household_of(orphan)?.head() == orphan and world.person(orphan).adoption is none
}
