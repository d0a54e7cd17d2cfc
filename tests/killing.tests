// Deaths that the user decides.
import families { Ages, Band, Customs, Parents, PersonId, Population, Rates }
import ./support/helpers {
  Court, add, add_couple, certain_adoption, holders, quiet, run, start_court, still,
}

test "a king and his heir who die together are succeeded at once, however they're named" (
  seed: u32,
) {
  var (world, court) = start_court()
  Court { hugh, ada, ivo, nell, wat, joan, piers, crown } = court
  expect world.line_of_succession(crown) == [ivo, piers, nell, wat]
  named: List<PersonId> = if each(true, false) { [hugh, ivo] } else { [ivo, hugh, ivo] }
  expect world.kill(named) == [:died(hugh), :died(ivo), :inherited(crown, piers)]
  expect holders(world.title(crown).tenures) == [(hugh, 1200), (piers, 1200)]
  expect world.line_of_succession(crown) == [nell, wat]
  expect holders(world.households()[0].heads) == [(hugh, 1200), (ada, 1200)]
  expect world.partner(ada) is none and world.partner(joan) is none
  expect run(edit world, 1, seed) == []
}

test "an heir who dies by a later call than the king has held the title" {
  var (world, court) = start_court()
  for id in [court.hugh, court.ivo] { _ = world.kill([id]) }
  expect holders(world.title(court.crown).tenures)
    == [(court.hugh, 1200), (court.ivo, 1200), (court.piers, 1200)]
}

test "an orphan moves in with a relative at once, and is adopted in the next year" (seed: u32) {
  var (world, court) = start_court(still, certain_adoption)
  home = world.household_of(court.joan)?.id else panic("no home")
  _ = world.kill([court.ivo, court.joan])
  expect world.household_of(court.piers)?.head() == court.hugh
  expect world.person(court.piers).adoption is none
  expect world.households()[Int(home)].ended_in == 1200
  expect holders(world.households()[Int(home)].heads) == [(court.joan, 1200)]

  expect world.kill([court.nell, court.ivo]) fails :dead
  expect world.person(court.nell).is_alive()
  expect run(edit world, 1, seed) == [:adopted(court.piers)]
  expect world.person(court.piers).adoption?.parents
    == Parents { mother: court.ada, father: court.hugh }
}

// Ann marries out, and leaves her orphaned sister Bess and brother Hal alone at home.
fn left_behind() -> (Population, PersonId, PersonId, PersonId) {
  var customs = quiet
  customs.households.residence = :husbands_household
  customs.partners.men = Ages { youngest: 12, oldest: 65 }
  var world = Population(1200, still, customs)
  parents = add_couple(edit world, 1155)
  ann = add(edit world, "Ann", :female, 1178, parents)
  bess = add(edit world, "Bess", :female, 1186, parents)
  hal = add(edit world, "Hal", :male, 1188, parents)
  _ = world.kill([parents.mother, parents.father])
  _ = world.add_partnership(ann, add(edit world, "Tom", :male, 1176))
  (world, ann, bess, hal)
}

test "a child who already had no adult at home isn't moved by a death, or by naming nobody" {
  var (world, ann, bess, hal) = left_behind()
  home = world.household_of(bess)?.id
  before = copy world
  expect world.kill([]) == [] and world.households() == before.households()
  _ = world.kill([world.partner(ann) else panic("single"), hal])
  expect world.household_of(bess)?.id == home and world.household_of(bess)?.members == [bess]
}

test "a minor who took over a home this year, and whom a death moves out, stays in its list" {
  var (world, ann, bess, hal) = left_behind()
  home = copy world.household_of(bess) else panic("no home")
  expect holders(home.heads).last() == (bess, 1200)
  wife = add(edit world, "Ida", :female, 1180)
  _ = world.add_partnership(hal, wife)
  _ = world.kill([hal, wife])
  expect world.household_of(bess) == world.household_of(ann)
  expect world.households()[Int(home.id)].heads == home.heads
}

test "any deaths at court have the same outcome, whether by the user or by chance" {
  var (by_user, court) = start_court()
  _ = by_user.add_title("The Manor", court.joan)
  var by_chance = copy by_user

  // No two are of one age, so the rates can pick out any of them.
  doomed = by_user.people().filter(_ => each(true, false))
  ages = doomed.map(person => 1201 - person.born)
  deaths: List<Band> = List.filled_by(60, age => (age, if ages.has(age) { 1.0 } else { 0.0 }))
  by_chance.set_rates(Rates { ..still, deaths })
  _ = run(edit by_user, 1)
  expect by_user.kill(doomed.map(person => person.id).reversed()) == run(edit by_chance, 1)
  expect by_user.people() == by_chance.people() and by_user.living() == by_chance.living()
  expect by_user.partnerships() == by_chance.partnerships()
  expect by_user.households() == by_chance.households() and by_user.titles() == by_chance.titles()
}
