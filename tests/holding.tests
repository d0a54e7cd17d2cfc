// People whom the user holds back from chance matches.
import families { Customs, PartnerCustoms, PersonId, Population, Rates }
import ./support/helpers { Court, add, certain_adoption, eager, quiet, run, start_court, still }

// By 1201, Hugh and Ada have separated. Tom is the one man whom Nell could take.
fn fickle_court(seed: Int) -> (Population, Court, PersonId) {
  partners = PartnerCustoms { ..eager, separation_chance: 1.0 }
  var (world, court) = start_court(still, Customs { ..quiet, partners })
  tom = add(edit world, "Tom", :male, 1177)
  for id in [court.nell, court.ivo] { world.hold_back(id) }
  expect run(edit world, 1, seed) == [:separated(world.person(court.ada).partnerships[0])]
  (world, court, tom)
}

test "someone who is held back is neither matched nor separated, until they're released" (
  seed: u32,
) {
  var (world, court, tom) = fickle_court(seed)
  expect world.partner(court.ivo) == court.joan
  expect world.partner(court.nell) is none and world.partner(tom) is none
  world.release(court.nell)
  _ = run(edit world, 1, seed)
  expect world.partner(court.nell) == tom
}

test "the user can match and separate someone who is held back" (seed: u32) {
  var (world, court, tom) = fickle_court(seed)
  couple = world.add_partnership(court.nell, tom)
  _ = run(edit world, 1, seed)
  expect world.partner(court.nell) == tom
  world.separate(couple)
  expect world.partner(court.nell) is none and world.held_back().has(court.nell)
}

test "those who are held back have children and die as usual, and bring no outsider" (seed: u32) {
  partners = PartnerCustoms { ..eager, outsiders: :welcome(1.0) }
  rates = Rates { births: [(18, 1.0)], deaths: [(51, 1.0)] }
  var (world, court) = start_court(rates, Customs { ..quiet, partners })
  for id in [court.hugh, court.joan, court.nell] { world.hold_back(id) }
  events = run(edit world, 1, seed)
  baby = world.person(court.joan).children[1]
  expect events == [:born(baby), :died(court.hugh), :inherited(court.crown, court.ivo)]
  expect world.release(court.hugh) fails :dead
  expect world.hold_back(court.hugh) fails :dead
  expect world.held_back() == Set.of([court.joan, court.nell])
}

test "those who are held back adopt, are adopted and inherit" {
  var (world, court) = start_court(still, certain_adoption)
  for id in copy world.living() { world.hold_back(id) }
  _ = world.kill([court.ivo, court.joan])
  expect run(edit world, 1) == [:adopted(court.piers)]
  expect world.kill([court.hugh]).last() == :inherited(court.crown, court.piers)
  expect world.held_back() == Set.of(world.living())
}

test "holding or releasing twice changes nothing" {
  var (world, court) = start_court()
  for _ in 0..2 { world.hold_back(court.nell) }
  expect world.held_back().keys() == [court.nell]
  for _ in 0..2 {
    world.release(court.nell)
    expect world.held_back().is_empty()
  }
}
