// Partnerships that the user ends.
import families {
  Ages, Customs, HouseholdCustoms, NamingCustoms, Parents, PartnerCustoms, Population, Rates, Sex,
}
import ./support/helpers {
  Realm, add, add_couple, holders, quiet, run, start_court, start_realm, still,
}

test "a couple whom the user separates part at once, and wait a year to reunite" (seed: u32) {
  naming = NamingCustoms { partner_surname: :wife_takes_his }
  var (world, court) = start_court(still, Customs { ..quiet, naming })
  home = world.household_of(court.joan)?.id
  couple = world.person(court.joan).partnerships[0]
  expect "{world.person(court.joan).name}" == "Joan Vale"

  world.separate(couple)
  expect "{world.person(court.joan).name}" == "Joan Rook"
  expect world.household_of(court.joan)?.id == home
  expect world.household_of(court.joan)?.members == [court.joan, court.piers]
  newest = world.households().last() else panic("no household")
  expect newest.members == [court.ivo] and holders(newest.heads) == [(court.ivo, 1200)]
  expect world.describe(court.joan, court.ivo) == "former husband"
  expect world.separate(couple) fails :already_ended
  expect world.add_partnership(court.joan, court.ivo) fails :not_free
  expect run(edit world, 1, seed) == []
  expect world.add_partnership(court.joan, court.ivo) succeeds
}

test "a man who came back to his wife's household is the one who leaves it again" (seed: u32) {
  var (world, realm) = start_realm()
  Realm { tom, joan, piers, una, .. } = realm
  world.separate(world.person(tom).partnerships[0])
  first_home = world.household_of(tom)?.id else panic("no household")
  _ = run(edit world, 1, seed)
  reunion = world.add_partnership(tom, joan)
  expect world.household_of(joan)?.members == [joan, piers, una, tom]

  world.separate(reunion)
  his = world.household_of(tom) else panic("no household")
  expect his.id != first_home and his.name == "Rook" and his.members == [tom]
  expect world.households()[Int(first_home)].ended_in == 1201
  hers = world.household_of(joan) else panic("no household")
  expect hers.members == [joan, piers, una] and holders(hers.heads) == [(joan, 1200)]
}

test "a partnership that a death has ended can't be separated" {
  var (world, court) = start_court(Rates { ..still, deaths: [(51, 1.0)] })
  _ = run(edit world, 1)
  expect world.separate(world.person(court.ada).partnerships[0]) fails :already_ended
}

test "a separation leaves the same names and homes, whether by the user or by chance" {
  customs = Customs {
    ..quiet,
    naming: NamingCustoms { partner_surname: each(:wife_takes_his, :husband_takes_hers) },
    households: HouseholdCustoms { custody: each(Sex.all) },
  }

  var (by_user, court) = start_court(still, customs)
  _ = run(edit by_user, 1)
  for woman in [court.ada, court.joan] { by_user.separate(by_user.person(woman).partnerships[0]) }

  partners = PartnerCustoms { ..quiet.partners, separation_chance: 1.0 }
  var (by_chance, _) = start_court(still, Customs { ..customs, partners })
  _ = run(edit by_chance, 1)
  expect by_user.people() == by_chance.people()
  expect by_user.partnerships() == by_chance.partnerships()
  expect by_user.households() == by_chance.households()
}

test "a minor who takes over a home, and leaves it by the user's separation, stays in its list" {
  young = Ages { youngest: 12, oldest: 50 }
  var customs = Customs { ..quiet, households: HouseholdCustoms { residence: :husbands_household } }
  customs.partners.women = young
  customs.partners.men = young
  var world = Population(1200, still, customs)
  mother = add(edit world, "Eve", :female, 1160)
  son = add(edit world, "Hal", :male, 1187, Parents {
    mother,
    father: add(edit world, "Tom", :male, 1160),
  })

  bride = add(edit world, "Ida", :female, 1186)
  couple = world.add_partnership(bride, son)

  // The bride is the eldest who is left, but came to the household later than her husband.
  _ = world.add_partnership(mother, add(edit world, "Ivo", :male, 1160))
  world.separate(couple)
  expect holders(world.households()[0].heads) == [(mother, 1200), (bride, 1200), (son, 1200)]
}
