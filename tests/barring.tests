// Bars and abdications.
import families { Parents, Population, Rates, Succession }
import ./support/helpers {
  Court, add, add_rooks, add_royals, holders, quiet, run, start_court, still,
}

test "a barred heir's son keeps his place, and a barred king abdicates that title alone" {
  var (world, court) = start_court()
  Court { hugh, ivo, nell, wat, piers, crown, .. } = court
  earldom = world.add_title("The Earldom", hugh)
  expect world.bar(crown, ivo) == []
  expect world.line_of_succession(crown) == [piers, nell, wat]

  expect world.bar(crown, hugh) == [:inherited(crown, piers)]
  expect world.household_of(hugh)?.head() == hugh and world.title(earldom).holder() == hugh
  expect world.line_of_succession(earldom).first() == ivo

  expect world.kill([piers, nell, wat]) == [:died(nell), :died(wat), :died(piers), :extinct(crown)]
  expect world.title(crown).extinct_in == 1200
  expect world.person(hugh).is_alive() and world.person(ivo).is_alive()
  expect world.title(crown).barred == Set.of([hugh, ivo]) and world.title(earldom).barred.is_empty()
  expect world.bar(crown, court.joan) fails :extinct
  expect world.grant(crown, court.joan) fails :extinct
}

test "a barred heir is passed over when the holder dies in a later year" (seed: u32) {
  var (world, court) = start_court(Rates { ..still, deaths: [(51, 1.0)] })
  _ = world.bar(court.crown, court.ivo)
  expect world.grant(court.crown, court.ivo) fails :barred
  expect run(edit world, 1, seed) == [:died(court.hugh), :inherited(court.crown, court.piers)]
  expect world.line_of_succession(court.crown) == [court.nell, court.wat]
}

test "under ultimogeniture with women first, a title passes a barred sister and a dead one" {
  var world = Population(1200, still, quiet)
  royals = add_royals(edit world)
  hugh = royals.father
  nell = add(edit world, "Nell", :female, 1178, royals)
  tom = add_rooks(edit world).father
  ivo = add(edit world, "Ivo", :male, 1175, royals)
  bess = add(edit world, "Bess", :female, 1182, royals)
  wat = add(edit world, "Wat", :male, 1190, royals)
  kit = add(edit world, "Kit Ash", :male, 1198, Parents { mother: nell, father: tom })
  law = Succession { order: :youngest_line, sex: :first(:female) }
  duchy = world.add_title("The Duchy", hugh, law)
  expect world.line_of_succession(duchy) == [bess, nell, kit, wat, ivo]

  _ = world.bar(duchy, bess)
  expect world.kill([hugh, nell]) == [:died(hugh), :died(nell), :inherited(duchy, kit)]
  expect world.line_of_succession(duchy) == [wat, ivo]
}

test "a senior who abdicates is never chosen again, though he's the eldest" {
  var (world, court) = start_court()
  seat = world.add_title("The Seat", court.hugh, Succession { order: :eldest_living })
  _ = world.bar(seat, court.hugh)
  _ = world.kill([court.ivo])
  expect holders(world.title(seat).tenures)
    == [(court.hugh, 1200), (court.ivo, 1200), (court.nell, 1200)]
  expect world.line_of_succession(seat) == [court.wat, court.piers]
}

test "an abdication with nobody in line ends the title, and the next year doesn't report it" {
  var (world, court) = start_court()
  manor = world.add_title("The Manor", court.nell)
  expect world.bar(manor, court.nell) == [:extinct(manor)]
  expect run(edit world, 1) == []
}

test "a title stays extinct when its barred claimant goes on to have a child" {
  var (world, court) = start_court(Rates { ..still, births: [(18, 1.0)] })
  manor = world.add_title("The Manor", court.joan)
  for id in [court.piers, court.joan] { _ = world.bar(manor, id) }
  expect run(edit world, 1) is [:born(_)]
  expect world.title(manor).extinct_in == 1200 and world.line_of_succession(manor) == []
}

test "someone with no claim may be barred, and again to no effect, but not once they're dead" {
  var (world, court) = start_court()
  expect world.bar(court.crown, court.joan) == []
  before = copy world
  expect world.bar(court.crown, court.joan) == [] and world.titles() == before.titles()
  _ = world.kill([court.joan])
  expect world.bar(court.crown, court.joan) fails :dead
  expect world.title(court.crown).barred.keys() == [court.joan]
}
