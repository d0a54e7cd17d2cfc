// Who is recorded as a household's head when a child is left behind in it.
import families { AdoptionCustoms, Ages, Customs, Parents, PartnerCustoms, Population, Rates }
import ./support/helpers { add, add_couple, eager, holders, run, still }

fn start(certain_death: Size, partners: PartnerCustoms) -> Population {
  customs = Customs { partners, adoption: AdoptionCustoms { chance: 0.0 } }
  Population(1200, Rates { ..still, deaths: [(certain_death, 1.0)] }, customs)
}

test "a child who follows her sister to a new home in the same year never heads the old" (
  seed: u32,
) {
  var world = start(46, eager)
  parents = add_couple(edit world, 1155)
  ann = add(edit world, "Ann", :female, 1178, parents)
  bess = add(edit world, "Bess", :female, 1192, parents)
  _ = run(edit world, 1, seed)
  tom = add(edit world, "Tom", :male, 1176)
  _ = run(edit world, 1, seed)
  expect world.household_of(tom)?.members == [tom, ann, bess]
  expect world.households()[0].ended_in == 1202
  expect holders(world.households()[0].heads) == [(parents.mother, 1200), (ann, 1201)]
}

test "a child who is left behind between years heads the home, and stays in its list" (seed: u32) {
  var world = start(46, PartnerCustoms { ..eager, seeking_chance: 0.0 })
  parents = add_couple(edit world, 1155)
  ann = add(edit world, "Ann", :female, 1178, parents)
  bess = add(edit world, "Bess", :female, 1192, parents)
  _ = run(edit world, 1, seed)
  tom = add(edit world, "Tom", :male, 1176)
  _ = world.add_partnership(ann, tom)
  expected = [(parents.mother, 1200), (ann, 1201), (bess, 1201)]
  expect world.households()[0].head() == bess and holders(world.households()[0].heads) == expected

  _ = run(edit world, 1, seed)
  expect world.household_of(ann)?.members == [tom, ann, bess]
  expect world.households()[0].ended_in == 1202 and holders(world.households()[0].heads) == expected
}

test "a child who is left behind, and whom nobody takes in, heads the home from that year" (
  seed: u32,
) {
  var world = start(45, PartnerCustoms { ..eager, women: Ages { youngest: 18, oldest: 30 } })
  una = add(edit world, "Una", :female, 1135)
  elders = Parents { mother: una, father: add(edit world, "Giles", :male, 1135) }
  eve = add(edit world, "Eve", :female, 1155, elders)
  ida = add(edit world, "Ida", :female, 1156, elders)
  hugh = add(edit world, "Hugh", :male, 1155)
  leif = add(edit world, "Leif", :male, 1155)
  ann = add(edit world, "Ann", :female, 1178, Parents { mother: eve, father: hugh })
  bess = add(edit world, "Bess", :female, 1192, Parents { mother: ida, father: leif })
  _ = run(edit world, 1, seed)
  tom = add(edit world, "Tom", :male, 1176)
  _ = run(edit world, 1, seed)
  expect world.household_of(tom)?.members == [tom, ann]
  expect world.households()[0].members == [bess]
  expect holders(world.households()[0].heads) == [(una, 1200), (ann, 1201), (bess, 1202)]
}

// Ann heads the home from 1201, and lives there with her sister Bess.
fn orphaned(bess_born: i32, partners: PartnerCustoms) -> Population {
  var world = start(46, partners)
  parents = add_couple(edit world, 1155)
  _ = add(edit world, "Ann", :female, 1178, parents)
  _ = add(edit world, "Bess", :female, bess_born, parents)
  _ = run(edit world, 1)
  world
}

test "a child who is left behind and dies at home was its head" (seed: u32) {
  var world = orphaned(1192, eager)
  bess = world.people()[3].id
  _ = add(edit world, "Tom", :male, 1176)
  world.set_rates(Rates { ..still, deaths: [(10, 1.0), (11, 0.0)] })
  _ = run(edit world, 1, seed)
  expect holders(world.households()[0].heads)[2..] == [(bess, 1202)]
}

test "of those who take over a home and marry out of it in one year, only adults are listed" {
  (born, is_listed) = each((1186, true), (1187, false))
  young = Ages { youngest: 15, oldest: 45 }
  orphans =
    orphaned(i32(born), PartnerCustoms { ..eager, women: young, men: young, largest_age_gap: 2 })
  bess = orphans.people()[3].id
  var orders = Set<Bool>()
  for seed in 0..20 {
    var world = copy orphans
    for groom_born in [1177, 1185] { _ = add(edit world, "Tom", :male, i32(groom_born)) }
    _ = run(edit world, 1, seed)
    expect world.households()[0].ended_in == 1202

    // Bess takes over just when Ann is the first to leave.
    did_take_over = world.partnerships().last()?.woman == bess
    expect holders(world.households()[0].heads)[2..]
      == if did_take_over and is_listed { [(bess, 1202)] } else { [] }
    orders.add(did_take_over)
  }

  expect orders.size == 2
}

test "a child who takes over a home and leaves it, both between years, stays in its list" {
  young = Ages { youngest: 14, oldest: 45 }
  var world = orphaned(1187, PartnerCustoms { ..eager, seeking_chance: 0.0, women: young })
  (ann, bess) = (world.people()[2].id, world.people()[3].id)
  for bride in [ann, bess] {
    _ = world.add_partnership(bride, add(edit world, "Tom", :male, 1176))
  }

  expect world.households()[0].ended_in == 1201
  expect holders(world.households()[0].heads)[1..] == [(ann, 1201), (bess, 1201)]
}
