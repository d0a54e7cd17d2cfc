// Who is recorded as a household's head when a child is left behind in it.
import families {
  AdoptionCustoms, Ages, Customs, Household, Parents, PartnerCustoms, PersonId, Population, Rates,
}
import ./helpers { add, add_couple, eager, run, still }

fn start(certain_death: Size, partners: PartnerCustoms) -> Population {
  customs = Customs { partners, adoption: AdoptionCustoms { chance: 0.0 } }
  Population(1200, Rates { ..still, deaths: [(certain_death, 1.0)] }, customs)
}

fn heads(household: Household) -> List<(PersonId, Int)> {
  household.heads.map(tenure => (tenure.holder, tenure.since))
}

test "a child who follows her sister to a new home in the same year never heads the old" (
  seed: u32,
) {
  var world = start(46, eager)
  parents = add_couple(edit world, 1155)
  ann = add(edit world, "Ann", :female, 1178, parents)
  bess = add(edit world, "Bess", :female, 1192, parents)
  _ = run(edit world, 1, seed)
  tom = add(edit world, "Tom", :male, 1176)
  _ = run(edit world, 1, seed)
  expect world.household_of(tom)?.members == [tom, ann, bess]
  expect world.households()[0].ended_in == 1202
  expect heads(world.households()[0]) == [(parents.mother, 1200), (ann, 1201)]
}

test "a child who is left behind between years heads the home, and stays in its list" (seed: u32) {
  var world = start(46, PartnerCustoms { ..eager, seeking_chance: 0.0 })
  parents = add_couple(edit world, 1155)
  ann = add(edit world, "Ann", :female, 1178, parents)
  bess = add(edit world, "Bess", :female, 1192, parents)
  _ = run(edit world, 1, seed)
  tom = add(edit world, "Tom", :male, 1176)
  _ = world.add_partnership(ann, tom)
  expected = [(parents.mother, 1200), (ann, 1201), (bess, 1201)]
  expect world.households()[0].head() == bess and heads(world.households()[0]) == expected

  _ = run(edit world, 1, seed)
  expect world.household_of(ann)?.members == [tom, ann, bess]
  expect world.households()[0].ended_in == 1202 and heads(world.households()[0]) == expected
}

test "a child who is left behind, and whom nobody takes in, heads the home from that year" (
  seed: u32,
) {
  var world = start(45, PartnerCustoms { ..eager, women: Ages { youngest: 18, oldest: 30 } })
  una = add(edit world, "Una", :female, 1135)
  elders = Parents { mother: una, father: add(edit world, "Giles", :male, 1135) }
  eve = add(edit world, "Eve", :female, 1155, elders)
  ida = add(edit world, "Ida", :female, 1156, elders)
  hugh = add(edit world, "Hugh", :male, 1155)
  leif = add(edit world, "Leif", :male, 1155)
  ann = add(edit world, "Ann", :female, 1178, Parents { mother: eve, father: hugh })
  bess = add(edit world, "Bess", :female, 1192, Parents { mother: ida, father: leif })
  _ = run(edit world, 1, seed)
  tom = add(edit world, "Tom", :male, 1176)
  _ = run(edit world, 1, seed)
  expect world.household_of(tom)?.members == [tom, ann]
  expect world.households()[0].members == [bess]
  expect heads(world.households()[0]) == [(una, 1200), (ann, 1201), (bess, 1202)]
}
