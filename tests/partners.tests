import families { Ages, Customs, NamingCustoms, PartnerCustoms, Population, Rates }
import ./support/helpers { add, add_couple, eager, run, still }

test "the one man who isn't her brother is always found" (seed: u32) {
  var world = Population(40, still, Customs { partners: eager })
  parents = add_couple(edit world, 0)
  sister = add(edit world, "Ida", :female, 20, parents)
  for _ in 0..20 { _ = add(edit world, "Hal", :male, 20, parents) }
  stranger = add(edit world, "Ivo", :male, 8)
  _ = add(edit world, "Old", :male, 7)
  _ = run(edit world, 3, seed)
  expect world.partner(sister) == stranger and world.partnerships().size == 2
}

test "an outsider comes when nobody inside will do, and only if outsiders are welcome" {
  is_welcome = each(true, false)
  partners = PartnerCustoms { ..eager, outsiders: if is_welcome { :welcome(0.0) } else { :barred } }
  var world = Population(20, still, Customs { partners })
  woman = add(edit world, "Ida", :female, 0)
  events = run(edit world, 1)
  expect events.is_empty() != is_welcome
  if not is_welcome { return }
  outsider = world.people()[1]
  expect events == [:arrived(outsider.id), :partnered(outsider.partnerships[0])]
  expect world.household_of(woman)?.members == [woman, outsider.id]
}

test "no outsider comes if no age is both allowed and near enough" {
  partners = PartnerCustoms {
    ..eager,
    outsiders: :welcome(1.0),
    men: Ages { youngest: 40, oldest: 50 },
  }

  var world = Population(20, still, Customs { partners })
  woman = add(edit world, "Ida", :female, 0)
  expect run(edit world, 7) == []
  _ = run(edit world, 1)
  expect world.person(world.partner(woman) else panic("single")).born == -12
}

test "an outsider comes under customs that set no limit on ages" {
  any_adult = Ages { youngest: 18, oldest: each(1 << 62, Int.max_value()) }
  partners = PartnerCustoms {
    ..eager,
    outsiders: :welcome(1.0),
    separation_chance: 1.0,
    women: any_adult,
    men: any_adult,
    largest_age_gap: 1 << 56,
  }

  // Each outsider is as old as can be, and after a separation seeks another.
  var world = Population(20, still, Customs { partners })
  woman = add(edit world, "Ida", :female, 0)
  for _ in 0..6 { _ = world.advance(() => u64.max_value()) }
  expect world.person(woman).partnerships.size == 3
  expect world.people()[1..].all(outsider => outsider.born == i32.min_value())
}

test "a widow takes a second partner after the years of waiting" {
  partners = PartnerCustoms { ..eager, outsiders: :welcome(1.0), years_between: 3 }
  rates = Rates { ..still, male_deaths: [(0, 1.0), (100, 0.5)] }
  var world = Population(20, rates, Customs { partners })
  _ = add_couple(edit world, 0)
  _ = run(edit world, 4)
  expect world.partnerships().map(couple => couple.began) == [20, 24]
}

test "a couple who separate live apart, under their own surnames" {
  partners = PartnerCustoms { ..eager, separation_chance: 1.0 }
  naming = NamingCustoms { partner_surname: each(:wife_takes_his, :husband_takes_hers) }
  var world = Population(20, still, Customs { partners, naming })
  couple = add_couple(edit world, 0)
  expect run(edit world, 1) == [:separated(world.person(couple.mother).partnerships[0])]
  expect world.person(couple.mother).name.surname == "Moor"
  expect world.person(couple.father).name.surname == "Vale"
  expect world.household_of(couple.father)?.members == [couple.father]
}
