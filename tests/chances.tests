// Each chance in the customs comes about as often as it says. The limits are about four standard
// deviations wide, so these tests don't depend on the order in which numbers are drawn.
import families {
  AdoptionCustoms, Customs, NamingCustoms, PartnerCustoms, PersonId, Population, Rates, Sex,
}
import ./support/helpers { add, add_couple, eager, run, settled, still }

test "single people seek a partner at the given chance" {
  partners = PartnerCustoms { ..eager, seeking_chance: 0.25, outsiders: :welcome(1.0) }
  var world = Population(20, still, Customs { partners })
  sex = each(Sex.all)
  for _ in 0..2000 { _ = add(edit world, "Kit", sex, 0) }
  expect 420 < run(edit world, 1).count(event => event is :partnered(_)) < 580
}

test "no seeker has the first choice more often than another" {
  var start = Population(30, still, Customs { partners: eager }), counts = Map<PersonId, Int>()
  for born in 0..3 { _ = add(edit start, "Ida", :female, i32(born)) }
  man = add(edit start, "Hal", :male, 3)
  for seed in 0..1200 {
    var world = copy start
    _ = run(edit world, 1, seed)
    counts.increment(world.partner(man) else panic("single"))
  }

  expect counts.size == 3 and counts.all((_, count) => 335 < count < 465)
}

test "a seeker chooses evenly from those who aren't held back" {
  var start = Population(30, still, Customs { partners: eager }), counts = Map<PersonId, Int>()
  women = [0, 0, 0, 1, 2, 2].map(born => add(edit start, "Ida", :female, i32(born)))
  for at in [0, 1, 4] { start.hold_back(women[at]) }
  man = add(edit start, "Hal", :male, 3)
  for seed in 0..1200 {
    var world = copy start
    _ = run(edit world, 1, seed)
    counts.increment(world.partner(man) else panic("single"))
  }

  expect counts.keys().sorted() == [women[2], women[3], women[5]]
  expect counts.all((_, count) => 335 < count < 465)
}

test "seekers look outside at the given chance, though someone inside would do" {
  partners = PartnerCustoms { ..eager, seeking_chance: 0.5, outsiders: :welcome(0.25) }
  var world = Population(20, still, Customs { partners })
  for _ in 0..2000 {
    for sex in Sex.all { _ = add(edit world, "Kit", sex, 0) }
  }

  arrivals = run(edit world, 1).count(event => event is :arrived(_))
  expect 20 < 100 * arrivals / world.partnerships().size < 30
}

test "couples separate at the given chance" {
  partners = PartnerCustoms { ..eager, separation_chance: 0.25 }
  var world = Population(20, still, Customs { partners })
  for _ in 0..2000 { _ = add_couple(edit world, 0) }
  expect 420 < run(edit world, 1).count(event => event is :separated(_)) < 580
}

test "orphans are adopted at the given chance" {
  customs = Customs { ..settled, adoption: AdoptionCustoms { chance: 0.25 } }
  var world = Population(20, Rates { births: [], deaths: [(21, 1.0), (22, 0.0)] }, customs)
  _ = add_couple(edit world, -10)
  for _ in 0..2000 {
    _ = add(edit world, "Kit", :male, 20, add_couple(edit world, 0))
  }

  expect 420 < run(edit world, 1).count(event => event is :adopted(_)) < 580
}

test "children are named after an elder at the given chance, and otherwise evenly from the list" {
  naming = NamingCustoms { namesake_chance: 0.25, female_names: ["Ada", "Ida", "Una"] }
  rates = Rates { births: [(0, 1.0)], deaths: [], daughters: 1.0 }
  var world = Population(20, rates, Customs { ..settled, naming }), counts = Map<Text, Int>()
  for _ in 0..2000 { _ = add_couple(edit world, 0) }
  for event in run(edit world, 1) {
    if event is :born(id) { counts.increment(world.person(id).name.given) }
  }

  expect counts.keys().sorted() == ["Ada", "Eve", "Ida", "Una"]
  expect counts.all((_, count) => 420 < count < 580)
}

test "an outsider may have any of the names for their sex, and any outsider's surname" {
  naming = NamingCustoms { male_names: ["Al", "Bo"], outsider_surnames: ["Fenn", "Holt"] }
  partners = PartnerCustoms { ..eager, outsiders: :welcome(1.0) }
  var world = Population(20, still, Customs { partners, naming })
  for _ in 0..100 { _ = add(edit world, "Ida", :female, 0) }
  _ = run(edit world, 1)
  names = Set.of(world.people()[100..].map(outsider => "{outsider.name}"))
  expect names.keys().sorted() == ["Al Fenn", "Al Holt", "Bo Fenn", "Bo Holt"]
}
