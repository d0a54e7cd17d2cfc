// Grows whole histories under generated customs, and checks each rule on what a user can read.
import families { Customs, Event, Population, Sex, Succession }
import random
import ./support/changes { Change }
import ./support/choices { Choices, customs_from, found, hard_times, usual }
import ./support/extremes { Extreme }
import ./support/helpers { add, add_couple, run }
import ./support/model
import ./support/record_checks { check_households, check_partnerships, check_people, check_title }
import ./support/relation_checks { check_relations }
import ./support/year_checks { check_year }

// One of the changes is made before each year, over and over.
fn live_and_check(
  take world: Population,
  customs: Customs,
  years: Int,
  to_make: [Change],
  draw: fn() -> u64,
) -> List<Event> {
  var events = List<Event>()
  for year in 0..years {
    if world.people().size >= 150 { break }
    if not to_make.is_empty() {
      _ = changes.make(edit world, customs, to_make[year % to_make.size])
      check_households(world)
    }

    before = copy world
    happened = world.advance(draw)
    check_year(before, world, customs, happened)
    events.append(happened)
  }

  check_people(world, customs)
  check_partnerships(world, customs.partners)
  check_relations(world, world.people()[world.people().size * 3 / 4].id)
  events
}

fn grow_and_check(
  choices: Choices,
  laws: [Succession],
  to_make: [Change],
  draw: fn() -> u64,
) -> List<Event> {
  customs = customs_from(choices)
  live_and_check(found(customs, laws), customs, 45, to_make, draw)
}

test "every rule holds under any customs" (choices: Choices, laws: [Succession; 4], seed: u32) {
  set_time_limit(120s)
  var rng = random.new(seed)
  _ = grow_and_check(choices, laws, [], () => rng.next())
}

test "every rule holds when the user adds to a history, or changes its rates" (
  choices: Choices,
  to_make: [Change; 7],
  seed: u32,
) {
  set_time_limit(120s)
  var rng = random.new(seed)
  _ = grow_and_check(choices, [], to_make, () => rng.next())
}

test "every rule holds when the user changes a history that has titles from the start" (
  choices: Choices,
  laws: [Succession; 3],
  to_make: [Change; 11],
  seed: u32,
) {
  set_time_limit(120s)
  var rng = random.new(seed)
  _ = grow_and_check(choices, laws, to_make, () => rng.next())
}

test "every rule holds when the user makes many changes within one year" (
  choices: Choices,
  laws: [Succession; 3],
  to_make: [Change; 24],
  seed: u32,
) {
  set_time_limit(120s)
  customs = customs_from(choices)
  var world = found(customs, laws), rng = random.new(seed)
  _ = run(edit world, 12, seed)
  for change in to_make {
    _ = changes.make(edit world, customs, change)
    check_households(world)
    for title in world.titles() { check_title(world, title, title) }
  }

  _ = live_and_check(world, customs, 3, [], () => rng.next())
}

test "every rule holds when the user chooses many adoptions" (
  choices: Choices,
  laws: [Succession; 3],
  picks: [(u8, u8); 12],
  seed: u32,
) {
  set_time_limit(120s)
  customs = customs_from(choices)
  adoptions = picks.map(((one, other)) => Change.adoption(one, other))
  var world = found(customs, laws), rng = random.new(seed)
  _ = run(edit world, 14, seed)
  for change in adoptions { _ = changes.make(edit world, customs, change) }
  _ = live_and_check(world, customs, 12, adoptions, () => rng.next())
}

test "every rule holds when children are adopted away from living parents" (
  choices: Choices,
  picks: [(u8, u8); 8],
  seed: u32,
) {
  set_time_limit(120s)
  var customs = customs_from(Choices { ..choices, is_shy: true }), rng = random.new(seed)
  customs.partners.years_between = 0
  customs.partners.most_in_a_life = none
  var world = found(customs, [])
  _ = run(edit world, 3, seed)

  // Half the children go to a couple at random. Then the grown-ups part, pair off and die.
  couples = world.living().filter_map(id => world.person(id).partnerships.last())
  for child in world.living().filter(id => model.is_dependent(world, customs, id)) {
    if rng.below(2) == 0 {
      world.adopt(couples[rng.below(couples.size)], child) catch _ {}
    }
  }

  for (one, other) in picks {
    upheavals: [Change; 3] = [:separation(one), :partnership(one, other), :partnership(other, one)]
    for change in upheavals { _ = changes.make(edit world, customs, change) }
  }

  _ = live_and_check(
    world,
    customs,
    4,
    picks.map(pick => Change.deaths([pick.0])),
    () => rng.next(),
  )
}

test "every rule holds for numbers that are far from random" (
  choices: Choices,
  law: Succession,
  numbers: [u64; 5],
) {
  set_time_limit(120s)
  var drawn = 0
  _ = grow_and_check(choices, [law], [], () => {
    drawn += 1
    numbers[drawn % 5]
  })
}

test "every rule holds under customs with extreme numbers, in the earliest and latest years" (
  choices: Choices,
  limits: [Extreme; 4],
  to_make: [Change; 3],
  is_early: Bool,
  seed: u32,
) {
  set_time_limit(120s)
  var customs = customs_from(choices), rng = random.new(seed)
  for limit in limits { extremes.apply(edit customs, limit) }
  year = if is_early { i32.min_value() + 7 } else { i32.max_value() - 7 }

  // The founders start single, since these customs may allow them no partner.
  var world = Population(year, hard_times, customs)
  for at in 0..16 { _ = add(edit world, "Kit", Sex.all[at % 2], year - 7) }
  _ = world.add_title("Title", world.living()[0])
  _ = live_and_check(world, customs, 25, to_make, () => rng.next())
}

test "any two people are joined by the best way, where a few often part and reunite" (seed: u32) {
  set_time_limit(120s)
  var customs = customs_from(Choices { ..usual, is_open: false, forbidden_degree: 2 })
  customs.partners.separation_chance = 0.4
  customs.partners.most_in_a_life = none
  var world = Population(0, hard_times, customs)
  for _ in 0..5 { _ = add_couple(edit world, -7) }
  _ = run(edit world, 16, seed)
  for person in world.people() { check_relations(world, person.id) }
}

test "the histories that are checked have every kind of event" {
  var rng = random.new(1)
  events = grow_and_check(usual, List.filled(8, Succession {}), [], () => rng.next())
  kinds = Set.of(events.map(event => "{event}".cut('(').0.lower_ascii()))
  expect kinds.keys().sorted()
    == ["adopted", "arrived", "born", "died", "extinct", "inherited", "partnered", "separated"]
}

test "the changes that are checked are both accepted and refused, long after the first year" {
  customs = customs_from(Choices { ..usual, is_shy: true })
  var world = found(customs, List.filled(8, Succession {})), accepted = 0
  _ = run(edit world, 10)
  kind = each(0..10)
  for number in u8(0)..32 {
    _ = run(edit world, 1, number)
    kinds: [Change; 10] = [
      :child(:male, 0, number, number),
      :partnership(number, number),
      :title(number, none),
      :separation(number),
      :deaths([number]),
      :bar(number, number),
      :grant(number, number),
      :hold(number),
      :release(number),
      :adoption(number, number),
    ]
    if changes.make(edit world, customs, kinds[kind]) { accepted += 1 }
  }

  expect 4 <= accepted < 32
}

test "the adoptions that are checked are of children and of adults, and meet every refusal" {
  customs = customs_from(usual)
  var world = found(customs, []), outcomes = Set<Text>()
  for number in u8(0)..200 {
    if number % 8 == 0 { _ = run(edit world, 1, number) }
    (couple, id) = changes.pick_adoption(world, number / 3, number) else continue
    reason = model.adoption_refusal(world, customs, world.partnership(couple), world.person(id))
    outcomes.add(
      reason?.name else if model.is_dependent(world, customs, id) { "child" } else { "adult" }
    )
    _ = changes.make(edit world, customs, :adoption(number / 3, number))
  }

  expect outcomes.keys().sorted() == [
    "adult", "already_adopted", "already_ended", "child", "dead", "makes_partners_kin", "own_child",
    "wrong_age",
  ]
}

test "the same numbers give the same history, and others give another" {
  var first = found(customs_from(usual), [Succession {}])
  var second = copy first, third = copy first
  events = run(edit first, 40, seed: 1)
  expect run(edit second, 40, seed: 1) == events and run(edit third, 40, seed: 2) != events
  expect second.people() == first.people() and second.households() == first.households()
}
