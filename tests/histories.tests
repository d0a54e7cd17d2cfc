// Grows whole histories under generated customs, and checks each rule on what a user can read.
import families {
  AdoptionCustoms, Ages, ChildSurname, Customs, Ending, Event, HouseholdCustoms, Link,
  NamingCustoms, PartnerCustoms, PartnerSurname, PersonId, Population, Residence, Sex, Succession,
  Ties,
}
import random
import ./changes { Change, check_holds_last, check_title, hard_times }
import ./extremes { Extreme }
import ./helpers { add, add_couple, run }
import ./model

type Small = Int where 0 <= it <= 6

data Choices {
  forbidden_degree: Small,
  ties: Ties,
  years_between: Small,
  is_open: Bool,
  // Whether few people seek a partner, which leaves singles for the user to match.
  is_shy: Bool,
  // Whether people take partners and have children before they come of age.
  comes_of_age_late: Bool,
  is_adoption_certain: Bool,
  residence: Residence,
  crowded_at: Small?,
  custody: Sex,
  child_surname: ChildSurname,
  partner_surname: PartnerSurname,
  succession: Succession,
}

fn customs_from(choices: Choices) -> Customs {
  Customs {
    adult_age: if choices.comes_of_age_late { 9 } else { 5 },
    mothers: Ages { youngest: 6, oldest: 14 },
    fathers: Ages { youngest: 7, oldest: 17 },
    partners: PartnerCustoms {
      seeking_chance: if choices.is_shy { 0.15 } else { 0.6 },
      separation_chance: 0.08,
      outsiders: if choices.is_open { :welcome(0.1) } else { :barred },
      women: Ages { youngest: 5, oldest: 16 },
      men: Ages { youngest: 6, oldest: 20 },
      largest_age_gap: 9,
      forbidden_degree: choices.forbidden_degree,
      ties: choices.ties,
      most_in_a_life: 3,
      years_between: choices.years_between / 3,
    },
    naming: NamingCustoms {
      child_surname: choices.child_surname,
      partner_surname: choices.partner_surname,
    },
    households: HouseholdCustoms {
      residence: choices.residence,
      crowded_at: choices.crowded_at,
      custody: choices.custody,
    },
    adoption: AdoptionCustoms {
      chance: if choices.is_adoption_certain { 1.0 } else { 0.6 },
      least_age_gap: 3,
    },
    succession: choices.succession,
  }
}

fn found(customs: Customs, laws: [Succession]) -> Population {
  var world = Population(0, hard_times, customs)
  couples = List.filled_by(8, _ => add_couple(edit world, -7))
  for at, law in laws.first_items(8) {
    _ = world.add_title(
      "Title",
      if at % 2 == 0 { couples[at].father } else { couples[at].mother },
      law,
    )
  }

  world
}

fn check_people(world: Population, customs: Customs) {
  for person in world.people() {
    expect model.lines_up(world, person.id, true).count(line => line.0 == person.id) == 1
    children =
      world.people().filter(other => model.parents_of(other).any(link => link.0 == person.id))
    expect person.children.sorted() == children.map(child => child.id)
    if person.adoption is some(adoption) {
      for id in [adoption.parents.mother, adoption.parents.father] {
        expect person.born - world.person(id).born >= customs.adoption.least_age_gap
        expect adoption.year - world.person(id).born >= customs.adult_age
      }
    }

    parents = person.parents else continue
    for (id, sex, ages) in [
      (parents.mother, Sex.female, customs.mothers),
      (parents.father, Sex.male, customs.fathers),
    ] {
      parent = world.person(id)
      expect parent.sex == sex and ages.youngest <= person.born - parent.born <= ages.oldest
      expect person.born <= (parent.died else world.year())
    }
  }
}

fn check_partnerships(world: Population, customs: PartnerCustoms) {
  for couple in world.partnerships() {
    degree = model.degree(world, couple.woman, couple.man, customs.ties is :birth_and_adoption)
    expect degree is not some(found) or found > customs.forbidden_degree
    expect (world.person(couple.woman).born - world.person(couple.man).born).abs()
      <= customs.largest_age_gap
    for (id, other, ages) in [
      (couple.woman, couple.man, customs.women),
      (couple.man, couple.woman, customs.men),
    ] {
      expect model.lines_up(world, id, true).all(line => line.0 != other)
      expect ages.youngest <= couple.began - world.person(id).born <= ages.oldest
      if world.person(id).died is some(year) {
        expect couple.ended is some(end) and end.year <= year
      }
    }
  }

  for person in world.people() {
    own = world.partnerships()
      .filter(couple => couple.woman == person.id or couple.man == person.id)
    expect own == person.partnerships.map(id => world.partnership(id))
    expect customs.most_in_a_life is not some(most) or own.size <= most
    for at in 1..own.size {
      expect own[at - 1].ended is some(end) and own[at].began >= end.year + customs.years_between
    }
  }
}

fn check_households(world: Population) {
  living = world.people().filter_map(person => if person.died is none { person.id } else { none })
  expect world.living() == living
  expect world.households().flat_map(household => household.members).sorted() == living
  for household in world.households() {
    expect household.members.is_empty() == (household.ended_in is not none)
    if household.head() is some(head) { expect household.members.has(head) }
    for id in household.members {
      expect world.household_of(id)?.id == household.id
      if world.partner(id) is some(partner) { expect household.members.has(partner) }
    }
  }
}

// Whether this person may have moved in the present year, to join a partner or to leave one.
fn changed_partners(world: Population, id: PersonId) -> Bool {
  world.person(id).partnerships
    .map(own => world.partnership(own))
    .any(
      couple => couple.began == world.year()
        or couple.ended == Ending { year: world.year(), cause: :separation }
    )
}

// The heads who could be read before the year are still listed. Whoever is recorded after them is
// still the head at the end of the year, unless they've died, or are an adult who changed partners.
fn check_new_heads(before: Population, world: Population, customs: Customs) {
  for household in world.households() {
    known = before.households().get(Int(household.id))?.heads else household.heads.first_items(1)
    expect household.heads.first_items(known.size) == known
    for tenure in household.heads[known.size..] {
      head = world.person(tenure.holder)
      is_adult = world.year() - head.born >= customs.adult_age
      expect tenure.since == world.year()
      expect household.head() == head.id
        or head.died is not none
        or (is_adult and changed_partners(world, head.id))
    }
  }
}

table stage(event: Event) -> Int {
  :born(_)                        => 0
  :separated(_)                   => 1
  :arrived(_) or :partnered(_)    => 2
  :died(_)                        => 3
  :adopted(_)                     => 4
  :inherited(_, _) or :extinct(_) => 5
}

// A year's events are just what changed in it, in the order of the year's stages.
fn check_events(before: Population, world: Population, events: [Event]) {
  var changed = List<Event>()
  for person in world.people() {
    earlier = before.people().get(Int(person.id))
    if earlier is none {
      changed.push(if person.parents is none { :arrived(person.id) } else { :born(person.id) })
    }

    if person.died != earlier?.died { changed.push(:died(person.id)) }
    if person.adoption != earlier?.adoption {
      adoption = person.adoption else panic("an adoption was undone")
      changed.push(:adopted(person.id))
      for id in [adoption.parents.mother, adoption.parents.father] {
        expect world.person(id).died is none
      }
    }

    if person.sex is :male { continue }
    for id in person.partnerships {
      was = before.partnerships().get(Int(id))
      if was is none { changed.push(:partnered(id)) }
      if was?.ended is none and world.partnership(id).ended?.cause == :separation {
        changed.push(:separated(id))
      }
    }
  }

  for title in world.titles() {
    id = title.id
    if title == before.title(id) { continue }
    changed.push(if title.holder() is some(heir) { :inherited(id, heir) } else { :extinct(id) })
  }

  expect events.size == changed.size and Set.of(events) == Set.of(changed)
  expect events.map(event => stage(event)).is_sorted()
  mothers = events.filter_map(event => if event is :born(id) {
    world.person(id).parents?.mother
  } else {
    none
  })

  expect Set.of(mothers).size == mothers.size
}

// Chance adopts only orphans who are minors, and who have had no partner, child or adoption. It
// gives none to strangers while a relative could take them in.
fn check_adoptions(before: Population, world: Population, customs: Customs, events: [Event]) {
  for event in events {
    :adopted(id) = event else continue
    parents = world.person(id).parents else panic("chance adopted someone with no known parents")
    expect world.person(id).adoption?.year == world.year()
    expect model.is_dependent(world, customs, id)
    expect before.people().get(Int(id))?.adoption is none
    for parent in [parents.mother, parents.father] { expect world.person(parent).died is not none }
    expect model.adopters_by_chance(world, customs, parents, world.person(id).born)
      .any(couple => couple == world.person(id).adoption?.parents)
  }

  // Where adoption is certain, an orphan is only left if no couple may have them.
  if customs.adoption.chance < 1.0 { return }
  for id in world.living().filter(id => model.is_dependent(world, customs, id)) {
    child = world.person(id)
    parents = child.parents else continue
    if model.parents_of(child).all(link => not link.1 and world.person(link.0).died is not none) {
      expect model.adopters_by_chance(world, customs, parents, child.born) == []
    }
  }
}

// An adopted child who moves during a year ends it with an adopter, for as long as one lives. The
// exception is one who may have moved with the other adopter, who then died.
fn check_adopted_children(before: Population, world: Population, customs: Customs) {
  for id in before.living() {
    home = world.household_of(id) else continue
    if home.id == before.household_of(id)?.id or not model.is_dependent(world, customs, id) {
      continue
    }

    if model.living_adopters(world, id).is_empty() { continue }
    expect model.adopters_of(world.person(id)).any(
      adopter => home.members.has(adopter)
        or (world.person(adopter).died is not none and changed_partners(world, adopter))
    )
  }
}

fn check_held_back(before: Population, world: Population, events: [Event]) {
  check_holds_last(before, world)
  for event in events {
    if event is :partnered(id) | :separated(id) {
      couple = world.partnership(id)
      expect not before.held_back().has(couple.woman) and not before.held_back().has(couple.man)
    }
  }
}

const female_words = ["mother", "daughter", "sister", "aunt", "niece", "wife", "widow"]
const male_words = ["father", "son", "brother", "uncle", "nephew", "husband", "widower"]

// Whatever a phrase such as "late wife" says about someone agrees with their record.
fn check_phrase(world: Population, phrase: Str, id: PersonId) {
  person = world.person(id)
  words = if person.sex is :female { female_words } else { male_words }
  expect phrase.contains("cousin")
    or words.any(word => phrase.trim_suffix("-in-law").ends_with(word))
  if phrase.contains("adopted") { expect person.adoption is not none }
  if phrase.contains("late") { expect person.died is not none }
  if phrase.contains("widow") { expect person.died is none }
}

fn check_description(world: Population, description: Str, a: PersonId, links: [Link], b: PersonId) {
  (nearest, by_birth) = description.cut_text(", and ")
  if by_birth is some(phrase) { check_phrase(world, phrase, b) }

  // There's a phrase for each link, or one for them all.
  phrases = nearest.split_text("'s ").list()
  expect phrases.size == links.size or phrases.size == 1
  for at, link in links.last_items(phrases.size) { check_phrase(world, phrases[at], link.to) }

  // A descendant is adopted just when their own adoption is on a shortest way down to them.
  for at, link in links {
    :kin(kinship) = link.tie else continue
    if not kinship.is_adoptive { continue }
    from = if at == 0 { a } else { links[at - 1].to }
    is_adopted = kinship.up == 0 and model.is_adopted_under(world, link.to, from, kinship.down)
    expect phrases[at].starts_with(if is_adopted { "adopted " } else { "adoptive " })
  }
}

fn check_relation(world: Population, a: PersonId, b: PersonId, best: (Int, Int)?) {
  distance = best.map(way => way.0)
  relation = world.relation(a, b)
  expect (relation is :same_person) == (a == b) and (relation is :unrelated) == (distance is none)
  expect not world.describe(a, b).is_empty()
  :related(connection) = relation else return
  check_description(world, world.describe(a, b), a, connection.links, b)
  var from = a, length = 0, separations = 0
  for link in connection.links {
    match link.tie {
      :kin(kinship) => {
        expect model.lines_up(world, from, kinship.is_adoptive)
          .has((kinship.common_ancestor, kinship.up))
        expect model.lines_up(world, link.to, kinship.is_adoptive)
          .has((kinship.common_ancestor, kinship.down))
        expect kinship.is_adoptive
          == (model.degree(world, from, link.to, false) != kinship.up + kinship.down)
        share_a_couple = model.couples_above(world, from, kinship.up - 1, kinship.is_adoptive)
          .has_any(model.couples_above(world, link.to, kinship.down - 1, kinship.is_adoptive))
        expect kinship.is_half == (min(kinship.up, kinship.down) > 0 and not share_a_couple)
        length += kinship.up + kinship.down
      }
      :partner(id) => {
        expect Set.of([world.partnership(id).woman, world.partnership(id).man])
          == Set.of([from, link.to])
        is_separation = world.partnership(id).ended?.cause == :separation
        expect is_separation == model.have_separated(world, world.partnership(id))
        if is_separation { separations += 1 }
        length += 1
      }
    }

    from = link.to
  }

  expect from == b and (length, separations) == best
  if model.degree(world, a, b, true) == distance {
    expect connection.links is [Link { tie: :kin(_), .. }]
  }

  by_birth = model.degree(world, a, b, false)
  expect connection.also_by_birth?.degree() == if by_birth == distance { none } else { by_birth }
}

fn check_relations(world: Population, someone: PersonId) {
  ways = model.best_ways(world, someone)
  for other in world.people() { check_relation(world, someone, other.id, ways.get(other.id)) }
}

// One of the changes is made before each year, over and over.
fn live_and_check(
  take world: Population,
  customs: Customs,
  years: Int,
  to_make: [Change],
  draw: fn() -> u64,
) -> List<Event> {
  var events = List<Event>()
  for year in 0..years {
    if world.people().size >= 150 { break }
    if not to_make.is_empty() {
      _ = changes.make(edit world, customs, to_make[year % to_make.size])
      check_households(world)
    }

    before = copy world
    happened = world.advance(draw)
    check_events(before, world, happened)
    check_adoptions(before, world, customs, happened)
    check_adopted_children(before, world, customs)
    check_held_back(before, world, happened)
    events.append(happened)
    check_households(world)
    check_new_heads(before, world, customs)
    for at, title in world.titles() { check_title(world, before.titles()[at], title) }
  }

  check_people(world, customs)
  check_partnerships(world, customs.partners)
  check_relations(world, world.people()[world.people().size * 3 / 4].id)
  events
}

fn grow_and_check(
  choices: Choices,
  laws: [Succession],
  to_make: [Change],
  draw: fn() -> u64,
) -> List<Event> {
  customs = customs_from(choices)
  live_and_check(found(customs, laws), customs, 45, to_make, draw)
}

test "every rule holds under any customs" (choices: Choices, laws: [Succession; 4], seed: u32) {
  set_time_limit(120s)
  var rng = random.new(seed)
  _ = grow_and_check(choices, laws, [], () => rng.next())
}

test "every rule holds when the user adds to a history, or changes its rates" (
  choices: Choices,
  to_make: [Change; 7],
  seed: u32,
) {
  set_time_limit(120s)
  var rng = random.new(seed)
  _ = grow_and_check(choices, [], to_make, () => rng.next())
}

test "every rule holds when the user changes a history that has titles from the start" (
  choices: Choices,
  laws: [Succession; 3],
  to_make: [Change; 11],
  seed: u32,
) {
  set_time_limit(120s)
  var rng = random.new(seed)
  _ = grow_and_check(choices, laws, to_make, () => rng.next())
}

test "every rule holds when the user makes many changes within one year" (
  choices: Choices,
  laws: [Succession; 3],
  to_make: [Change; 24],
  seed: u32,
) {
  set_time_limit(120s)
  customs = customs_from(choices)
  var world = found(customs, laws), rng = random.new(seed)
  _ = run(edit world, 12, seed)
  for change in to_make {
    _ = changes.make(edit world, customs, change)
    check_households(world)
    for title in world.titles() { check_title(world, title, title) }
  }

  _ = live_and_check(world, customs, 3, [], () => rng.next())
}

test "every rule holds when the user chooses many adoptions" (
  choices: Choices,
  laws: [Succession; 3],
  picks: [(u8, u8); 12],
  seed: u32,
) {
  set_time_limit(120s)
  customs = customs_from(choices)
  adoptions = picks.map(((one, other)) => Change.adoption(one, other))
  var world = found(customs, laws), rng = random.new(seed)
  _ = run(edit world, 14, seed)
  for change in adoptions { _ = changes.make(edit world, customs, change) }
  _ = live_and_check(world, customs, 12, adoptions, () => rng.next())
}

test "every rule holds when children are adopted away from living parents" (
  choices: Choices,
  picks: [(u8, u8); 8],
  seed: u32,
) {
  set_time_limit(120s)
  var customs = customs_from(Choices { ..choices, is_shy: true }), rng = random.new(seed)
  customs.partners.years_between = 0
  customs.partners.most_in_a_life = none
  var world = found(customs, [])
  _ = run(edit world, 3, seed)

  // Half the children go to a couple at random. Then the grown-ups part, pair off and die.
  couples = world.living().filter_map(id => world.person(id).partnerships.last())
  for child in world.living().filter(id => model.is_dependent(world, customs, id)) {
    if rng.below(2) == 0 {
      world.adopt(couples[rng.below(couples.size)], child) catch _ {}
    }
  }

  for (one, other) in picks {
    upheavals: [Change; 3] = [:separation(one), :partnership(one, other), :partnership(other, one)]
    for change in upheavals { _ = changes.make(edit world, customs, change) }
  }

  _ = live_and_check(
    world,
    customs,
    4,
    picks.map(pick => Change.deaths([pick.0])),
    () => rng.next(),
  )
}

test "every rule holds for numbers that are far from random" (
  choices: Choices,
  law: Succession,
  numbers: [u64; 5],
) {
  set_time_limit(120s)
  var drawn = 0
  _ = grow_and_check(choices, [law], [], () => {
    drawn += 1
    numbers[drawn % 5]
  })
}

test "every rule holds under customs with extreme numbers, in the earliest and latest years" (
  choices: Choices,
  limits: [Extreme; 4],
  to_make: [Change; 3],
  is_early: Bool,
  seed: u32,
) {
  set_time_limit(120s)
  var customs = customs_from(choices), rng = random.new(seed)
  for limit in limits { extremes.apply(edit customs, limit) }
  year = if is_early { i32.min_value() + 7 } else { i32.max_value() - 7 }

  // The founders start single, since these customs may allow them no partner.
  var world = Population(year, hard_times, customs)
  for at in 0..16 { _ = add(edit world, "Kit", Sex.all[at % 2], year - 7) }
  _ = world.add_title("Title", world.living()[0])
  _ = live_and_check(world, customs, 25, to_make, () => rng.next())
}

const usual = Choices {
  forbidden_degree: 4,
  ties: :birth_and_adoption,
  years_between: 3,
  is_open: true,
  is_shy: false,
  comes_of_age_late: false,
  is_adoption_certain: false,
  residence: :eldest_stays,
  crowded_at: 6,
  custody: :female,
  child_surname: :both,
  partner_surname: :wife_takes_his,
  succession: Succession {},
}

test "any two people are joined by the best way, where a few often part and reunite" (seed: u32) {
  set_time_limit(120s)
  var customs = customs_from(Choices { ..usual, is_open: false, forbidden_degree: 2 })
  customs.partners.separation_chance = 0.4
  customs.partners.most_in_a_life = none
  var world = Population(0, hard_times, customs)
  for _ in 0..5 { _ = add_couple(edit world, -7) }
  _ = run(edit world, 16, seed)
  for person in world.people() { check_relations(world, person.id) }
}

test "the histories that are checked have every kind of event" {
  var rng = random.new(1)
  events = grow_and_check(usual, List.filled(8, Succession {}), [], () => rng.next())
  kinds = Set.of(events.map(event => "{event}".cut('(').0.lower_ascii()))
  expect kinds.keys().sorted()
    == ["adopted", "arrived", "born", "died", "extinct", "inherited", "partnered", "separated"]
}

test "the changes that are checked are both accepted and refused, long after the first year" {
  customs = customs_from(Choices { ..usual, is_shy: true })
  var world = found(customs, List.filled(8, Succession {})), accepted = 0
  _ = run(edit world, 10)
  kind = each(0..10)
  for number in u8(0)..32 {
    _ = run(edit world, 1, number)
    kinds: [Change; 10] = [
      :child(:male, 0, number, number),
      :partnership(number, number),
      :title(number, none),
      :separation(number),
      :deaths([number]),
      :bar(number, number),
      :grant(number, number),
      :hold(number),
      :release(number),
      :adoption(number, number),
    ]
    if changes.make(edit world, customs, kinds[kind]) { accepted += 1 }
  }

  expect 4 <= accepted < 32
}

test "the adoptions that are checked are of children and of adults, and meet every refusal" {
  customs = customs_from(usual)
  var world = found(customs, []), outcomes = Set<Text>()
  for number in u8(0)..200 {
    if number % 8 == 0 { _ = run(edit world, 1, number) }
    (couple, id) = changes.pick_adoption(world, number / 3, number) else continue
    reason = model.adoption_refusal(world, customs, world.partnership(couple), world.person(id))
    outcomes.add(
      reason?.name else if model.is_dependent(world, customs, id) { "child" } else { "adult" }
    )
    _ = changes.make(edit world, customs, :adoption(number / 3, number))
  }

  expect outcomes.keys().sorted() == [
    "adult", "already_adopted", "already_ended", "child", "dead", "makes_partners_kin", "own_child",
    "wrong_age",
  ]
}

test "the same numbers give the same history, and others give another" {
  var first = found(customs_from(usual), [Succession {}])
  var second = copy first, third = copy first
  events = run(edit first, 40, seed: 1)
  expect run(edit second, 40, seed: 1) == events and run(edit third, 40, seed: 2) != events
  expect second.people() == first.people() and second.households() == first.households()
}
