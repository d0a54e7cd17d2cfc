// Checks what one year did, by comparing the population before and after it.
import families { Customs, Ending, Event, PersonId, Population }
import ./model
import ./record_checks { check_holds_last, check_households, check_title }

pub fn check_year(before: Population, world: Population, customs: Customs, events: [Event]) {
  check_events(before, world, events)
  check_adoptions(before, world, customs, events)
  check_adopted_children(before, world, customs)
  check_held_back(before, world, events)
  check_households(world)
  check_new_heads(before, world, customs)
  for at, title in world.titles() { check_title(world, before.titles()[at], title) }
}

// Whether this person may have moved in the present year, to join a partner or to leave one.
fn changed_partners(world: Population, id: PersonId) -> Bool {
  world.person(id).partnerships
    .map(own => world.partnership(own))
    .any(
      couple => couple.began == world.year()
        or couple.ended == Ending { year: world.year(), cause: :separation }
    )
}

// The heads who could be read before the year are still listed. Whoever is recorded after them is
// still the head at the end of the year, unless they've died, or are an adult who changed partners.
fn check_new_heads(before: Population, world: Population, customs: Customs) {
  for household in world.households() {
    known = before.households().get(Int(household.id))?.heads else household.heads.first_items(1)
    expect household.heads.first_items(known.size) == known
    for tenure in household.heads[known.size..] {
      head = world.person(tenure.holder)
      is_adult = world.year() - head.born >= customs.adult_age
      expect tenure.since == world.year()
      expect household.head() == head.id
        or head.died is not none
        or (is_adult and changed_partners(world, head.id))
    }
  }
}

table stage(event: Event) -> Int {
  :born(_)                        => 0
  :separated(_)                   => 1
  :arrived(_) or :partnered(_)    => 2
  :died(_)                        => 3
  :adopted(_)                     => 4
  :inherited(_, _) or :extinct(_) => 5
}

// A year's events are just what changed in it, in the order of the year's stages.
fn check_events(before: Population, world: Population, events: [Event]) {
  var changed = List<Event>()
  for person in world.people() {
    earlier = before.people().get(Int(person.id))
    if earlier is none {
      changed.push(if person.parents is none { :arrived(person.id) } else { :born(person.id) })
    }

    if person.died != earlier?.died { changed.push(:died(person.id)) }
    if person.adoption != earlier?.adoption {
      adoption = person.adoption else panic("an adoption was undone")
      changed.push(:adopted(person.id))
      for id in [adoption.parents.mother, adoption.parents.father] {
        expect world.person(id).died is none
      }
    }

    if person.sex is :male { continue }
    for id in person.partnerships {
      was = before.partnerships().get(Int(id))
      if was is none { changed.push(:partnered(id)) }
      if was?.ended is none and world.partnership(id).ended?.cause == :separation {
        changed.push(:separated(id))
      }
    }
  }

  for title in world.titles() {
    id = title.id
    if title == before.title(id) { continue }
    changed.push(if title.holder() is some(heir) { :inherited(id, heir) } else { :extinct(id) })
  }

  expect events.size == changed.size and Set.of(events) == Set.of(changed)
  expect events.map(event => stage(event)).is_sorted()
  mothers = events.filter_map(event => if event is :born(id) {
    world.person(id).parents?.mother
  } else {
    none
  })

  expect Set.of(mothers).size == mothers.size
}

// Chance adopts only orphans who are minors, and who have had no partner, child or adoption. It
// gives none to strangers while a relative could take them in.
fn check_adoptions(before: Population, world: Population, customs: Customs, events: [Event]) {
  for event in events {
    :adopted(id) = event else continue
    parents = world.person(id).parents else panic("chance adopted someone with no known parents")
    expect world.person(id).adoption?.year == world.year()
    expect model.is_dependent(world, customs, id)
    expect before.people().get(Int(id))?.adoption is none
    for parent in [parents.mother, parents.father] { expect world.person(parent).died is not none }
    expect model.adopters_by_chance(world, customs, parents, world.person(id).born)
      .any(couple => couple == world.person(id).adoption?.parents)
  }

  // Where adoption is certain, an orphan is only left if no couple may have them.
  if customs.adoption.chance < 1.0 { return }
  for id in world.living().filter(id => model.is_dependent(world, customs, id)) {
    child = world.person(id)
    parents = child.parents else continue
    if model.parents_of(child).all(link => not link.1 and world.person(link.0).died is not none) {
      expect model.adopters_by_chance(world, customs, parents, child.born) == []
    }
  }
}

// An adopted child who moves during a year ends it with an adopter, for as long as one lives. The
// exception is one who may have moved with the other adopter, who then died.
fn check_adopted_children(before: Population, world: Population, customs: Customs) {
  for id in before.living() {
    home = world.household_of(id) else continue
    if home.id == before.household_of(id)?.id or not model.is_dependent(world, customs, id) {
      continue
    }

    if model.living_adopters(world, id).is_empty() { continue }
    expect model.adopters_of(world.person(id)).any(
      adopter => home.members.has(adopter)
        or (world.person(adopter).died is not none and changed_partners(world, adopter))
    )
  }
}

fn check_held_back(before: Population, world: Population, events: [Event]) {
  check_holds_last(before, world)
  for event in events {
    if event is :partnered(id) | :separated(id) {
      couple = world.partnership(id)
      expect not before.held_back().has(couple.woman) and not before.held_back().has(couple.man)
    }
  }
}
