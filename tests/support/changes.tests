// What a user may do between two years of a history. Each change is accepted or refused as a plain
// model says.
import families {
  Adoption, Customs, Ending, Event, Founder, Household, Kinship, Link, Parents, PartnershipId,
  Person, PersonId, Population, Rates, Refusal, Sex, Succession, Tenure, Title,
}
import ./choices { hard_times }
import ./model
import ./record_checks { check_holds_last, check_title }

pub type Times = hard | fertile | plague | war

fn rates_in(times: Times) -> Rates {
  match times {
    :hard => hard_times
    :fertile => Rates { births: [(0, 1.0)], deaths: [] }
    :plague => Rates { ..hard_times, deaths: [(0, 0.1), (7, 0.6)] }
    :war => Rates { ..hard_times, male_deaths: [(0, 0.0), (8, 1.0)] }
  }
}

// An age of -1 is a birth that's still to come.
pub type Age = Int where -1 <= it <= 12

pub type Few = List<u8> where it.size <= 4

// Each u8 picks a person, but the first in a bar or a grant picks a title.
pub type Change =
  | stranger(Sex, Age)
  | child(Sex, Age, u8, u8)
  | partnership(u8, u8)
  | title(u8, Succession?)
  | rates(Times)
  | separation(u8)
  | deaths(Few)
  | bar(u8, u8)
  | grant(u8, u8)
  | hold(u8)
  | release(u8)
  | adoption(u8, u8)

// Most numbers pick one of the likely people, so that many changes are accepted.
fn pick(world: Population, number: u8, is_likely: fn(Person) -> Bool) -> PersonId {
  likely = world.people().filter(person => person.died is none and is_likely(person))
  people = if number % 8 == 7 or likely.is_empty() { world.people() } else { likely[..] }
  people[Int(number) % people.size].id
}

fn pick_title(world: Population, number: u8) -> Title? {
  if world.titles().is_empty() { none } else { world.titles()[Int(number) % world.titles().size] }
}

// Most numbers pick the holder, one of the next two heirs, or someone who is barred.
fn pick_rival(world: Population, title: Title, number: u8) -> PersonId {
  next = world.line_of_succession(title.id).first_items(2)
  pick(
    world,
    number,
    person => number % 3 == 0
      or person.id == title.holder()
      or next.has(person.id)
      or title.barred.has(person.id),
  )
}

// Most numbers pick a present couple and someone younger, who in half of those has had a partner.
pub fn pick_adoption(world: Population, one: u8, other: u8) -> (PartnershipId, PersonId)? {
  adopter = world.person(pick(world, one, person => world.partner(person.id) is not none))
  heir = pick(
    world,
    other,
    person => person.born > adopter.born + 1
      and (other % 2 == 0 or not person.partnerships.is_empty()),
  )

  (try adopter.partnerships.last(), heir)
}

fn is_holder(world: Population, id: PersonId) -> Bool {
  world.titles().any(title => title.holder() == id)
}

// Returns whether the change was accepted.
pub fn make(edit world: Population, customs: Customs, change: Change) -> Bool {
  before = copy world
  is_accepted = match change {
    :stranger(sex, age) => add_founder(edit world, customs, sex, age, none)
    :child(sex, age, her, him) => {
      mother =
        pick(world, her, person => person.sex is :female and not person.partnerships.is_empty())
      father =
        pick(world, him, person => person.sex is :male and not person.partnerships.is_empty())
      add_founder(edit world, customs, sex, age, Parents { mother, father })
    }
    :partnership(one, other) => {
      free = world.living().filter(id => model.is_free(world, customs.partners, world.person(id)))
      a = pick(world, one, person => free.has(person.id))
      b = pick(world, other, person => free.has(person.id) and person.sex != world.person(a).sex)
      add_partnership(edit world, customs, a, b)
    }
    :title(number, law) => add_title(edit world, customs, pick(before, number, _ => true), law)
    :rates(times) => {
      world.set_rates(rates_in(times))
      true
    }
    :separation(number) => {
      someone = pick(world, number, person => world.partner(person.id) is not none)
      separate(edit world, customs, before.person(someone).partnerships.last() else return false)
    }
    :deaths(numbers) => {
      // The deaths that matter most are those of holders and parents, so partners die together.
      named = numbers.map(
        number => pick(world, number, person => number % 2 == 0 or is_holder(world, person.id))
      )
      partners = named.first_items(2).filter_map(id => world.partner(id))
      kill(edit world, customs, named + partners)
    }
    :bar(which, number) => {
      title = pick_title(before, which) else return false
      bar(edit world, title, pick_rival(before, title, number))
    }
    :grant(which, number) => {
      title = pick_title(before, which) else return false
      grant(edit world, title, pick_rival(before, title, number))
    }
    :hold(number) => set_held(edit world, pick(before, number, _ => true), true)
    :release(number) => {
      held = before.held_back()
      set_held(
        edit world,
        pick(before, number, person => held.is_empty() or held.has(person.id)),
        false,
      )
    }
    :adoption(one, other) => {
      (couple, heir) = pick_adoption(before, one, other) else return false
      adopt(edit world, customs, couple, heir)
    }
  }

  if not is_accepted {
    expect world.people() == before.people() and world.living() == before.living()
    expect world.partnerships() == before.partnerships() and world.titles() == before.titles()
    expect world.households() == before.households() and world.held_back() == before.held_back()
  }

  if change is not :hold(_) | :release(_) { check_holds_last(before, world) }

  for household in before.households() {
    heads = world.households()[Int(household.id)].heads
    expect heads.first_items(household.heads.size) == household.heads
  }

  is_accepted
}

fn add_founder(
  edit world: Population,
  customs: Customs,
  sex: Sex,
  age: Int,
  parents: Parents?,
) -> Bool {
  born = i32.of(world.year() - age) else return false
  is_allowed =
    age >= 0 and (parents is not some(couple) or model.may_have_child(world, customs, couple, born))
  id = world.add_founder(Founder {
    given_name: "Kit",
    surname: "Pike",
    sex,
    born,
    parents,
  }) catch _ {
    expect not is_allowed
    return false
  }

  person = world.person(id)
  expect is_allowed and (person.sex, person.born, person.parents) == (sex, Int(born), parents)
  if parents is some(couple) {
    expect world.household_of(id) == world.household_of(couple.mother)
  } else {
    expect world.household_of(id)?.members == [id]
  }

  true
}

fn add_partnership(edit world: Population, customs: Customs, a: PersonId, b: PersonId) -> Bool {
  before = copy world
  is_allowed = model.may_be_partners(world, customs.partners, a, b)
  id = world.add_partnership(a, b) catch _ {
    expect not is_allowed
    return false
  }

  expect is_allowed and world.partner(a) == b and world.partnership(id).began == world.year()
  check_followers(before, world, customs, [a, b], _ => true)
  true
}

// Nobody moves but these people, and those of their young children at home whom they keep.
fn check_followers(
  before: Population,
  world: Population,
  customs: Customs,
  movers: [PersonId],
  is_kept: fn(PersonId) -> Bool,
) {
  for id in world.living().filter(id => not movers.has(id)) {
    home = before.household_of(id) else panic("the living have a home")
    follows = model.is_dependent(world, customs, id)
      and model.acting_parents(world, id)
        .any(parent => movers.has(parent) and home.members.has(parent))
      and is_kept(id)
    expect world.household_of(id)?.id
      == if follows { world.household_of(movers[0])?.id } else { some(home.id) }
  }
}

fn add_title(edit world: Population, customs: Customs, holder: PersonId, law: Succession?) -> Bool {
  is_allowed = world.person(holder).died is none
  id = world.add_title("Title", holder, law) catch _ {
    expect not is_allowed
    return false
  }

  expect is_allowed and world.title(id).holder() == holder
  expect world.title(id).succession == (law else customs.succession)
  true
}

fn separate(edit world: Population, customs: Customs, id: PartnershipId) -> Bool {
  before = copy world
  couple = copy world.partnership(id)
  world.separate(id) catch refusal {
    expect couple.ended is not none and refusal == :already_ended
    return false
  }

  expect couple.ended is none
  expect world.partnership(id).ended == Ending { year: world.year(), cause: :separation }
  expect world.household_of(couple.woman)?.id != world.household_of(couple.man)?.id
  for partner in [couple.woman, couple.man] {
    expect world.person(partner).name.surname == world.person(partner).name.own_surname
  }

  home = before.household_of(couple.woman) else panic("a couple has a home")
  [stayer, leaver] = home.members.filter(member => member == couple.woman or member == couple.man)
    else panic("a couple lives together")
  has_custody = world.person(leaver).sex == customs.households.custody
  check_followers(
    before,
    world,
    customs,
    [leaver],
    child => has_custody or not model.acting_parents(world, child).has(stayer),
  )

  true
}

// Checks every title, and returns an event for each that has changed hands.
fn successions(before: Population, world: Population) -> List<Event> {
  for title in before.titles() { check_title(world, title, world.title(title.id)) }
  passed = world.titles().filter(title => title.holder() != before.title(title.id).holder())
  passed.map(title => if title.holder() is some(heir) {
    Event.inherited(title.id, heir)
  } else {
    Event.extinct(title.id)
  })
}

fn kill(edit world: Population, customs: Customs, named: [PersonId]) -> Bool {
  before = copy world
  is_allowed = named.all(id => world.person(id).died is none)
  events = world.kill(named) catch refusal {
    expect not is_allowed and refusal == :dead
    return false
  }

  dead = before.living().filter(id => named.has(id))
  expect is_allowed and events == dead.map(id => Event.died(id)) + successions(before, world)
  expect world.people() == before.people().map(person => if named.has(person.id) {
    Person { ..person, died: world.year() }
  } else {
    person
  })

  for at, couple in before.partnerships() {
    is_widowed = couple.ended is none and named.any(id => id == couple.woman or id == couple.man)
    expect world.partnerships()[at].ended
      == if is_widowed { some(Ending { year: world.year(), cause: :death }) } else { couple.ended }
  }

  for home in before.households() { check_bereaved(world, customs, home) }
  true
}

// Nobody moves but the children whom the deaths left with no adult, and no passing head is listed.
fn check_bereaved(world: Population, customs: Customs, before: Household) {
  now = world.households()[Int(before.id)]
  expect now.heads[before.heads.size..].all(tenure => tenure.holder == now.head())
  adults = before.members.filter(id => not model.is_dependent(world, customs, id))
  is_left_alone = not adults.is_empty() and adults.all(id => world.person(id).died is not none)
  for id in before.members {
    home = world.household_of(id) else continue
    relatives = if is_left_alone { model.possible_hosts(world, customs, id) } else { [] }
    expect if relatives.is_empty() {
      home.id == before.id
    } else {
      relatives.any(relative => home.members.has(relative))
    }
  }
}

fn bar(edit world: Population, title: Title, id: PersonId) -> Bool {
  before = copy world
  reason: Refusal? = if title.extinct_in is not none {
    :extinct
  } else if world.person(id).died is not none {
    :dead
  } else {
    none
  }

  events = world.bar(title.id, id) catch refusal {
    expect refusal == reason
    return false
  }

  expect reason is none and events == successions(before, world)
  expect world.title(title.id).barred == Set.of(title.barred.keys() + [id])
  expect world.titles().all(other => other.id == title.id or other == before.title(other.id))
  expect world.people() == before.people() and world.households() == before.households()
  true
}

fn grant(edit world: Population, title: Title, id: PersonId) -> Bool {
  reason: Refusal? = if title.extinct_in is not none {
    :extinct
  } else if world.person(id).died is not none {
    :dead
  } else if title.barred.has(id) {
    :barred
  } else if title.holder() == id {
    :already_holder
  } else {
    none
  }

  world.grant(title.id, id) catch refusal {
    expect refusal == reason
    return false
  }

  tenures = title.tenures + [Tenure { holder: id, since: world.year(), is_granted: true }]
  expect reason is none
  expect world.title(title.id) == Title { ..title, tenures }
  check_title(world, world.title(title.id), world.title(title.id))
  true
}

fn adopt(edit world: Population, customs: Customs, couple: PartnershipId, id: PersonId) -> Bool {
  before = copy world
  reason = model.adoption_refusal(world, customs, world.partnership(couple), world.person(id))
  world.adopt(couple, id) catch refusal {
    expect refusal == reason
    return false
  }

  parents = Parents {
    mother: world.partnership(couple).woman,
    father: world.partnership(couple).man,
  }

  is_child = model.is_dependent(before, customs, id)
  var people = copy before.people()
  people[Int(id)].adoption = Adoption { parents, year: world.year() }
  for adopter in [parents.mother, parents.father] { people[Int(adopter)].children.push(id) }
  if is_child { people[Int(id)].name = world.person(id).name }
  expect reason is none and world.people() == people
  expect world.partnerships() == before.partnerships() and world.titles() == before.titles()
  for other in world.living() {
    host = if is_child and other == id { parents.father } else { other }
    expect world.household_of(other)?.id == before.household_of(host)?.id
  }

  check_nothing_is_lost(before, world, id)
  true
}

// Everyone is still in each line that they were in, and is as near to this person by birth.
fn check_nothing_is_lost(before: Population, world: Population, id: PersonId) {
  for title in world.titles() {
    check_title(world, title, title)
    line = world.line_of_succession(title.id)
    expect before.line_of_succession(title.id).all(heir => line.has(heir))
  }

  for other in world.living() {
    expect kinship_by_birth(world, id, other) == kinship_by_birth(before, id, other)
  }
}

fn kinship_by_birth(world: Population, a: PersonId, b: PersonId) -> Kinship? {
  :related(connection) = world.relation(a, b) else return none
  if connection.links is [Link { tie: :kin(kinship), .. }] and not kinship.is_adoptive {
    kinship
  } else {
    connection.also_by_birth
  }
}

fn set_held(edit world: Population, id: PersonId, is_held: Bool) -> Bool {
  others = world.held_back().keys().filter(other => other != id)
  is_allowed = world.person(id).died is none
  (if is_held { world.hold_back(id) } else { world.release(id) }) catch refusal {
    expect not is_allowed and refusal == :dead
    return false
  }

  expect is_allowed and world.held_back() == Set.of(if is_held { others + [id] } else { others })
  true
}
