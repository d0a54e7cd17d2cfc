// The households, and their lists of members and of heads. This only records moves. Who moves is
// decided in residence.stet, and who takes over a household in heads.stet.
import ./heads
import ./past
import ./register { Register }
import ./tree { PersonId, Tenure }

pub type HouseholdId = index of Households.all

pub data Household {
  id: HouseholdId,
  // The surname of the person who founded it.
  name: Text,
  // In the order they came.
  members: List<PersonId>,
  // Everyone who has headed it, from its founder on.
  heads: List<Tenure>,
  // The year in which its last member died or left.
  ended_in: Int? = none,
} where heads.size > 0

// Returns none if the household has ended.
pub fn Household.head(self) -> PersonId? {
  if @ended_in is none { @heads[@heads.size - 1].holder } else { none }
}

// Of two members of a household, the one who came first has the lower `arrival`. That's their order
// in `members` too, but searching a huge household's list at each separation would be slow.
type Place { home: HouseholdId, arrival: Int }

// The user may read the households after any change, unless it's made `during_stage` of a year.
pub type Households {
  pub readonly all: List<Household> = [],
  places: Map<PersonId, Place> = Map(),
  arrivals: Int = 0,
  // Taking a name out of a list of members costs as much as the whole list. So those who leave are
  // noted here, and stay listed until the change or the stage ends.
  departed: Map<HouseholdId, Set<PersonId>> = Map(),
  is_mid_stage: Bool = false,
}
  // Whoever has a home is listed there once, and elsewhere only as departed.
  claim every id, place in @places {
    Int(place.home) < @all.size
      and @all[place.home].members.count_of(id) == 1
      and not has_departed(@departed, place.home, id)
  }
  claim every at, household in @all {
    Int(household.id) == at and every id in household.members {
      @places.get(id)?.home == household.id or has_departed(@departed, household.id, id)
    }
  }
  claim every home, _ in @departed { Int(home) < @all.size }
  claim every household in @all { household.ended_in is none or household.members.is_empty() }
  claim every pub method {
    if (old self).has_heads_except([]) { @has_heads_except([]) }
  }
  claim every pub method {
    if (old self).is_tidy() { @is_tidy() }
  }

spec fn has_departed(
  departed: Map<HouseholdId, Set<PersonId>>,
  home: HouseholdId,
  id: PersonId,
) -> Bool {
  departed.get(home) is some(gone) and gone.has(id)
}

// No stage is under way, and the lists of members are up to date.
pub spec fn Households.is_tidy(self) -> Bool { not @is_mid_stage and @departed.is_empty() }

pub spec fn Households.has_no_heads_after(self, year: Int) -> Bool {
  every household in @all {
    every tenure in household.heads { tenure.since <= year }
  }
}

// What a change in this year keeps of the past. It dates no head in a later year.
pub spec fn keeps_past(before: Households, after: Households, year: Int) -> Bool {
  past.keeps_households_before(before.all, after.all, year)
    and (before.is_mid_stage or past.keeps_households(before.all, after.all))
    and (not before.has_no_heads_after(year) or after.has_no_heads_after(year))
}

// Every household that hasn't ended is headed by someone who lives there, but for these.
pub spec fn Households.has_heads_except(self, unsettled: [HouseholdId]) -> Bool {
  every household in @all { unsettled.has(household.id) or @has_head(household) }
}

spec fn Households.has_head(self, household: Household) -> Bool {
  household.ended_in is not none or @home(last_head(household)) == household.id
}

pub spec fn last_head(household: Household) -> PersonId {
  household.heads[household.heads.size - 1].holder
}

pub spec fn Households.houses(self, id: PersonId) -> Bool { @places.has(id) }

// Those who had a home still have one, and so do the newcomers, and nobody else does.
pub spec fn takes_in(before: Households, after: Households, newcomers: [PersonId]) -> Bool {
  every id: PersonId { after.houses(id) == (before.houses(id) or newcomers.has(id)) }
}

// Everyone else is where they were.
spec fn moves_only(before: Households, after: Households, people: [PersonId]) -> Bool {
  every id: PersonId { people.has(id) or after.home(id) == before.home(id) }
}

pub fn Households.new() -> Households { Households {} }

// Returns none for the dead, and for a newcomer who hasn't been housed yet.
pub fn Households.home(self, id: PersonId) -> HouseholdId? { @places.get(id)?.home }

pub fn Households.member_count(self, home: HouseholdId) -> Int {
  @all[home].members.size - (@departed.get(home)?.size else 0)
}

// Of two people who live together, returns the one who came to the household first.
pub fn Households.first_to_come(self, a: PersonId, b: PersonId) -> PersonId {
  if @places[a].arrival < @places[b].arrival { a } else { b }
}

pub fn Households.children_at(
  self,
  register: Register,
  parent: PersonId,
  home: HouseholdId,
) -> List<PersonId> {
  register.person(parent).children.filter(id => @home(id) == home)
}

// Returns the members of these people's households, each once and in the order they were added to
// the population.
pub fn Households.housemates(self, people: [PersonId]) -> List<PersonId> {
  proved require @is_tidy()
  claim every id in result { @houses(id) }

  homes = Set.of(people.filter_map(id => @home(id)))
  homes.keys().flat_map(home => @all[home].members).sorted()
}

// Makes the many changes of one stage of a year. Nobody can read the households in between, so the
// lists of members are brought up to date only once, and passing heads aren't recorded.
pub fn Households.during_stage(edit self, make_changes: fn(edit Households)) {
  @is_mid_stage = true
  make_changes(edit self)
  @is_mid_stage = false
  @tidy()
}

// Moves these people into a household, and finds new heads for those that they leave.
pub fn Households.move(edit self, register: Register, people: [PersonId], home: HouseholdId) {
  proved require Int(home) < @all.size and @all[home].ended_in is none
  spec head = last_head((old self).all[home])
  spec was_headed =
    (old self).has_heads_except([home]) and ((old self).home(head) == home or people.has(head))

  claim takes_in(old self, self, people)
  claim every id in people { @home(id) == home }
  claim moves_only(old self, self, people)
  claim if was_headed { @has_heads_except([]) }
  claim keeps_past(old self, self, register.year)

  var left = List<HouseholdId>()
  for at, id in people {
    invariant takes_in(old self, self, people[..at])
    invariant moves_only(old self, self, people)
    invariant keeps_past(old self, self, register.year)
    invariant every moved in people[..at] { @home(moved) == home }
    invariant if was_headed {
      @has_heads_except(left + [home]) and (@home(head) == home or people[at..].has(head))
    }

    if @enter(id, home) is some(old_home) { left.push(old_home) }
  }

  @settle_all(register, left)
}

// Starts a household that's headed by the first of these people.
pub fn Households.found(edit self, register: Register, people: [PersonId]) {
  require people.size > 0
  claim takes_in(old self, self, people)
  claim every id in people { @home(id) == @home(people[0]) }
  claim moves_only(old self, self, people)
  claim keeps_past(old self, self, register.year)

  id = HouseholdId(@all.size)
  heads: List<Tenure> = [Tenure { holder: people[0], since: register.year }]
  @all.push(Household { id, name: register.person(people[0]).name.surname, members: [], heads })
  @move(register, people, id)
}

pub fn Households.move_in_with(edit self, register: Register, id: PersonId, host: PersonId) {
  claim takes_in(old self, self, [id])
  claim keeps_past(old self, self, register.year)

  @move(register, [id], @home(host) else panic("a host has a home"))
}

// A child who is to move into a host's household.
pub data Ward { child: PersonId, host: PersonId }

// Takes out the dead, and moves the wards to their new homes. They all go before any household gets
// a new head, so that none of them succeeds another.
pub fn Households.regroup(edit self, register: Register, dead: [PersonId], wards: [Ward]) {
  claim every id: PersonId {
    @houses(id)
      == (((old self).houses(id) and not dead.has(id)) or any ward in wards { ward.child == id })
  }

  claim keeps_past(old self, self, register.year)

  var left = List<HouseholdId>()
  for id in dead {
    invariant if (old self).has_heads_except([]) { @has_heads_except(left) }

    if @leave(id) is some(home) { left.push(home) }
  }

  for at, ward in wards {
    invariant if (old self).has_heads_except([]) { @has_heads_except(left) }
    invariant every id: PersonId {
      @houses(id)
        == (((old self).houses(id) and not dead.has(id)) or any i in 0..at { wards[i].child == id })
    }

    home = @home(ward.host) else panic("a host has a home")
    if @enter(ward.child, home) is some(old_home) { left.push(old_home) }
  }

  @settle_all(register, left)
}

// Finishes a change, in which people left these households.
fn Households.settle_all(edit self, register: Register, left: [HouseholdId]) {
  claim if (old self).has_heads_except(left) { @has_heads_except([]) }
  claim @is_mid_stage == old @is_mid_stage and (@is_mid_stage or @is_tidy())
  claim keeps_past(old self, self, register.year)

  for at, home in left {
    invariant if (old self).has_heads_except(left) { @has_heads_except(left[at..]) }

    @settle(register, home)
  }

  if not @is_mid_stage { @tidy() }
}

// Gives a household a new head if it has lost its own, or ends it if it's empty.
fn Households.settle(edit self, register: Register, home: HouseholdId) {
  claim @has_head(@all[home])
  claim keeps_past(old self, self, register.year)
  claim every at, household in old @all { at == Int(home) or @all[at] == household }

  head = @all[home].head() else return
  if @home(head) == home { return }
  @strike_off(home)
  if @is_mid_stage and heads.was_passing(register, self, home) { _ = @all[home].heads.pop() }
  if heads.successor(register, self, home, head) is some(holder) {
    @all[home].heads.push(Tenure { holder, since: register.year })
  } else {
    @all[home].ended_in = register.year
  }
}

// Makes this the person's home. Returns any household that they left, as `leave` does.
fn Households.enter(edit self, id: PersonId, home: HouseholdId) -> HouseholdId? {
  proved require Int(home) < @all.size and @all[home].ended_in is none

  if @home(id) == home { return none }
  left = @leave(id)

  // Someone who comes back goes to the end of the list.
  if @departed.get(home) is some(gone) and gone.has(id) { @strike_off(home) }
  @all[home].members.push(id)
  @places[id] = Place { home, arrival: @arrivals }
  @arrivals += 1
  left
}

// Returns the household that they left, which then has to be settled.
fn Households.leave(edit self, id: PersonId) -> HouseholdId? {
  claim every other: PersonId { @houses(other) == ((old self).houses(other) and other != id) }

  home = (try @places.swap_remove(id)).home
  @departed.get_or_insert(home, Set()).add(id)
  home
}

// Brings every list of members up to date.
fn Households.tidy(edit self) {
  claim @departed.is_empty()

  while not @departed.is_empty() { @strike_off(@departed.key_at(@departed.size - 1)) }
}

// Takes those who have left this household out of its list.
fn Households.strike_off(edit self, home: HouseholdId) {
  gone = @departed.swap_remove(home) else return

  // Most of the user's calls move one person, and comparing is quicker than hashing.
  if gone.keys() is [only] {
    @all[home].members.retain(id => id != only)
  } else {
    @all[home].members.retain(id => not gone.has(id))
  }
}
