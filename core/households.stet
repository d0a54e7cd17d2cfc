// Who lives with whom, and who heads each household.
import ./past
import ./register { Register }
import ./tree { Partnership, PersonId, Tenure }

pub type HouseholdId = index of Households.all

pub data Household {
  id: HouseholdId,
  // The surname of the person who founded it.
  name: Text,
  // In the order they came.
  members: List<PersonId>,
  // Everyone who has headed it, from its founder on.
  heads: List<Tenure>,
  // The year in which its last member died or left.
  ended_in: Int? = none,
} where heads.size > 0

// Returns none if the household has ended.
pub fn Household.head(self) -> PersonId? {
  if @ended_in is none { @heads[@heads.size - 1].holder } else { none }
}

// Of two members of a household, the one who came first has the lower `arrival`. That's their order
// in `members` too, but searching a huge household's list at each separation would be slow.
type Place { home: HouseholdId, arrival: Int }

// The user may read the households after any change, unless it's made `during_stage` of a year.
pub type Households {
  pub readonly all: List<Household> = [],
  places: Map<PersonId, Place> = Map(),
  arrivals: Int = 0,
  // Taking a name out of a list of members costs as much as the whole list. So those who leave are
  // noted here, and stay listed until the change or the stage ends.
  departed: Map<HouseholdId, Set<PersonId>> = Map(),
  is_mid_stage: Bool = false,
}
  // Whoever has a home is listed there once, and elsewhere only as departed.
  claim every id, place in @places {
    Int(place.home) < @all.size
      and @all[place.home].members.count_of(id) == 1
      and not has_departed(@departed, place.home, id)
  }
  claim every at, household in @all {
    Int(household.id) == at and every id in household.members {
      @places.get(id)?.home == household.id or has_departed(@departed, household.id, id)
    }
  }
  claim every home, _ in @departed { Int(home) < @all.size }
  claim every household in @all { household.ended_in is none or household.members.is_empty() }
  claim every pub method {
    if (old self).has_heads_except([]) { @has_heads_except([]) }
  }
  claim every pub method {
    if (old self).is_tidy() { @is_tidy() }
  }

spec fn has_departed(
  departed: Map<HouseholdId, Set<PersonId>>,
  home: HouseholdId,
  id: PersonId,
) -> Bool {
  departed.get(home) is some(gone) and gone.has(id)
}

// No stage is under way, and the lists of members are up to date.
pub spec fn Households.is_tidy(self) -> Bool { not @is_mid_stage and @departed.is_empty() }

pub spec fn Households.has_no_heads_after(self, year: Int) -> Bool {
  every household in @all {
    every tenure in household.heads { tenure.since <= year }
  }
}

// What a change in this year keeps of the past. It dates no head in a later year.
pub spec fn keeps_past(before: Households, after: Households, year: Int) -> Bool {
  past.keeps_households_before(before.all, after.all, year)
    and (before.is_mid_stage or past.keeps_households(before.all, after.all))
    and (not before.has_no_heads_after(year) or after.has_no_heads_after(year))
}

// Every household that hasn't ended is headed by someone who lives there, but for these.
pub spec fn Households.has_heads_except(self, unsettled: [HouseholdId]) -> Bool {
  every household in @all { unsettled.has(household.id) or @has_head(household) }
}

spec fn Households.has_head(self, household: Household) -> Bool {
  household.ended_in is not none or @home(last_head(household)) == household.id
}

spec fn last_head(household: Household) -> PersonId {
  household.heads[household.heads.size - 1].holder
}

pub spec fn Households.houses(self, id: PersonId) -> Bool { @places.has(id) }

// Those who had a home still have one, and so do the newcomers, and nobody else does.
pub spec fn takes_in(before: Households, after: Households, newcomers: [PersonId]) -> Bool {
  every id: PersonId { after.houses(id) == (before.houses(id) or newcomers.has(id)) }
}

// Everyone else is where they were.
spec fn moves_only(before: Households, after: Households, people: [PersonId]) -> Bool {
  every id: PersonId { people.has(id) or after.home(id) == before.home(id) }
}

pub fn Households.new() -> Households { Households {} }

// Makes the many changes of one stage of a year. Nobody can read the households in between, so the
// lists of members are brought up to date only once, and passing heads aren't recorded.
pub fn Households.during_stage(edit self, make_changes: fn(edit Households)) {
  @is_mid_stage = true
  make_changes(edit self)
  @is_mid_stage = false
  @tidy()
}

// Returns none for the dead, and for a newcomer who hasn't been housed yet.
pub fn Households.home(self, id: PersonId) -> HouseholdId? { @places.get(id)?.home }

// Returns the children among these people who have nobody at home to look after them.
pub fn Households.left_alone(self, register: Register, people: [PersonId]) -> List<PersonId> {
  proved require @is_tidy()
  claim every id in result { people.has(id) }

  var has_guardian = Map<HouseholdId, Bool>(), alone = List<PersonId>()
  for id in people {
    if not register.is_dependent(id) { continue }
    home = @home(id) else panic("the living have a home")
    members = @all[home].members

    // The first member usually settles it. Otherwise the list is gone through once for them all.
    is_looked_after = register.can_be_guardian(members[0])
      or has_guardian.get_or_insert_by(
        home,
        () => members.any(other => register.can_be_guardian(other)),
      )
    if not is_looked_after { alone.push(id) }
  }

  alone
}

// Returns the members of these people's households, each once and in the order they were added to
// the population.
pub fn Households.housemates(self, people: [PersonId]) -> List<PersonId> {
  proved require @is_tidy()
  claim every id in result { @houses(id) }

  homes = Set.of(people.filter_map(id => @home(id)))
  homes.keys().flat_map(home => @all[home].members).sorted()
}

// Starts a household that's headed by the first of these people.
pub fn Households.found(edit self, register: Register, people: [PersonId]) {
  require people.size > 0
  claim takes_in(old self, self, people)
  claim every id in people { @home(id) == @home(people[0]) }
  claim moves_only(old self, self, people)
  claim keeps_past(old self, self, register.year)

  id = HouseholdId(@all.size)
  heads: List<Tenure> = [Tenure { holder: people[0], since: register.year }]
  @all.push(Household { id, name: register.person(people[0]).name.surname, members: [], heads })
  @move(register, people, id)
}

pub fn Households.move_in_with(edit self, register: Register, id: PersonId, host: PersonId) {
  claim takes_in(old self, self, [id])
  claim keeps_past(old self, self, register.year)

  @move(register, [id], @home(host) else panic("a host has a home"))
}

// A child who is to move into a guardian's household.
pub data Ward { child: PersonId, guardian: PersonId }

// Takes out the dead, and moves the wards to their new homes. They all go before any household gets
// a new head, so that none of them succeeds another.
pub fn Households.regroup(edit self, register: Register, dead: [PersonId], wards: [Ward]) {
  proved require every ward in wards { @houses(ward.child) and not dead.has(ward.child) }
  claim every id: PersonId { @houses(id) == ((old self).houses(id) and not dead.has(id)) }
  claim keeps_past(old self, self, register.year)

  var left = List<HouseholdId>()
  for id in dead {
    invariant if (old self).has_heads_except([]) { @has_heads_except(left) }

    if @leave(id) is some(home) { left.push(home) }
  }

  for ward in wards {
    invariant if (old self).has_heads_except([]) { @has_heads_except(left) }
    invariant every id: PersonId { @houses(id) == ((old self).houses(id) and not dead.has(id)) }

    home = @home(ward.guardian) else panic("a guardian has a home")
    if @enter(ward.child, home) is some(old_home) { left.push(old_home) }
  }

  @settle_all(register, left)
}

pub fn Households.house_couple(edit self, register: Register, woman: PersonId, man: PersonId) {
  claim takes_in(old self, self, [woman, man])
  claim @home(woman) == @home(man)
  claim keeps_past(old self, self, register.year)

  claim every id: PersonId {
    @home(id) == (old self).home(id)
      or [woman, man].any(partner => id == partner or register.may_move_with(id, partner))
  }

  // Whatever the customs, no head has to leave home for a partner who already lives there.
  claim if (old self).home(woman) is some(shared) and (old self).home(man) == shared {
    if [woman, man].has(last_head((old self).all[shared])) { @home(woman) == shared }
  }

  (first, second) = match register.customs.households.residence {
    :husbands_household => (man, woman)
    :wifes_household => (woman, man)
    :own_household | :eldest_stays => if is_elder(register, man, woman) {
      (man, woman)
    } else {
      (woman, man)
    }
  }

  family = [first, second] + @dependents(register, first) + @dependents(register, second)
  if @home_for_couple(register, first, second) is some(home) {
    @move(register, family, home)
  } else {
    @found(register, family)
  }
}

// Returns none if they're to start a household.
fn Households.home_for_couple(
  self,
  register: Register,
  first: PersonId,
  second: PersonId,
) -> HouseholdId? {
  headed = @headed_by(first) else @headed_by(second)
  match register.customs.households.residence {
    :own_household => headed
    :eldest_stays =>
      headed else @home_as_eldest(register, first) else @home_as_eldest(register, second)
    :husbands_household | :wifes_household => if headed == @home(first) {
      headed
    } else {
      @home_with_room(register, first)
    }
  }
}

fn Households.headed_by(self, id: PersonId) -> HouseholdId? {
  home = try @home(id)
  if @all[home].head() == id { home } else { none }
}

fn Households.home_with_room(self, register: Register, id: PersonId) -> HouseholdId? {
  home = try @home(id)
  limit = register.customs.households.crowded_at else return home
  size = @all[home].members.size - (@departed.get(home)?.size else 0)
  if size < limit { home } else { none }
}

fn Households.home_as_eldest(self, register: Register, id: PersonId) -> HouseholdId? {
  home = try @home_with_room(register, id)
  head = try @all[home].head()
  if not register.custodians(id).has(head) { return none }
  is_eldest = register.person(head).children
    .all(child => @home(child) != home or is_elder(register, id, child))
  if is_eldest { home } else { none }
}

// The partner who came later starts a household, and takes the children that they're to keep.
pub fn Households.split_couple(edit self, register: Register, couple: Partnership) {
  claim takes_in(old self, self, [couple.woman, couple.man])
  claim keeps_past(old self, self, register.year)
  claim every id: PersonId {
    @home(id) == (old self).home(id)
      or [couple.woman, couple.man].any(
        partner => @home(id) == @home(partner)
          and (id == partner or register.may_move_with(id, partner))
      )
  }

  came_first = @places[couple.woman].arrival < @places[couple.man].arrival
  stayer = if came_first { couple.woman } else { couple.man }
  leaver = couple.partner_of(stayer)
  has_custody = register.person(leaver).sex == register.customs.households.custody
  children = @dependents(register, leaver)
    .filter(id => has_custody or not register.custodians(id).has(stayer))
  @found(register, [leaver] + children)
}

// Returns the children who move when this parent does.
fn Households.dependents(self, register: Register, parent: PersonId) -> List<PersonId> {
  claim every id in result { @houses(id) and register.may_move_with(id, parent) }

  home = @home(parent) else return []
  @children_at(register, parent, home)
    .filter(id => register.is_dependent(id) and register.custodians(id).has(parent))
}

fn Households.children_at(
  self,
  register: Register,
  parent: PersonId,
  home: HouseholdId,
) -> List<PersonId> {
  register.person(parent).children.filter(id => @home(id) == home)
}

fn Households.move(edit self, register: Register, people: [PersonId], home: HouseholdId) {
  proved require Int(home) < @all.size and @all[home].ended_in is none
  spec head = last_head((old self).all[home])
  spec was_headed =
    (old self).has_heads_except([home]) and ((old self).home(head) == home or people.has(head))

  claim takes_in(old self, self, people)
  claim every id in people { @home(id) == home }
  claim moves_only(old self, self, people)
  claim if was_headed { @has_heads_except([]) }
  claim keeps_past(old self, self, register.year)

  var left = List<HouseholdId>()
  for at, id in people {
    invariant takes_in(old self, self, people[..at])
    invariant moves_only(old self, self, people)
    invariant keeps_past(old self, self, register.year)
    invariant every moved in people[..at] { @home(moved) == home }
    invariant if was_headed {
      @has_heads_except(left + [home]) and (@home(head) == home or people[at..].has(head))
    }

    if @enter(id, home) is some(old_home) { left.push(old_home) }
  }

  @settle_all(register, left)
}

fn Households.settle_all(edit self, register: Register, left: [HouseholdId]) {
  claim if (old self).has_heads_except(left) { @has_heads_except([]) }
  claim keeps_past(old self, self, register.year)

  for at, home in left {
    invariant if (old self).has_heads_except(left) { @has_heads_except(left[at..]) }

    @settle(register, home)
  }

  if not @is_mid_stage { @tidy() }
}

// Makes this the person's home. Returns any household that they left, as `leave` does.
fn Households.enter(edit self, id: PersonId, home: HouseholdId) -> HouseholdId? {
  proved require Int(home) < @all.size and @all[home].ended_in is none

  if @home(id) == home { return none }
  left = @leave(id)

  // Someone who comes back goes to the end of the list.
  if @departed.get(home) is some(gone) and gone.has(id) { @strike_off(home) }
  @all[home].members.push(id)
  @places[id] = Place { home, arrival: @arrivals }
  @arrivals += 1
  left
}

// Returns the household that they left, which then has to be settled.
fn Households.leave(edit self, id: PersonId) -> HouseholdId? {
  claim every other: PersonId { @houses(other) == ((old self).houses(other) and other != id) }

  home = (try @places.swap_remove(id)).home
  @departed.get_or_insert(home, Set()).add(id)
  home
}

// Brings every list of members up to date.
fn Households.tidy(edit self) {
  claim @departed.is_empty()

  while not @departed.is_empty() { @strike_off(@departed.key_at(@departed.size - 1)) }
}

// Takes those who have left this household out of its list.
fn Households.strike_off(edit self, home: HouseholdId) {
  gone = @departed.swap_remove(home) else return

  // Most of the user's calls move one person, and comparing is quicker than hashing.
  if gone.keys() is [only] {
    @all[home].members.retain(id => id != only)
  } else {
    @all[home].members.retain(id => not gone.has(id))
  }
}

// If a household has lost its head, it passes to their widow or widower, their eldest adult child
// at home, or its eldest member. If it's empty, it ends.
fn Households.settle(edit self, register: Register, home: HouseholdId) {
  claim @has_head(@all[home])
  claim keeps_past(old self, self, register.year)
  claim every at, household in old @all { at == Int(home) or @all[at] == household }

  head = @all[home].head() else return
  if @home(head) == home { return }
  @strike_off(home)
  if @is_mid_stage and @was_passing(register, @all[home]) { _ = @all[home].heads.pop() }
  adult_children = @children_at(register, head, home).filter(id => register.is_adult(id))
  next = @bereaved_at(register, head, home)
    else eldest(register, adult_children)
    else eldest(register, @all[home].members)
  if next is some(holder) {
    @all[home].heads.push(Tenure { holder, since: register.year })
  } else {
    @all[home].ended_in = register.year
  }
}

// A passing head is a minor who takes over a household, and moves out of it in the same year. They
// head it in the meantime, which may decide where they live with a partner. Within `advance`,
// they're then dropped from its list. Between years they're kept, since the user may have read it.
fn Households.was_passing(self, register: Register, household: Household) -> Bool {
  tenure = household.heads[household.heads.size - 1]
  household.heads.size > 1
    and tenure.since == register.year
    and not register.is_adult(tenure.holder)
    and @home(tenure.holder) is not none
}

fn Households.bereaved_at(
  self,
  register: Register,
  head: PersonId,
  home: HouseholdId,
) -> PersonId? {
  couple = register.tree.partnerships[try register.person(head).partnerships.last()]
  partner = couple.partner_of(head)
  if couple.ended?.cause == :death and @home(partner) == home { partner } else { none }
}

fn is_elder(register: Register, a: PersonId, b: PersonId) -> Bool { eldest(register, [a, b]) == a }

fn eldest(register: Register, people: [PersonId]) -> PersonId? {
  people.min_by(id => (register.person(id).born, Int(id)))
}
