// The customs on who lives where: at a new partnership, at a separation, and when children are left
// with no adult at home.
import ./households { HouseholdId, Households, Ward, keeps_past, last_head, takes_in }
import ./orphans
import ./register { Register }
import ./tree { Partnership, PersonId }

// New partners live together, with the young children of both.
pub fn house_couple(edit homes: Households, register: Register, woman: PersonId, man: PersonId) {
  claim takes_in(old homes, homes, [woman, man])
  claim homes.home(woman) == homes.home(man)
  claim keeps_past(old homes, homes, register.year)
  claim if (old homes).has_heads_except([]) { homes.has_heads_except([]) }
  claim every id: PersonId {
    homes.home(id) == (old homes).home(id)
      or [woman, man].any(
        partner => homes.home(id) == homes.home(partner)
          and (id == partner or register.may_move_with(id, partner))
      )
  }

  // Whatever the customs, no head has to leave home for a partner who already lives there.
  claim if (old homes).home(woman) is some(shared) and (old homes).home(man) == shared {
    if [woman, man].has(last_head((old homes).all[shared])) { homes.home(woman) == shared }
  }

  (first, second) = match register.customs.households.residence {
    :husbands_household => (man, woman)
    :wifes_household => (woman, man)
    :own_household | :eldest_stays => if is_elder(register, man, woman) {
      (man, woman)
    } else {
      (woman, man)
    }
  }

  family =
    [first, second] + dependents(homes, register, first) + dependents(homes, register, second)
  if home_for_couple(homes, register, first, second) is some(home) {
    homes.move(register, family, home)
  } else {
    homes.found(register, family)
  }
}

// Returns none if they're to start a household.
fn home_for_couple(
  homes: Households,
  register: Register,
  first: PersonId,
  second: PersonId,
) -> HouseholdId? {
  headed = headed_by(homes, first) else headed_by(homes, second)
  match register.customs.households.residence {
    :own_household => headed
    :eldest_stays => headed
      else home_as_eldest(homes, register, first)
      else home_as_eldest(homes, register, second)
    :husbands_household | :wifes_household => if headed == homes.home(first) {
      headed
    } else {
      home_with_room(homes, register, first)
    }
  }
}

fn headed_by(homes: Households, id: PersonId) -> HouseholdId? {
  home = try homes.home(id)
  if homes.all[home].head() == id { home } else { none }
}

fn home_with_room(homes: Households, register: Register, id: PersonId) -> HouseholdId? {
  home = try homes.home(id)
  limit = register.customs.households.crowded_at else return home
  if homes.member_count(home) < limit { home } else { none }
}

fn home_as_eldest(homes: Households, register: Register, id: PersonId) -> HouseholdId? {
  home = try home_with_room(homes, register, id)
  head = try homes.all[home].head()
  if not register.acting_parents(id).has(head) { return none }
  is_eldest = register.person(head).children
    .all(child => homes.home(child) != home or is_elder(register, id, child))
  if is_eldest { home } else { none }
}

// The partner who came later starts a household, and takes the children that they're to keep.
pub fn split_couple(edit homes: Households, register: Register, couple: Partnership) {
  claim takes_in(old homes, homes, [couple.woman, couple.man])
  claim keeps_past(old homes, homes, register.year)
  claim if (old homes).has_heads_except([]) { homes.has_heads_except([]) }
  claim every id: PersonId {
    homes.home(id) == (old homes).home(id)
      or [couple.woman, couple.man].any(
        partner => homes.home(id) == homes.home(partner)
          and (id == partner or register.may_move_with(id, partner))
      )
  }

  stayer = homes.first_to_come(couple.woman, couple.man)
  leaver = couple.partner_of(stayer)
  has_custody = register.person(leaver).sex == register.customs.households.custody
  children = dependents(homes, register, leaver)
    .filter(id => has_custody or not register.acting_parents(id).has(stayer))
  homes.found(register, [leaver] + children)
}

// Returns the children who move when this parent does.
fn dependents(homes: Households, register: Register, parent: PersonId) -> List<PersonId> {
  claim every id in result { homes.houses(id) and register.may_move_with(id, parent) }

  home = homes.home(parent) else return []
  homes.children_at(register, parent, home)
    .filter(id => register.is_dependent(id) and register.acting_parents(id).has(parent))
}

fn is_elder(register: Register, a: PersonId, b: PersonId) -> Bool { register.eldest([a, b]) == a }

// Children who are left with no adult at home are to live with a relative, if they have one. For
// one who has just been adopted, that's the new mother, so the two moves agree.
pub fn shelter_children(homes: Households, register: Register, people: [PersonId]) -> List<Ward> {
  proved require homes.is_tidy()
  claim every ward in result { people.has(ward.child) }
  claim every ward in result { register.may_move_with(ward.child, ward.host) }

  left_alone(homes, register, people)
    .filter_map(child => Ward { child, host: try orphans.possible_hosts(register, child).first() })
}

// Returns the children among these people who have nobody at home to look after them.
fn left_alone(homes: Households, register: Register, people: [PersonId]) -> List<PersonId> {
  proved require homes.is_tidy()
  claim every id in result { people.has(id) }

  var has_carer = Map<HouseholdId, Bool>(), alone = List<PersonId>()
  for id in people {
    if not register.is_dependent(id) { continue }
    home = homes.home(id) else panic("the living have a home")
    members = homes.all[home].members

    // The first member usually settles it. Otherwise the list is gone through once for them all.
    is_looked_after = register.can_care_for_children(members[0])
      or has_carer.get_or_insert_by(
        home,
        () => members.any(other => register.can_care_for_children(other)),
      )
    if not is_looked_after { alone.push(id) }
  }

  alone
}
