// Finds homes for children who have lost theirs.
import ./dice { one_of }
import ./register { Register }
import ./tree { Parents, PersonId }

// Returns the living relatives who could take a child in: parents, then siblings, grandparents, and
// aunts and uncles, by birth or by adoption.
pub fn guardians(register: Register, child: PersonId) -> List<PersonId> {
  parents = register.custodians(child)
  grandparents = parents_of(register, parents)
  relatives =
    parents + children_of(register, parents) + grandparents + children_of(register, grandparents)
  relatives.filter(id => register.can_be_guardian(id))
}

fn parents_of(register: Register, people: [PersonId]) -> List<PersonId> {
  people.flat_map(id => register.person(id).all_parents(:birth_and_adoption))
}

fn children_of(register: Register, people: [PersonId]) -> List<PersonId> {
  people.flat_map(id => register.person(id).children)
}

fn couple_with(register: Register, id: PersonId) -> Parents? {
  couple = register.tree.partnerships[try register.tree.current_partnership(id)]
  Parents { mother: couple.woman, father: couple.man }
}

// Returns every couple, in order of the younger partner's birth.
pub fn couples_by_age(register: Register, living: [PersonId]) -> List<Parents> {
  women = living.filter(id => register.person(id).sex is :female)
  var couples = women.filter_map(id => couple_with(register, id))
  couples.sort_by_int(
    couple => max(register.person(couple.mother).born, register.person(couple.father).born)
  )
  couples
}

// Chooses the nearest relative whose couple may adopt this child. Only a child with no relative to
// take them in goes to any other couple.
pub fn choose_parents(
  register: Register,
  child: PersonId,
  by_age: [Parents],
  draw: fn() -> u64,
) -> Parents? {
  relatives = guardians(register, child)
  if not relatives.is_empty() {
    related = relatives.filter_map(id => couple_with(register, id))
    return related.first_where(couple => register.adoption_refusal(child, couple) is none)
  }

  // A couple is only refused for being too young, so those who may adopt come first.
  allowed = by_age.partition_point(couple => register.adoption_refusal(child, couple) is none)
  if allowed == 0 { none } else { one_of(by_age[..allowed], draw) }
}
