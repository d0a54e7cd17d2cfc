// Finds homes for children who have lost theirs.
import ./dice { one_of }
import ./register { Register }
import ./tree { Parents, PersonId, Tree }

spec fn could_take_in(register: Register, id: PersonId, child: PersonId) -> Bool {
  if not register.tree.is_living(id) { return false }
  person = register.tree.people[id]
  is_grown = register.year - person.born >= register.customs.adult_age
    or person.partnerships.size + person.children.size > 0
  is_grown and any parent: PersonId {
    is_child(register.tree, child, parent) and is_near(register.tree, id, parent)
  }
}

// Whether this is the parent, or their child, parent or sibling.
spec fn is_near(tree: Tree, id: PersonId, parent: PersonId) -> Bool {
  id == parent
    or is_child(tree, id, parent)
    or is_child(tree, parent, id)
    or any elder: PersonId { is_child(tree, parent, elder) and is_child(tree, id, elder) }
}

spec fn is_child(tree: Tree, id: PersonId, parent: PersonId) -> Bool {
  tree.has(id) and tree.people[id].is_child_of(parent, :birth_and_adoption)
}

// Returns the living relatives who could take a child in: parents, then siblings, grandparents, and
// aunts and uncles, by birth or by adoption.
pub fn possible_hosts(register: Register, child: PersonId) -> List<PersonId> {
  claim if result.first() is some(host) { register.may_move_with(child, host) }
  claim if register.person(child).adoption is none {
    every id: PersonId { result.has(id) == could_take_in(register, id, child) }
  }

  parents = register.acting_parents(child)
  relatives = kin_through(register, parents)

  // A living parent can always take the child in, and the parents come first.
  prove every parent in parents { register.person(parent).children.has(child) }
  relatives.filter(id => register.can_care_for_children(id))
}

fn kin_through(register: Register, parents: [PersonId]) -> List<PersonId> {
  claim parents.is_prefix_of(result)
  claim every id: PersonId {
    result.has(id) == any parent in parents { is_near(register.tree, id, parent) }
  }

  grandparents = parents_of(register, parents)
  parents + children_of(register, parents) + grandparents + children_of(register, grandparents)
}

fn parents_of(register: Register, people: [PersonId]) -> List<PersonId> {
  claim every parent: PersonId {
    result.has(parent) == any id in people { is_child(register.tree, id, parent) }
  }

  people.flat_map(id => register.person(id).all_parents(:birth_and_adoption))
}

fn children_of(register: Register, people: [PersonId]) -> List<PersonId> {
  claim every id: PersonId {
    result.has(id) == any parent in people { is_child(register.tree, id, parent) }
  }

  people.flat_map(id => register.person(id).children)
}

fn couple_with(register: Register, id: PersonId) -> Parents? {
  couple = register.tree.partnerships[try register.tree.current_partnership(id)]
  Parents { mother: couple.woman, father: couple.man }
}

// Returns every couple, in order of the younger partner's birth.
pub fn couples_by_age(register: Register, living: [PersonId]) -> List<Parents> {
  women = living.filter(id => register.person(id).sex is :female)
  var couples = women.filter_map(id => couple_with(register, id))
  couples.sort_by_int(
    couple => max(register.person(couple.mother).born, register.person(couple.father).born)
  )
  couples
}

// Chooses the nearest relative whose couple may adopt this child. Only a child with no relative to
// take them in goes to any other couple.
pub fn choose_parents(
  register: Register,
  child: PersonId,
  by_age: [Parents],
  draw: fn() -> u64,
) -> Parents? {
  claim if result is some(couple) and register.person(child).adoption is none {
    every relative: PersonId {
      if could_take_in(register, relative, child) {
        could_take_in(register, couple.mother, child)
          or could_take_in(register, couple.father, child)
      }
    }
  }

  relatives = possible_hosts(register, child)
  if not relatives.is_empty() {
    related = relatives.filter_map(id => couple_with(register, id))
    return related.first_where(couple => register.adoption_refusal(child, couple) is none)
  }

  // A couple is only refused for being too young, so those who may adopt come first.
  allowed = by_age.partition_point(couple => register.adoption_refusal(child, couple) is none)
  if allowed == 0 { none } else { one_of(by_age[..allowed], draw) }
}
