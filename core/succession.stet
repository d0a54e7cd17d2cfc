// The order in which people inherit a title. Every claim descends from its root, who is the person
// to whom it was last granted, or else its first holder.
import ./customs { Succession }
import ./ranking { Walk, has_better_line, is_better_child, is_eligible, is_heir, is_in_order }
import ./register { Register, lists_every_child }
import ./tree { Person, PersonId, Tree }

part proofs/succession

// Whether a claim to a title passes from this parent to this child.
pub spec fn passes_to(law: Succession, parent: PersonId, child: Person) -> Bool {
  child.is_child_of(parent, if law.adopted is :excluded { :birth } else { :birth_and_adoption })
    and (law.sex is not :only(sex) or child.sex == sex)
}

// Whether the root's claim comes down to this person, in at most this many generations.
pub spec fn has_claim(
  tree: Tree,
  law: Succession,
  root: PersonId,
  id: PersonId,
  generations: Int,
) -> Bool {
  decreases max(generations, 0)

  id == root
    or (generations > 0 and tree.has(id) and any parent: PersonId {
      passes_to(law, parent, tree.people[id])
        and has_claim(tree, law, root, parent, generations - 1)
    })
}

pub spec fn is_claimant(tree: Tree, law: Succession, root: PersonId, id: PersonId) -> Bool {
  any generations: Size { has_claim(tree, law, root, id, generations) }
}

// Returns everyone who has a claim, living or dead, with the best claim first.
pub fn declared_order(register: Register, law: Succession, root: PersonId) -> List<PersonId> {
  claim every id: PersonId {
    every generations: Size {
      if has_claim(register.tree, law, root, id, generations) { result.has(id) }
    }
  }

  claim every id in result {
    is_claimant(register.tree, law, root, id) and result.count_of(id) == 1
  }

  claim is_in_order(register.tree, law, root, result)

  var order = by_lines(register, law, root)
  if law.order is :eldest_living {
    // Only one law ranks by this, and it takes a second walk.
    by_birth = if law.adopted is :after_birth_heirs {
      Set.of(by_lines(register, Succession { ..law, adopted: :excluded }, root))
    } else {
      Set<PersonId>()
    }

    order.sort_by(id => rank(law, register.person(id), by_birth.has(id)))
    prove every id in order {
      law.adopted is not :after_birth_heirs
        or by_birth.has(id)
          == is_claimant(register.tree, Succession { ..law, adopted: :excluded }, root, id)
    }

    proof has_no_repeats(order)
    prove every j in 0..order.size {
      every i in 0..j {
        register.tree.has(order[i])
          and register.tree.has(order[j])
          and not rank(law, register.tree.people[order[j]], by_birth.has(order[j]))
            < rank(law, register.tree.people[order[i]], by_birth.has(order[i]))
      }
    }
  }

  order
}

// Whether everyone with a claim is dead or barred.
pub spec fn has_died_out(
  tree: Tree,
  law: Succession,
  root: PersonId,
  barred: Set<PersonId>,
) -> Bool {
  every id: PersonId {
    every generations: Size {
      if has_claim(tree, law, root, id, generations) { not is_eligible(tree, barred, id) }
    }
  }
}

pub fn may_hold(register: Register, barred: Set<PersonId>, id: PersonId) -> Bool {
  register.person(id).is_alive() and not barred.has(id)
}

// Returns the first living person in the declared order who isn't barred.
pub fn first_eligible(
  register: Register,
  law: Succession,
  root: PersonId,
  barred: Set<PersonId>,
) -> PersonId? {
  claim if result is some(heir) {
    is_heir(register.tree, law, root, barred, heir)
  } else {
    has_died_out(register.tree, law, root, barred)
  }

  if law.order is not :eldest_living { return find_in_lines(register, law, root, barred) }
  declared_order(register, law, root).first_where(id => may_hold(register, barred, id))
}

// This stops at the heir. After many generations, nearly everyone has a claim, and only a few
// extinct lines come before the heir's.
fn find_in_lines(
  register: Register,
  law: Succession,
  root: PersonId,
  barred: Set<PersonId>,
) -> PersonId? {
  proved require law.order is not :eldest_living
  claim if result is some(heir) {
    is_heir(register.tree, law, root, barred, heir)
  } else {
    has_died_out(register.tree, law, root, barred)
  }

  walk_lines(register, law, root, id => may_hold(register, barred, id)).stop
}

// Returns everyone who has a claim, in the order of their lines.
fn by_lines(register: Register, law: Succession, root: PersonId) -> List<PersonId> {
  claim every id: PersonId {
    every generations: Size {
      if has_claim(register.tree, law, root, id, generations) { result.has(id) }
    }
  }

  claim every id in result {
    is_claimant(register.tree, law, root, id) and result.count_of(id) == 1
  }

  claim every j in 0..result.size {
    every i in 0..j {
      has_better_line(register.tree, law, root, result[i], result[j])
    }
  }

  walk_lines(register, law, root, _ => false).listed.keys()
}

// The people whom a walk went past, in order, and the one at whom it stopped.
type Walked { listed: Set<PersonId>, stop: PersonId? }

// Visits each person before their descendants, and those before the person's next sibling. Someone
// who descends by several lines takes the best of their places.
fn walk_lines(
  register: Register,
  law: Succession,
  root: PersonId,
  stops_at: pure fn(PersonId) -> Bool,
) -> Walked {
  spec order = result.listed.keys()

  claim every id in result.listed {
    is_claimant(register.tree, law, root, id) and not stops_at(id)
  }

  // Whoever it stops at comes before everyone whom it hadn't reached.
  claim if result.stop is some(found) {
    stops_at(found) and is_claimant(register.tree, law, root, found) and every id: PersonId {
      id == found or result.listed.has(id) or has_better_line(register.tree, law, root, found, id)
    }
  }

  // If it doesn't stop, it lists every claimant in order.
  claim if result.stop is none {
    every id: PersonId {
      every generations: Size {
        if has_claim(register.tree, law, root, id, generations) { result.listed.has(id) }
      }
    }
  }

  claim if result.stop is none {
    every j in 0..order.size {
      every i in 0..j {
        has_better_line(register.tree, law, root, order[i], order[j])
      }
    }
  }

  var listed = Set<PersonId>(), waiting: List<PersonId> = [root]
  spec var walk = Walk.start(root)
  proof ranking.walk_starts(register.tree, law, root)
  while waiting.pop() is some(next) {
    invariant leaves_nobody_out(register.tree, law, root, listed, waiting)
    invariant every id in listed {
      is_claimant(register.tree, law, root, id) and not stops_at(id)
    }

    invariant every id in waiting { has_claim(register.tree, law, root, id, listed.size) }
    invariant ranking.is_walk(register.tree, law, root, walk, listed.keys(), waiting)

    if listed.has(next) {
      proof ranking.walk_skips(register.tree, law, root, walk, listed.keys(), waiting, next)
      spec walk = walk.skip()
      continue
    }

    if stops_at(next) {
      proof ranking.walk_stops(register.tree, law, root, walk, listed.keys(), waiting, next)
      return Walked { listed, stop: next }
    }

    prove every id in waiting { has_claim(register.tree, law, root, id, listed.size + 1) } by {
      has_claim_within_more(register.tree, law, root, id, listed.size)
    }

    worst_first = heirs(register, law, next).reversed()
    proof ranking.walk_visits(
      register.tree,
      law,
      root,
      walk,
      listed.keys(),
      waiting,
      next,
      worst_first,
    )
    spec walk = walk.visit(next, worst_first)
    listed.add(next)
    waiting.extend(worst_first)
  }

  proof has_every_claimant(register.tree, law, root, listed)
  proof ranking.walk_ends(register.tree, law, root, walk, listed.keys())
  Walked { listed, stop: none }
}

// Returns the children to whom this parent's claim passes, best first.
fn heirs(register: Register, law: Succession, parent: PersonId) -> List<PersonId> {
  claim every id: PersonId {
    if register.tree.has(id) and passes_to(law, parent, register.tree.people[id]) { result.has(id) }
  }

  claim every id in result {
    register.tree.has(id) and passes_to(law, parent, register.tree.people[id])
  }

  claim every j in 0..result.size {
    every i in 0..j {
      is_better_child(register.tree, law, parent, result[i], result[j])
    }
  }

  var children =
    register.person(parent).children.filter(id => may_inherit(law, parent, register.person(id)))
  children.sort_by(id => rank(law, register.person(id), register.person(id).was_born_to(parent)))
  proof has_no_repeats(children)
  children
}

fn may_inherit(law: Succession, parent: PersonId, child: Person) -> Bool {
  if law.sex is :only(sex) and child.sex != sex { return false }
  law.adopted is not :excluded or child.was_born_to(parent)
}

// A lower rank is a better claim. Of two born in one year, the first recorded is the elder.
fn rank(law: Succession, person: Person, is_by_birth: Bool) -> (Bool, Bool, Int, Int) {
  yields_by_adoption = law.adopted is :after_birth_heirs and not is_by_birth
  yields_by_sex = law.sex is :first(sex) and person.sex != sex
  direction = if law.order is :youngest_line { -1 } else { 1 }
  (yields_by_adoption, yields_by_sex, direction * person.born, direction * Int(person.id))
}
