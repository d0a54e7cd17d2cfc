// How close two people are in kinship.
//
// Closeness is the civil degree: the number of links from one person up to a common ancestor and
// down to the other. A sister is 2, an uncle 3, a first cousin 4 and a second cousin 6.
import ./tree { PersonId, Ties, Tree, ancestors_are_older }

part proofs/kinship

// Whether two people are kin of this degree, or of a closer one.
pub spec fn are_within(tree: Tree, a: PersonId, b: PersonId, degree: Int, ties: Ties) -> Bool {
  any common: PersonId {
    any up in 0..=degree {
      tree.reaches(a, common, up, ties) and tree.reaches(b, common, degree - up, ties)
    }
  }
}

pub spec fn descends(tree: Tree, younger: PersonId, elder: PersonId) -> Bool {
  any generations: Size {
    tree.reaches(younger, elder, generations, :birth_and_adoption)
  }
}

// Where a search for ancestors starts, and how far it goes.
pub data Search {
  start: PersonId,
  ties: Ties,
  most_generations: Size = Size.largest(),
  born_since: Int = Int.min_value(),
}

// Returns the person and their ancestors, each with the fewest generations that lead up to them.
// It visits an ancestor once, however many lines lead there.
pub fn ancestors(tree: Tree, search: Search) -> Map<PersonId, Size> {
  proved require tree.is_ordered()
  require Int(search.start) < tree.people.size
  claim is_sound(tree, search, result)
  claim is_complete(tree, search, result)

  var found = Map<PersonId, Size>(), generation: List<PersonId> = [search.start], up: Size = 0
  found[search.start] = 0
  while up < search.most_generations and not generation.is_empty() {
    invariant is_sound(tree, search, found) and found.get(search.start) == 0
    invariant is_newest(found, generation, up)
    invariant every id, distance in found {
      if distance < up { has_parents(tree, search, found, id, distance) }
    }

    generation = add_parents(tree, search, edit found, generation, up)
    up += 1
  }

  prove is_closed(tree, search, found)
  proof closed_is_complete(tree, search, found)
  found
}

// Adds the parents of one generation, and returns those who weren't found before.
fn add_parents(
  tree: Tree,
  search: Search,
  edit found: Map<PersonId, Size>,
  generation: [PersonId],
  up: Size,
) -> List<PersonId> {
  proved require tree.is_ordered() and up < search.most_generations
  proved require is_sound(tree, search, found) and is_newest(found, generation, up)
  claim is_sound(tree, search, found) and is_newest(found, result, up + 1)
  claim only_gained(old found, found, up + 1)
  claim every id in generation { has_parents(tree, search, found, id, up) }

  var next = List<PersonId>()
  for at, child in generation {
    parents = tree.people[child].all_parents(search.ties)
    for done, parent in parents {
      invariant is_sound(tree, search, found) and is_newest(found, next, up + 1)
      invariant every i in 0..at { has_parents(tree, search, found, generation[i], up) }
      invariant every i in 0..done {
        tree.people[parents[i]].born < search.born_since or found.has(parents[i])
      }

      if tree.people[parent].born >= search.born_since and not found.has(parent) {
        found[parent] = up + 1
        next.push(parent)
      }
    }
  }

  next
}

pub fn is_kin_within(tree: Tree, a: PersonId, b: PersonId, degree: Size, ties: Ties) -> Bool {
  proved require tree.is_ordered()
  claim result == are_within(tree, a, b, degree, ties)

  above_a = ancestors(tree, Search { start: a, ties, most_generations: degree })
  above_b = ancestors(tree, Search { start: b, ties, most_generations: degree })
  for common, up in above_a {
    if above_b.get(common) is some(down) and up + down <= degree {
      proof reaches_with_more(tree, b, common, down, degree - up, ties)
      return true
    }
  }

  false
}

// Whether `elder` is this person or an ancestor of theirs, by birth or by adoption.
pub fn is_descendant(tree: Tree, younger: PersonId, elder: PersonId) -> Bool {
  proved require tree.is_ordered()
  claim result == descends(tree, younger, elder)

  search = Search { start: younger, ties: :birth_and_adoption, born_since: tree.people[elder].born }
  ancestors(tree, search).has(elder)
}

// Returns the person and their descendants, by birth or by adoption.
pub fn descendants(tree: Tree, start: PersonId) -> List<PersonId> {
  claim result.has(start)
  claim every parent in result {
    tree.has(parent) and every child in tree.people[parent].children { result.has(child) }
  }

  var found = Set<PersonId>(), waiting: List<PersonId> = [start]
  while waiting.pop() is some(next) {
    invariant found.has(start) or waiting.has(start)
    invariant every parent in found {
      tree.has(parent)
        and every child in tree.people[parent].children { found.has(child) or waiting.has(child) }
    }

    if found.has(next) { continue }
    found.add(next)
    waiting.extend(tree.people[next].children)
  }

  found.keys()
}

// Marks everyone who is kin of this degree or closer. It only speeds up a search for a partner, and
// never decides that two people may be partners.
pub fn mark_kin(
  tree: Tree,
  start: PersonId,
  degree: Size,
  ties: Ties,
) -> SideTable<PersonId, Bool> {
  proved require tree.is_ordered()

  above = ancestors(tree, Search { start, ties, most_generations: degree })
  var is_kin = SideTable<PersonId, Bool>.filled(tree.people, false), nearer = List<PersonId>()
  for distance in 0..=degree {
    // Those at this distance are ancestors, or children of those who are one link nearer.
    var found = above.filter_map((id, up) => if up == distance { id } else { none })
    for id in found { is_kin[id] = true }
    for parent in nearer {
      for child in tree.people[parent].children {
        if is_kin[child] or (ties is :birth and not tree.people[child].was_born_to(parent)) {
          continue
        }

        is_kin[child] = true
        found.push(child)
      }
    }

    if found.is_empty() { break }
    nearer = found
  }

  is_kin
}
