// Why the search for ancestors finds them all, and nobody else.
part of kinship

spec fn is_sound(tree: Tree, search: Search, found: Map<PersonId, Size>) -> Bool {
  every id, up in found {
    tree.has(id) and tree.reaches(search.start, id, up, search.ties)
  }
}

spec fn is_complete(tree: Tree, search: Search, found: Map<PersonId, Size>) -> Bool {
  every id: PersonId {
    every up in 0..=search.most_generations {
      if tree.reaches(search.start, id, up, search.ties) {
        tree.has(id) and (tree.people[id].born < search.born_since or is_found(found, id, up))
      }
    }
  }
}

spec fn is_found(found: Map<PersonId, Size>, id: PersonId, most: Int) -> Bool {
  found.get(id) is some(up) and up <= most
}

// The generation is everyone who was found at this distance, and nobody was found farther away.
spec fn is_newest(found: Map<PersonId, Size>, generation: [PersonId], up: Int) -> Bool {
  (every id in generation { found.get(id) is some(distance) and distance == up })
    and every id, distance in found { distance < up or (distance == up and generation.has(id)) }
}

spec fn only_gained(before: Map<PersonId, Size>, after: Map<PersonId, Size>, up: Int) -> Bool {
  (every id, distance in before { after.get(id) == distance })
    and every id, distance in after { before.has(id) or distance == up }
}

spec fn has_parents(
  tree: Tree,
  search: Search,
  found: Map<PersonId, Size>,
  id: PersonId,
  up: Int,
) -> Bool {
  every parent: PersonId {
    if tree.has(id) and tree.has(parent) and tree.people[id].is_child_of(parent, search.ties) {
      tree.people[parent].born < search.born_since or is_found(found, parent, up + 1)
    }
  }
}

// There's nobody left to add.
spec fn is_closed(tree: Tree, search: Search, found: Map<PersonId, Size>) -> Bool {
  is_found(found, search.start, 0) and every id, up in found {
    if up < search.most_generations { has_parents(tree, search, found, id, up) }
  }
}

proof fn closed_is_complete(tree: Tree, search: Search, found: Map<PersonId, Size>) {
  require tree.is_ordered() and tree.has(search.start) and is_closed(tree, search, found)
  claim is_complete(tree, search, found)

  prove every id: PersonId {
    every up in 0..=search.most_generations {
      if tree.reaches(search.start, id, up, search.ties) {
        tree.has(id) and (tree.people[id].born < search.born_since or is_found(found, id, up))
      }
    }
  } by {
    closed_has(tree, search, found, id, up)
  }
}

proof fn closed_has(tree: Tree, search: Search, found: Map<PersonId, Size>, id: PersonId, up: Int) {
  require tree.is_ordered() and tree.has(search.start) and is_closed(tree, search, found)
  require 0 <= up <= search.most_generations and tree.reaches(search.start, id, up, search.ties)
  claim tree.has(id) and (tree.people[id].born < search.born_since or is_found(found, id, up))
  decreases up

  if up > 0 {
    prove every child: PersonId {
      if tree.reaches(search.start, child, up - 1, search.ties) {
        tree.has(child)
          and (tree.people[child].born < search.born_since or is_found(found, child, up - 1))
      }
    } by {
      closed_has(tree, search, found, child, up - 1)
    }
  }
}

proof fn reaches_with_more(
  tree: Tree,
  start: PersonId,
  elder: PersonId,
  few: Int,
  many: Int,
  ties: Ties,
) {
  require few <= many and tree.reaches(start, elder, few, ties)
  claim tree.reaches(start, elder, many, ties)
  decreases max(few, 0)

  if few > 0 {
    prove every child: PersonId {
      if tree.reaches(start, child, few - 1, ties) { tree.reaches(start, child, many - 1, ties) }
    } by {
      reaches_with_more(tree, start, child, few - 1, many - 1, ties)
    }
  }
}
