// Why the declared order has everyone with a claim, and nobody else.
part of succession

spec fn leaves_nobody_out(
  tree: Tree,
  law: Succession,
  root: PersonId,
  listed: Set<PersonId>,
  waiting: [PersonId],
) -> Bool {
  (listed.has(root) or waiting.has(root)) and every parent in listed {
    every id: PersonId {
      if tree.has(id) and passes_to(law, parent, tree.people[id]) {
        listed.has(id) or waiting.has(id)
      }
    }
  }
}

proof fn has_claimant(
  tree: Tree,
  law: Succession,
  root: PersonId,
  listed: Set<PersonId>,
  id: PersonId,
  generations: Int,
) {
  require leaves_nobody_out(tree, law, root, listed, [])
    and has_claim(tree, law, root, id, generations)
  claim listed.has(id)
  decreases max(generations, 0)

  if generations > 0 {
    prove every parent: PersonId {
      if has_claim(tree, law, root, parent, generations - 1) { listed.has(parent) }
    } by {
      has_claimant(tree, law, root, listed, parent, generations - 1)
    }
  }
}

proof fn has_every_claimant(tree: Tree, law: Succession, root: PersonId, listed: Set<PersonId>) {
  require leaves_nobody_out(tree, law, root, listed, [])
  claim every id: PersonId {
    every generations: Size {
      if has_claim(tree, law, root, id, generations) { listed.has(id) }
    }
  } by {
    has_claimant(tree, law, root, listed, id, generations)
  }
}

proof fn has_claim_within_more(
  tree: Tree,
  law: Succession,
  root: PersonId,
  id: PersonId,
  generations: Int,
) {
  require has_claim(tree, law, root, id, generations)
  claim has_claim(tree, law, root, id, generations + 1)
  decreases max(generations, 0)

  if generations > 0 {
    prove every parent: PersonId {
      if has_claim(tree, law, root, parent, generations - 1) {
        has_claim(tree, law, root, parent, generations)
      }
    } by {
      has_claim_within_more(tree, law, root, parent, generations - 1)
    }
  }
}

proof fn has_no_repeats(ids: [PersonId]) {
  require every id in ids { ids.count_of(id) == 1 }
  claim every j in 0..ids.size {
    every i in 0..j { ids[i] != ids[j] }
  }
}
