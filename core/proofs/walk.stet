// Why a walk down the tree, which takes the best child first and skips whoever it has listed, lists
// people in the order of their best lines.
part of ranking

// The line by which each listed person was reached, and each waiting one.
pub spec data Walk { best: SpecMap<PersonId, Line>, pending: List<Line> }

pub spec fn Walk.start(root: PersonId) -> Walk {
  Walk { best: SpecMap<PersonId, Line>(), pending: [Line { people: [root] }] }
}

spec fn Walk.next(self) -> Line { @pending.last() else Line { people: [] } }

pub spec fn Walk.skip(self) -> Walk {
  Walk { best: @best, pending: @pending[..max(@pending.size - 1, 0)] }
}

pub spec fn Walk.visit(self, id: PersonId, worst_first: [PersonId]) -> Walk {
  Walk {
    best: @best.with_entry(id, @next()),
    pending: @skip().pending + worst_first.map(child => @next().to(child)),
  }
}

// The waiting are in order, with the best last.
spec fn is_stacked(
  tree: Tree,
  law: Succession,
  root: PersonId,
  walk: Walk,
  waiting: [PersonId],
) -> Bool {
  walk.pending.size == waiting.size
    and (every at, line in walk.pending { is_line(tree, law, root, line, waiting[at]) })
    and every j in 0..walk.pending.size {
      every i in 0..j { forks_before(tree, law, walk.pending[j], walk.pending[i]) }
    }
}

// The listed are in order, with the best first.
spec fn is_listed(
  tree: Tree,
  law: Succession,
  root: PersonId,
  walk: Walk,
  listed: [PersonId],
) -> Bool {
  (every id: PersonId { walk.best.has(id) == listed.has(id) })
    and (every id, line in walk.best { is_line(tree, law, root, line, id) })
    and every j in 0..listed.size {
      every i in 0..j {
        walk.best.get(listed[i]) is some(a)
          and walk.best.get(listed[j]) is some(b)
          and precedes(tree, law, a, b)
      }
    }
}

spec fn lists_the_best_first(tree: Tree, law: Succession, walk: Walk) -> Bool {
  every _, line in walk.best {
    every other in walk.pending { precedes(tree, law, line, other) }
  }
}

// This line to someone is still waiting, or they've been reached by one that's as good.
spec fn is_tried(tree: Tree, law: Succession, walk: Walk, line: Line, id: PersonId) -> Bool {
  walk.pending.has(line) or (walk.best.get(id) is some(best) and is_no_worse(tree, law, best, line))
}

spec fn tries_every_line(tree: Tree, law: Succession, root: PersonId, walk: Walk) -> Bool {
  is_tried(tree, law, walk, Line { people: [root] }, root) and every parent, line in walk.best {
    every id: PersonId {
      if tree.has(id) and passes_to(law, parent, tree.people[id]) {
        is_tried(tree, law, walk, line.to(id), id)
      }
    }
  }
}

pub spec fn is_walk(
  tree: Tree,
  law: Succession,
  root: PersonId,
  walk: Walk,
  listed: [PersonId],
  waiting: [PersonId],
) -> Bool {
  opaque

  is_stacked(tree, law, root, walk, waiting)
    and is_listed(tree, law, root, walk, listed)
    and lists_the_best_first(tree, law, walk)
    and tries_every_line(tree, law, root, walk)
}

pub proof fn walk_starts(tree: Tree, law: Succession, root: PersonId) {
  claim is_walk(tree, law, root, Walk.start(root), [], [root])
}

pub proof fn walk_skips(
  tree: Tree,
  law: Succession,
  root: PersonId,
  walk: Walk,
  listed: [PersonId],
  waiting: [PersonId],
  next: PersonId,
) {
  require is_walk(tree, law, root, walk, listed, waiting + [next]) and listed.has(next)
  claim is_walk(tree, law, root, walk.skip(), listed, waiting)
}

// These are all the children to whom the parent's claim passes, with the best last.
pub spec fn are_heirs(
  tree: Tree,
  law: Succession,
  parent: PersonId,
  worst_first: [PersonId],
) -> Bool {
  (every id: PersonId {
    worst_first.has(id) == (tree.has(id) and passes_to(law, parent, tree.people[id]))
  })
    and every j in 0..worst_first.size {
      every i in 0..j {
        is_better_child(tree, law, parent, worst_first[j], worst_first[i])
      }
    }
}

proof fn visit_stacks(
  tree: Tree,
  law: Succession,
  root: PersonId,
  walk: Walk,
  waiting: [PersonId],
  next: PersonId,
  heirs: [PersonId],
) {
  require is_stacked(tree, law, root, walk, waiting + [next]) and are_heirs(tree, law, next, heirs)
  claim is_stacked(tree, law, root, walk.visit(next, heirs), waiting + heirs)

  line = walk.next()

  // The heirs' lines fork from each other just below their parent.
  prove every j in 0..heirs.size {
    every i in 0..j {
      precedes_at(tree, law, line.to(heirs[j]), line.to(heirs[i]), line.people.size)
    }
  }
}

pub proof fn walk_visits(
  tree: Tree,
  law: Succession,
  root: PersonId,
  walk: Walk,
  listed: [PersonId],
  waiting: [PersonId],
  next: PersonId,
  heirs: [PersonId],
) {
  require is_walk(tree, law, root, walk, listed, waiting + [next]) and not listed.has(next)
  require are_heirs(tree, law, next, heirs)
  claim is_walk(tree, law, root, walk.visit(next, heirs), listed + [next], waiting + heirs)

  unfold is_walk(tree, law, root, walk, listed, waiting + [next])
  after = walk.visit(next, heirs)
  visit_stacks(tree, law, root, walk, waiting, next, heirs)
  prove is_line(tree, law, root, walk.next(), next)
  prove is_listed(tree, law, root, after, listed + [next])
  prove every _, line in after.best {
    every child in heirs { precedes(tree, law, line, walk.next().to(child)) }
  } by {
    precedes_descendants(tree, law, line, walk.next(), child)
  }

  prove lists_the_best_first(tree, law, after)
  prove every child in heirs { after.pending.has(walk.next().to(child)) }
  prove tries_every_line(tree, law, root, after)
}

// No line to someone is better than both the one that reached them and the one that's next.
proof fn no_line_is_better(
  tree: Tree,
  law: Succession,
  root: PersonId,
  walk: Walk,
  line: Line,
  id: PersonId,
) {
  require tree.is_ordered() and tries_every_line(tree, law, root, walk)
  require every other in walk.pending { is_no_worse(tree, law, walk.next(), other) }
  require every person, best in walk.best { is_line(tree, law, root, best, person) }
  require is_line(tree, law, root, line, id)
  claim (walk.best.get(id) is some(best) and is_no_worse(tree, law, best, line))
    or (not walk.pending.is_empty() and is_no_worse(tree, law, walk.next(), line))
  decreases line.people.size

  if line.people.size == 1 { return }

  above = Line { people: line.people[..line.people.size - 1] }
  parent = line.people[line.people.size - 2]
  no_line_is_better(tree, law, root, walk, above, parent)

  // A line that's no worse than the parent's comes before the child's.
  if not walk.pending.is_empty() and is_no_worse(tree, law, walk.next(), above) {
    precedes_descendants(tree, law, walk.next(), above, id)
    return
  }

  tried = walk.best[parent].to(id)
  prove is_tried(tree, law, walk, tried, id)
  if walk.best[parent] != above {
    better_line_stays_better(tree, law, root, walk.best[parent], above, parent, id)
    better = if walk.pending.has(tried) { walk.next() } else { walk.best[id] }
    if better != tried { precedes_is_transitive(tree, law, better, tried, line) }
  }
}

// Whoever is next comes before everyone else who hasn't been listed.
pub proof fn walk_stops(
  tree: Tree,
  law: Succession,
  root: PersonId,
  walk: Walk,
  listed: [PersonId],
  waiting: [PersonId],
  next: PersonId,
) {
  require tree.is_ordered() and is_walk(tree, law, root, walk, listed, waiting + [next])
  claim every id: PersonId {
    if id != next and not listed.has(id) { has_better_line(tree, law, root, next, id) }
  }

  prove every id: PersonId {
    every other: Line {
      if id != next and not listed.has(id) and is_line(tree, law, root, other, id) {
        precedes(tree, law, walk.next(), other)
      }
    }
  } by {
    no_line_is_better(tree, law, root, walk, other, id)
  }
}

pub proof fn walk_ends(
  tree: Tree,
  law: Succession,
  root: PersonId,
  walk: Walk,
  listed: [PersonId],
) {
  require tree.is_ordered() and is_walk(tree, law, root, walk, listed, [])
  claim every j in 0..listed.size {
    every i in 0..j { has_better_line(tree, law, root, listed[i], listed[j]) }
  } by {
    prove every other: Line {
      if is_line(tree, law, root, other, listed[j]) {
        precedes(tree, law, walk.best[listed[i]], other)
      }
    } by {
      no_line_is_better(tree, law, root, walk, other, listed[j])
      if walk.best[listed[j]] != other {
        precedes_is_transitive(tree, law, walk.best[listed[i]], walk.best[listed[j]], other)
      }
    }
  }
}
