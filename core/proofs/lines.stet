// How lines of descent compare.
part of ranking

// `a` precedes `b`, and `b` doesn't run through the end of `a`. So all that's below `a` precedes
// it.
spec fn forks_before(tree: Tree, law: Succession, a: Line, b: Line) -> Bool {
  any at in 1..a.people.size { precedes_at(tree, law, a, b, at) }
}

spec fn is_no_worse(tree: Tree, law: Succession, a: Line, b: Line) -> Bool {
  a == b or precedes(tree, law, a, b)
}

proof fn precedes_by_the_first_fork(
  tree: Tree,
  law: Succession,
  a: Line,
  b: Line,
  c: Line,
  at: Int,
  other: Int,
) {
  require precedes_at(tree, law, a, b, at) and precedes_at(tree, law, b, c, other)
  claim precedes_at(tree, law, a, c, min(at, other))
}

proof fn precedes_is_transitive(tree: Tree, law: Succession, a: Line, b: Line, c: Line) {
  require precedes(tree, law, a, b) and precedes(tree, law, b, c)
  claim precedes(tree, law, a, c)

  prove every at in 1..=a.people.size {
    every other in 1..=b.people.size {
      if precedes_at(tree, law, a, b, at) and precedes_at(tree, law, b, c, other) {
        precedes(tree, law, a, c)
      }
    }
  } by {
    precedes_by_the_first_fork(tree, law, a, b, c, at, other)
  }
}

proof fn precedes_descendants(tree: Tree, law: Succession, a: Line, b: Line, child: PersonId) {
  require b.people.size > 0 and is_no_worse(tree, law, a, b)
  claim precedes(tree, law, a, b.to(child))

  prove precedes_at(tree, law, b, b.to(child), b.people.size)

  if a != b { precedes_is_transitive(tree, law, a, b, b.to(child)) }
}

proof fn fork_is_kept(tree: Tree, law: Succession, a: Line, b: Line, child: PersonId) {
  require forks_before(tree, law, a, b)
  claim forks_before(tree, law, a.to(child), b)

  prove every at in 1..a.people.size {
    if precedes_at(tree, law, a, b, at) { precedes_at(tree, law, a.to(child), b, at) }
  }
}

proof fn line_gets_younger(
  tree: Tree,
  law: Succession,
  first: PersonId,
  line: Line,
  id: PersonId,
  at: Int,
) {
  require tree.is_ordered()
    and is_line(tree, law, first, line, id)
    and 0 <= at < line.people.size - 1
  claim tree.has(id)
    and tree.has(line.people[at])
    and tree.people[line.people[at]].born < tree.people[id].born
  decreases line.people.size - at

  prove tree.people[line.people[at + 1]].is_child_of(line.people[at], :birth_and_adoption)

  if at < line.people.size - 2 { line_gets_younger(tree, law, first, line, id, at + 1) }
}

// Nobody is their own ancestor, so neither of two lines to one person runs through the other's end.
proof fn better_line_stays_better(
  tree: Tree,
  law: Succession,
  first: PersonId,
  a: Line,
  b: Line,
  parent: PersonId,
  child: PersonId,
) {
  require tree.is_ordered() and precedes(tree, law, a, b)
  require is_line(tree, law, first, a, parent) and is_line(tree, law, first, b, parent)
  claim precedes(tree, law, a.to(child), b.to(child))

  if precedes_at(tree, law, a, b, a.people.size) {
    line_gets_younger(tree, law, first, b, parent, a.people.size - 1)
  }

  fork_is_kept(tree, law, a, b, child)
  precedes_descendants(tree, law, a.to(child), b, child)
}

pub proof fn better_line_is_one_way(
  tree: Tree,
  law: Succession,
  first: PersonId,
  a: PersonId,
  b: PersonId,
) {
  claim not (has_better_line(tree, law, first, a, b) and has_better_line(tree, law, first, b, a))

  prove every one: Line {
    every other: Line {
      not (precedes(tree, law, one, other) and precedes(tree, law, other, one))
    }
  } by {
    precedes_is_transitive(tree, law, one, other, one)
  }
}
