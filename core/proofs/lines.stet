// How lines of descent compare.
part of ranking

// `a` precedes `b`, and `b` doesn't run through the end of `a`. So all that's below `a` precedes
// it.
spec fn forks_before(tree: Tree, law: Succession, a: Line, b: Line) -> Bool {
  any at in 1..a.people.size { precedes_at(tree, law, a, b, at) }
}

spec fn is_no_worse(tree: Tree, law: Succession, a: Line, b: Line) -> Bool {
  a == b or precedes(tree, law, a, b)
}

proof fn precedes_is_transitive(tree: Tree, law: Succession, a: Line, b: Line, c: Line) {
  require precedes(tree, law, a, b) and precedes(tree, law, b, c)
  claim precedes(tree, law, a, c)
}

proof fn precedes_descendants(tree: Tree, law: Succession, a: Line, b: Line, child: PersonId) {
  require b.people.size > 0 and is_no_worse(tree, law, a, b)
  claim precedes(tree, law, a, b.to(child))
}

proof fn line_gets_younger(
  tree: Tree,
  law: Succession,
  root: PersonId,
  line: Line,
  id: PersonId,
  at: Int,
) {
  require tree.is_ordered()
    and is_line(tree, law, root, line, id)
    and 0 <= at < line.people.size - 1
  claim tree.has(id)
    and tree.has(line.people[at])
    and tree.people[line.people[at]].born < tree.people[id].born
  decreases line.people.size - at

  if at < line.people.size - 2 { line_gets_younger(tree, law, root, line, id, at + 1) }
}

// Nobody is their own ancestor, so neither of two lines to one person runs through the other's end.
proof fn better_line_stays_better(
  tree: Tree,
  law: Succession,
  root: PersonId,
  a: Line,
  b: Line,
  parent: PersonId,
  child: PersonId,
) {
  require tree.is_ordered() and precedes(tree, law, a, b)
  require is_line(tree, law, root, a, parent) and is_line(tree, law, root, b, parent)
  claim precedes(tree, law, a.to(child), b.to(child))

  // If `b` did run through the end of `a`, the parent would be older than themselves.
  if precedes_at(tree, law, a, b, a.people.size) {
    line_gets_younger(tree, law, root, b, parent, a.people.size - 1)
  }
}
