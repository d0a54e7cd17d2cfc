// Which of two claims to a title is the better, as the customs say. Only proofs use these rules,
// and they share no code with the search in succession.stet that they judge.
import ./customs { Succession }
import ./succession { is_claimant, passes_to }
import ./tree { Person, PersonId, Tree }

part proofs/lines, proofs/walk

// Whether `a` comes before `b` in the declared order.
pub spec fn comes_before(
  tree: Tree,
  law: Succession,
  root: PersonId,
  a: PersonId,
  b: PersonId,
) -> Bool {
  if law.order is :eldest_living {
    is_senior(tree, law, root, a, b)
  } else {
    has_better_line(tree, law, root, a, b)
  }
}

pub spec fn is_in_order(tree: Tree, law: Succession, root: PersonId, people: [PersonId]) -> Bool {
  every j in 0..people.size {
    every i in 0..j { comes_before(tree, law, root, people[i], people[j]) }
  }
}

pub spec fn is_eligible(tree: Tree, barred: Set<PersonId>, id: PersonId) -> Bool {
  tree.is_living(id) and not barred.has(id)
}

// Whether this is a living, unbarred claimant who comes before every other.
pub spec fn is_heir(
  tree: Tree,
  law: Succession,
  root: PersonId,
  barred: Set<PersonId>,
  heir: PersonId,
) -> Bool {
  is_eligible(tree, barred, heir) and is_claimant(tree, law, root, heir) and every other: PersonId {
    if other != heir and is_eligible(tree, barred, other) and is_claimant(tree, law, root, other) {
      comes_before(tree, law, root, heir, other)
    }
  }
}

spec fn is_elder(a: Person, b: Person) -> Bool {
  a.born < b.born or (a.born == b.born and a.id < b.id)
}

// Adoption counts first, if the law says so. Then sex does, if the law says so, and then age.
spec fn outranks(
  law: Succession,
  a: Person,
  b: Person,
  a_by_birth: Bool,
  b_by_birth: Bool,
) -> Bool {
  if law.adopted is :after_birth_heirs and a_by_birth != b_by_birth { return a_by_birth }
  if law.sex is :first(sex) and a.sex != b.sex { return a.sex == sex }
  if law.order is :youngest_line { is_elder(b, a) } else { is_elder(a, b) }
}

// Compares two children of one parent.
pub spec fn is_better_child(
  tree: Tree,
  law: Succession,
  parent: PersonId,
  a: PersonId,
  b: PersonId,
) -> Bool {
  tree.has(a)
    and tree.has(b)
    and outranks(
      law,
      tree.people[a],
      tree.people[b],
      tree.people[a].is_child_of(parent, :birth),
      tree.people[b].is_child_of(parent, :birth),
    )
}

// Seniority compares any two claimants. A claim is by birth if it would stand with no adoptions.
pub spec fn is_senior(
  tree: Tree,
  law: Succession,
  root: PersonId,
  a: PersonId,
  b: PersonId,
) -> Bool {
  by_birth = Succession { ..law, adopted: :excluded }
  tree.has(a)
    and tree.has(b)
    and outranks(
      law,
      tree.people[a],
      tree.people[b],
      is_claimant(tree, by_birth, root, a),
      is_claimant(tree, by_birth, root, b),
    )
}

// A line of descent, from a title's root down.
pub spec data Line { people: List<PersonId> }

pub spec fn Line.to(self, child: PersonId) -> Line { Line { people: @people + [child] } }

// Whether the root's claim passes down this line to this person.
pub spec fn is_line(tree: Tree, law: Succession, root: PersonId, line: Line, id: PersonId) -> Bool {
  line.people.first() == root and line.people.last() == id and every at in 1..line.people.size {
    tree.has(line.people[at]) and passes_to(law, line.people[at - 1], tree.people[line.people[at]])
  }
}

// The lines are the same up to here. Then `a` ends, or goes on through a better child than `b`
// does.
spec fn precedes_at(tree: Tree, law: Succession, a: Line, b: Line, at: Int) -> Bool {
  0 < at <= a.people.size
    and at < b.people.size
    and (every above in 0..at { a.people[above] == b.people[above] })
    and (at == a.people.size
      or is_better_child(tree, law, a.people[at - 1], a.people[at], b.people[at]))
}

// A parent comes before their descendants, who all come before the parent's next sibling.
spec fn precedes(tree: Tree, law: Succession, a: Line, b: Line) -> Bool {
  any at in 1..=a.people.size { precedes_at(tree, law, a, b, at) }
}

// Someone who descends by several lines is judged by the best of them.
pub spec fn has_better_line(
  tree: Tree,
  law: Succession,
  root: PersonId,
  a: PersonId,
  b: PersonId,
) -> Bool {
  any line: Line {
    is_line(tree, law, root, line, a) and every other: Line {
      if is_line(tree, law, root, other, b) { precedes(tree, law, line, other) }
    }
  }
}
