// Which of two claims to a title is the better, as the customs say. Only proofs use these rules,
// and they share no code with the search in succession.stet that they judge.
import ./customs { Succession }
import ./succession { is_claimant }
import ./tree { Person, PersonId, Tree }

spec fn is_elder(a: Person, b: Person) -> Bool {
  a.born < b.born or (a.born == b.born and a.id < b.id)
}

// Adoption counts first, if the law says so. Then sex does, if the law says so, and then age.
spec fn outranks(
  law: Succession,
  a: Person,
  b: Person,
  a_by_birth: Bool,
  b_by_birth: Bool,
) -> Bool {
  if law.adopted is :after_birth_heirs and a_by_birth != b_by_birth { return a_by_birth }
  if law.sex is :first(sex) and a.sex != b.sex { return a.sex == sex }
  if law.order is :youngest_line { is_elder(b, a) } else { is_elder(a, b) }
}

// Compares two children of one parent.
pub spec fn is_better_child(
  tree: Tree,
  law: Succession,
  parent: PersonId,
  a: PersonId,
  b: PersonId,
) -> Bool {
  tree.has(a)
    and tree.has(b)
    and outranks(
      law,
      tree.people[a],
      tree.people[b],
      tree.people[a].is_child_of(parent, :birth),
      tree.people[b].is_child_of(parent, :birth),
    )
}

// Seniority compares any two claimants. A claim is by birth if it would stand with no adoptions.
pub spec fn is_senior(
  tree: Tree,
  law: Succession,
  first: PersonId,
  a: PersonId,
  b: PersonId,
) -> Bool {
  by_birth = Succession { ..law, adopted: :excluded }
  tree.has(a)
    and tree.has(b)
    and outranks(
      law,
      tree.people[a],
      tree.people[b],
      is_claimant(tree, by_birth, first, a),
      is_claimant(tree, by_birth, first, b),
    )
}
