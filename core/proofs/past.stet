// Why a change that keeps the past takes away no kinship, and no claim to a title. Both rest on
// links from child to parent, and it only adds to those.
part of past

proof fn keeps_ancestor(
  before: Tree,
  after: Tree,
  year: Int,
  start: PersonId,
  elder: PersonId,
  up: Int,
  ties: Ties,
) {
  require keeps_tree(before, after, year) and before.reaches(start, elder, up, ties)
  claim after.reaches(start, elder, up, ties)
  decreases max(up, 0)

  if up > 0 {
    prove every child: PersonId {
      if before.reaches(start, child, up - 1, ties) { after.reaches(start, child, up - 1, ties) }
    } by {
      keeps_ancestor(before, after, year, start, child, up - 1, ties)
    }
  }
}

pub proof fn keeps_kinship(before: Tree, after: Tree, year: Int, ties: Ties) {
  require keeps_tree(before, after, year)
  claim loses_no_kinship(before, after, ties)

  prove every start: PersonId {
    every elder: PersonId {
      every up: Int {
        if before.reaches(start, elder, up, ties) { after.reaches(start, elder, up, ties) }
      }
    }
  } by {
    keeps_ancestor(before, after, year, start, elder, up, ties)
  }
}

proof fn keeps_claim(
  before: Tree,
  after: Tree,
  year: Int,
  law: Succession,
  root: PersonId,
  id: PersonId,
  generations: Int,
) {
  require keeps_tree(before, after, year) and has_claim(before, law, root, id, generations)
  claim has_claim(after, law, root, id, generations)
  decreases max(generations, 0)

  if generations > 0 {
    prove every parent: PersonId {
      if has_claim(before, law, root, parent, generations - 1) {
        has_claim(after, law, root, parent, generations - 1)
      }
    } by {
      keeps_claim(before, after, year, law, root, parent, generations - 1)
    }
  }
}

pub proof fn keeps_claims(before: Tree, after: Tree, year: Int) {
  require keeps_tree(before, after, year)
  claim loses_no_claim(before, after)

  prove every law: Succession {
    every root: PersonId {
      every id: PersonId {
        every generations: Size {
          if has_claim(before, law, root, id, generations) {
            has_claim(after, law, root, id, generations)
          }
        }
      }
    }
  } by {
    keeps_claim(before, after, year, law, root, id, generations)
  }
}
