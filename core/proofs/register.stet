// Why no change to the register makes partners into closer kin. Only an adoption gives someone new
// ancestors: the person and their descendants, who are `family` here, and whose partnerships it
// checks.
part of register

// Whoever is outside the family has the same parents as before, and they're outside it too.
spec fn keeps_parents(before: Tree, after: Tree, family: [PersonId]) -> Bool {
  before.is_ordered() and before.people.size <= after.people.size and every id: PersonId {
    if before.has(id) and not family.has(id) {
      after.people[id].parents == before.people[id].parents
        and after.people[id].adoption == before.people[id].adoption
        and every parent in family {
          not before.people[id].is_child_of(parent, :birth_and_adoption)
        }
    }
  }
}

proof fn ancestry_is_kept(
  before: Tree,
  after: Tree,
  family: [PersonId],
  start: PersonId,
  elder: PersonId,
  up: Int,
  ties: Ties,
) {
  require keeps_parents(before, after, family) and before.has(start) and not family.has(start)
  require after.reaches(start, elder, up, ties)
  claim before.has(elder) and not family.has(elder) and before.reaches(start, elder, up, ties)
  decreases max(up, 0)

  if up > 0 {
    prove every child: PersonId {
      if after.reaches(start, child, up - 1, ties) {
        before.has(child) and not family.has(child) and before.reaches(start, child, up - 1, ties)
      }
    } by {
      ancestry_is_kept(before, after, family, start, child, up - 1, ties)
    }
  }
}

spec fn gains_no_ancestor(before: Tree, after: Tree, start: PersonId, ties: Ties) -> Bool {
  every elder: PersonId {
    every up: Size {
      if after.reaches(start, elder, up, ties) { before.reaches(start, elder, up, ties) }
    }
  }
}

proof fn all_ancestry_is_kept(
  before: Tree,
  after: Tree,
  family: [PersonId],
  start: PersonId,
  ties: Ties,
) {
  require keeps_parents(before, after, family) and before.has(start) and not family.has(start)
  claim gains_no_ancestor(before, after, start, ties)

  prove every elder: PersonId {
    every up: Size {
      if after.reaches(start, elder, up, ties) { before.reaches(start, elder, up, ties) }
    }
  } by {
    ancestry_is_kept(before, after, family, start, elder, up, ties)
  }
}

proof fn couple_is_kept(
  before: Tree,
  after: Tree,
  family: [PersonId],
  customs: PartnerCustoms,
  a: PersonId,
  b: PersonId,
) {
  require keeps_parents(before, after, family) and not are_forbidden_kin(before, customs, a, b)
  require before.has(a) and before.has(b) and not family.has(a) and not family.has(b)
  claim not are_forbidden_kin(after, customs, a, b)

  all_ancestry_is_kept(before, after, family, a, customs.ties)
  all_ancestry_is_kept(before, after, family, b, customs.ties)
  all_ancestry_is_kept(before, after, family, a, :birth_and_adoption)
  all_ancestry_is_kept(before, after, family, b, :birth_and_adoption)
}

proof fn kinship_is_kept(before: Tree, after: Tree, family: [PersonId], customs: PartnerCustoms) {
  require keeps_parents(before, after, family) and has_no_forbidden_kin(before, customs)
  require every couple in before.partnerships {
    before.has(couple.woman) and before.has(couple.man)
  }

  claim every couple in before.partnerships {
    if not family.has(couple.woman) and not family.has(couple.man) {
      not are_forbidden_kin(after, customs, couple.woman, couple.man)
    }
  } by {
    couple_is_kept(before, after, family, customs, couple.woman, couple.man)
  }
}
