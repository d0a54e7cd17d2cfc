// Why no change to the register makes partners into closer kin. Only an adoption gives someone new
// parents, and the child then has no partner and no descendants.
part of register

// Nobody but the adopted child has different parents, and that child is nobody's parent.
spec fn keeps_parents(before: Tree, after: Tree, adopted: PersonId?) -> Bool {
  before.is_ordered() and before.people.size <= after.people.size and every id: PersonId {
    if before.has(id) {
      (adopted is not some(child) or not before.people[id].is_child_of(child, :birth_and_adoption))
        and (adopted == id
          or (after.people[id].parents == before.people[id].parents
            and after.people[id].adoption == before.people[id].adoption))
    }
  }
}

proof fn ancestry_is_kept(
  before: Tree,
  after: Tree,
  adopted: PersonId?,
  start: PersonId,
  elder: PersonId,
  up: Int,
  ties: Ties,
) {
  require keeps_parents(before, after, adopted) and before.has(start) and adopted != start
  require after.reaches(start, elder, up, ties)
  claim before.has(elder) and adopted != elder and before.reaches(start, elder, up, ties)
  decreases max(up, 0)

  if up > 0 {
    prove every child: PersonId {
      if after.reaches(start, child, up - 1, ties) {
        before.has(child) and adopted != child and before.reaches(start, child, up - 1, ties)
      }
    } by {
      ancestry_is_kept(before, after, adopted, start, child, up - 1, ties)
    }
  }
}

spec fn gains_no_ancestor(before: Tree, after: Tree, start: PersonId, ties: Ties) -> Bool {
  every elder: PersonId {
    every up: Size {
      if after.reaches(start, elder, up, ties) { before.reaches(start, elder, up, ties) }
    }
  }
}

proof fn all_ancestry_is_kept(
  before: Tree,
  after: Tree,
  adopted: PersonId?,
  start: PersonId,
  ties: Ties,
) {
  require keeps_parents(before, after, adopted) and before.has(start) and adopted != start
  claim gains_no_ancestor(before, after, start, ties)

  prove every elder: PersonId {
    every up: Size {
      if after.reaches(start, elder, up, ties) { before.reaches(start, elder, up, ties) }
    }
  } by {
    ancestry_is_kept(before, after, adopted, start, elder, up, ties)
  }
}

proof fn couple_is_kept(
  before: Tree,
  after: Tree,
  adopted: PersonId?,
  customs: PartnerCustoms,
  a: PersonId,
  b: PersonId,
) {
  require keeps_parents(before, after, adopted) and not are_forbidden_kin(before, customs, a, b)
  require before.has(a) and before.has(b) and adopted != a and adopted != b
  claim not are_forbidden_kin(after, customs, a, b)

  all_ancestry_is_kept(before, after, adopted, a, customs.ties)
  all_ancestry_is_kept(before, after, adopted, b, customs.ties)
  all_ancestry_is_kept(before, after, adopted, a, :birth_and_adoption)
  all_ancestry_is_kept(before, after, adopted, b, :birth_and_adoption)
}

proof fn kinship_is_kept(before: Tree, after: Tree, adopted: PersonId?, customs: PartnerCustoms) {
  require keeps_parents(before, after, adopted) and has_no_forbidden_kin(before, customs)
  require every couple in before.partnerships {
    before.has(couple.woman)
      and before.has(couple.man)
      and adopted != couple.woman
      and adopted != couple.man
  }

  claim every couple in before.partnerships {
    not are_forbidden_kin(after, customs, couple.woman, couple.man)
  }

  prove every couple in before.partnerships {
    not are_forbidden_kin(after, customs, couple.woman, couple.man)
  } by {
    couple_is_kept(before, after, adopted, customs, couple.woman, couple.man)
  }
}
