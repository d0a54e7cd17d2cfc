// What no later call may change. `year` is the year that it was before the call.
import ./customs { Succession }
import ./households { Household }
import ./kinship { are_within }
import ./succession { has_claim, is_claimant }
import ./titles { Title }
import ./tree { Partnership, Person, PersonId, Ties, Tree }

part proofs/past

pub spec fn keeps_tree(before: Tree, after: Tree, year: Int) -> Bool {
  before.people.size <= after.people.size
    and before.partnerships.size <= after.partnerships.size
    and (every at, person in before.people { keeps_person(person, after.people[at], year) })
    and every at, couple in before.partnerships {
      keeps_partnership(couple, after.partnerships[at], year)
    }
}

// A death or an adoption is recorded once, and is never backdated.
pub spec fn keeps_person(before: Person, after: Person, year: Int) -> Bool {
  after.id == before.id
    and after.sex == before.sex
    and after.born == before.born
    and after.parents == before.parents
    and after.name.given == before.name.given
    and after.name.birth_surname == before.name.birth_surname
    and (after.died == before.died or (before.died is none and (after.died else year) >= year))
    and (after.adoption == before.adoption
      or (before.adoption is none and (after.adoption?.year else year) >= year))
}

// So is the end of a partnership.
pub spec fn keeps_partnership(before: Partnership, after: Partnership, year: Int) -> Bool {
  after.woman == before.woman
    and after.man == before.man
    and after.began == before.began
    and (after.ended == before.ended
      or (before.ended is none and (after.ended?.year else year) >= year))
}

// Any two people are still kin of the degree that they were, or of a closer one.
pub spec fn loses_no_kinship(before: Tree, after: Tree, ties: Ties) -> Bool {
  every a: PersonId {
    every b: PersonId {
      every degree: Size {
        if are_within(before, a, b, degree, ties) { are_within(after, a, b, degree, ties) }
      }
    }
  }
}

// Whoever had a claim from any root, under any order of succession, still has it.
pub spec fn loses_no_claim(before: Tree, after: Tree) -> Bool {
  every law: Succession {
    every root: PersonId {
      every id: PersonId {
        if is_claimant(before, law, root, id) { is_claimant(after, law, root, id) }
      }
    }
  }
}

// A title keeps its name, its rule, its past holders and its bars, and gains no holder who was
// barred. An extinct one stays as it is.
pub spec fn keeps_titles(before: [Title], after: [Title]) -> Bool {
  before.size <= after.size and every at, title in before {
    after[at].name == title.name
      and after[at].succession == title.succession
      and title.tenures.is_prefix_of(after[at].tenures)
      and (every id in title.barred { after[at].barred.has(id) })
      and (every i, tenure in after[at].tenures {
        i < title.tenures.size or not title.barred.has(tenure.holder)
      })
      and (title.extinct_in is none or after[at] == title)
  }
}

// A household keeps its name and its past heads, and one that has ended stays ended.
pub spec fn keeps_households(before: [Household], after: [Household]) -> Bool {
  before.size <= after.size and every at, household in before {
    after[at].name == household.name
      and household.heads.is_prefix_of(after[at].heads)
      and (household.ended_in is none or after[at].ended_in == household.ended_in)
  }
}

// The same, but for the heads who are dated in this year, which is still under way.
pub spec fn keeps_households_before(before: [Household], after: [Household], year: Int) -> Bool {
  before.size <= after.size and every at, household in before {
    after[at].name == household.name
      and (every i, tenure in household.heads {
        tenure.since >= year or after[at].heads.get(i) == tenure
      })
      and (household.ended_in is none or after[at].ended_in == household.ended_in)
  }
}
