// Laws that follow from the package's claims. Users can't import this file.
import ./families { Event, Population, TitleId }
import ./core/customs { Succession }
import ./core/ranking { comes_before, is_eligible }
import ./core/register { Register }
import ./core/succession { declared_order, first_eligible, is_claimant }
import ./core/tree { PartnershipId, PersonId, Tree, ancestors_are_older }

// Going up from someone's parent never leads back to them, however far it goes.
pub proof fn nobody_is_their_own_ancestor(
  register: Register,
  id: PersonId,
  parent: PersonId,
  generations: Int,
) {
  require register.tree.has(id)
    and register.tree.people[id].is_child_of(parent, :birth_and_adoption)
  claim not register.tree.reaches(parent, id, generations, :birth_and_adoption)

  if register.tree.reaches(parent, id, generations, :birth_and_adoption) {
    ancestors_are_older(register.tree, parent, id, generations, :birth_and_adoption)
  }
}

// If two partnerships that are going on have someone in common, they are the same partnership.
pub proof fn nobody_has_two_partners(register: Register, a: PartnershipId, b: PartnershipId) {
  spec all = register.tree.partnerships

  require Int(a) < all.size and all[a].ended is none
  require Int(b) < all.size and all[b].ended is none

  claim if all[a].woman == all[b].woman or all[a].man == all[b].man or all[a].woman == all[b].man {
    a == b
  }
}

// No two people each come before the other. So only one order, and one heir, can meet the claims.
pub proof fn the_order_has_no_ties(
  tree: Tree,
  law: Succession,
  root: PersonId,
  a: PersonId,
  b: PersonId,
) {
  claim not (comes_before(tree, law, root, a, b) and comes_before(tree, law, root, b, a))
}

// The search that stops at the heir agrees with the full order.
pub proof fn the_heir_is_first_in_the_declared_order(
  register: Register,
  law: Succession,
  root: PersonId,
  barred: Set<PersonId>,
) {
  claim if declared_order(register, law, root) returns order
      and first_eligible(register, law, root, barred) returns found {
    found == order.first_where(id => is_eligible(register.tree, barred, id))
  }

  if declared_order(register, law, root) returns order
      and first_eligible(register, law, root, barred) returns found {
    prove found is not some(id) or order.has(id)
    at = order.find_where(id => is_eligible(register.tree, barred, id)) else return
    heir = found else return
    the_order_has_no_ties(register.tree, law, root, heir, order[at])
  }
}

// Whoever was in a title's line before an adoption is in it afterward.
pub fn an_adoption_keeps_every_heir(
  edit population: Population,
  couple: PartnershipId,
  person: PersonId,
  title: TitleId,
) -> Bool {
  claim result

  before = population.line_of_succession(title)
  population.adopt(couple, person) catch _ {}
  after = population.line_of_succession(title)
  before.all(heir => after.has(heir))
}

// The claims of a function that takes a closure are proved where something calls it. Nothing is
// known of these numbers, so the proof holds for any.
pub fn advance_with(edit population: Population, edit numbers: List<u64>) -> List<Event> {
  population.advance(() => numbers.pop() else 0)
}
