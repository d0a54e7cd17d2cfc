// Who heads a household once its head has died or left.
import ./households { HouseholdId, Households }
import ./register { Register }
import ./tree { PersonId }

// A household passes to the head's widow or widower, their eldest adult child at home, or its
// eldest member. Returns none if it's empty.
pub fn successor(
  register: Register,
  homes: Households,
  home: HouseholdId,
  head: PersonId,
) -> PersonId? {
  adult_children = homes.children_at(register, head, home).filter(id => register.is_adult(id))
  bereaved_at(register, homes, home, head)
    else register.eldest(adult_children)
    else register.eldest(homes.all[home].members)
}

fn bereaved_at(
  register: Register,
  homes: Households,
  home: HouseholdId,
  head: PersonId,
) -> PersonId? {
  couple = register.tree.partnerships[try register.person(head).partnerships.last()]
  partner = couple.partner_of(head)
  if couple.ended?.cause == :death and homes.home(partner) == home { partner } else { none }
}

// Whether the head who has just gone was a passing one: a minor who took over the household, and
// moved out of it in the same year. They head it in the meantime, which may decide where they live
// with a partner. Within `advance`, they're then dropped from its list. Between years they're kept,
// since the user may have read it.
pub fn was_passing(register: Register, homes: Households, home: HouseholdId) -> Bool {
  tenures = homes.all[home].heads
  last = tenures[tenures.size - 1]
  tenures.size > 1
    and last.since == register.year
    and not register.is_adult(last.holder)
    and homes.home(last.holder) is not none
}
