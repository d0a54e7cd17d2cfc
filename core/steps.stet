// The steps that a year and the user's own calls have in common. Most of them take only the fields
// that they change, since a Population's claims don't hold halfway through a call.
part of families

fn Population.add_resident(
  edit self,
  take name: Name,
  sex: Sex,
  born: Int,
  parents: Parents?,
) -> PersonId fails Refusal {
  id = @register.add_person(name, sex, born, parents)
  @living.push(id)
  if parents is some(couple) {
    @households.move_in_with(@register, id, couple.mother)
  } else {
    @households.found(@register, [id])
  }

  id
}

// One of the two may be an outsider, who has no home until now.
fn start_couple(
  edit register: Register,
  edit homes: Households,
  a: PersonId,
  b: PersonId,
) -> PartnershipId fails Refusal {
  claim if succeeds {
    register.tree.partnerships.last() is some(couple)
      and register.tree.partnerships == old register.tree.partnerships + [couple]
      and couple.joins(a, b)
  }

  claim past.keeps_tree(old register.tree, register.tree, register.year)
  claim households.keeps_past(old homes, homes, register.year)
  claim every id: PersonId {
    register.tree.is_living(id) == (old register).tree.is_living(id)
  }

  claim if succeeds { households.takes_in(old homes, homes, [a, b]) }
  claim if (old homes).has_heads_except([]) { homes.has_heads_except([]) }

  (woman, man) = if register.person(a).sex is :female { (a, b) } else { (b, a) }
  id = register.unite(woman, man)
  naming.share_surname(edit register, woman, man)
  residence.house_couple(edit homes, register, woman, man)
  id
}

fn end_couple(edit register: Register, edit homes: Households, id: PartnershipId) {
  claim past.keeps_tree(old register.tree, register.tree, register.year)
  claim households.keeps_past(old homes, homes, register.year)
  claim if (old homes).has_heads_except([]) { homes.has_heads_except([]) }
  claim every person: PersonId {
    register.tree.is_living(person) == (old register).tree.is_living(person)
      and (if (old homes).houses(person) { homes.houses(person) })
      and if homes.houses(person) {
        (old homes).houses(person) or register.tree.is_living(person)
      }
  }

  claim every at, couple in register.tree.partnerships {
    at == Int(id) or (old register).tree.partnerships.get(at) == couple
  }

  couple = register.tree.partnerships[id]
  register.separate(id)
  naming.resume_own_surname(edit register, couple.woman)
  naming.resume_own_surname(edit register, couple.man)
  residence.split_couple(edit homes, register, couple)
}

spec fn ends_only_by_death(before: [Partnership], after: [Partnership]) -> Bool {
  after.size == before.size
    and every at, couple in after { couple == before[at] or couple.ended?.cause == :death }
}

// The first half of a burial. Once it's known which children move, `succeed_the_dead` finishes it.
fn record_deaths(
  edit register: Register,
  edit living: List<PersonId>,
  edit held_back: Set<PersonId>,
  dead: [PersonId],
  edit events: List<Event>,
) {
  claim past.keeps_tree(old register.tree, register.tree, register.year)
  claim every id: PersonId {
    register.tree.is_living(id) == ((old register).tree.is_living(id) and not dead.has(id))
  }

  claim ends_only_by_death(old register.tree.partnerships, register.tree.partnerships)
  claim every id: PersonId {
    living.count_of(id) == if register.tree.is_living(id) { (old living).count_of(id) } else { 0 }
  }

  claim every id: PersonId {
    held_back.has(id) == ((old held_back).has(id) and register.tree.is_living(id))
  }

  for at, id in dead {
    invariant ends_only_by_death(old register.tree.partnerships, register.tree.partnerships)
    invariant every other: PersonId {
      register.tree.is_living(other)
        == ((old register).tree.is_living(other) and not dead[..at].has(other))
    }

    register.record_death(id)
    events.push(:died(id))
  }

  living.retain(id => register.person(id).is_alive())
  held_back.retain(id => register.person(id).is_alive())
}

// Moves the wards to their new homes, and passes on the households and titles of the dead.
fn succeed_the_dead(
  edit homes: Households,
  edit all_titles: [Title],
  register: Register,
  dead: [PersonId],
  wards: [Ward],
  edit events: List<Event>,
) {
  homes.regroup(register, dead, wards)
  pass_titles(edit all_titles, register, edit events)
}

// Gives a child who has just been adopted their new surname, and returns their move to a new home.
fn join_adopters(edit register: Register, child: PersonId, parents: Parents) -> Ward {
  claim result.child == child
  claim past.keeps_tree(old register.tree, register.tree, register.year)
  claim every id: PersonId {
    register.tree.is_living(id) == (old register).tree.is_living(id)
  }

  naming.take_adoptive_surname(edit register, child, parents)
  Ward { child, host: parents.mother }
}

fn pass_titles(edit all: [Title], register: Register, edit events: List<Event>) {
  claim every at, title in all { titles.is_handed_on((old all)[at], title, register) }
  claim every title in all {
    title.holder() is not some(id) or (register.tree.is_living(id) and not title.barred.has(id))
  }

  claim past.keeps_titles(old all, all)

  for at in 0..all.size { pass_title(edit all[at], register, edit events) }
}

fn pass_title(edit title: Title, register: Register, edit events: List<Event>) {
  if not titles.is_vacant(title, register) { return }
  titles.fill_vacancy(edit title, register)
  id = title.id
  events.push(if title.holder() is some(heir) { :inherited(id, heir) } else { :extinct(id) })
}
