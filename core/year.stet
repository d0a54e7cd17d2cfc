// The stages of a year. Each proposes changes by chance, and the register decides what's allowed.
part of families

// No partnership of these people has begun or separated.
spec fn spares(held_back: Set<PersonId>, before: [Partnership], after: [Partnership]) -> Bool {
  every at, couple in after {
    if held_back.has(couple.woman) or held_back.has(couple.man) {
      before.get(at) is some(was)
        and (couple == was
          or (couple.ended?.cause == :death
            and couple == Partnership { ..was, ended: couple.ended }))
    }
  }
}

fn Population.give_birth(edit self, edit events: List<Event>, draw: fn() -> u64) {
  for mother in copy @living {
    if @person(mother).sex is not :female { continue }
    parents = Parents { mother, father: @partner(mother) else continue }
    if @register.birth_refusal(parents, @year()) is not none { continue }
    if not dice.happens(@rates.birth_chance(@register.age(mother)), draw) { continue }

    sex: Sex = if dice.happens(@rates.daughters, draw) { :female } else { :male }
    name = naming.name_child(@register, parents, sex, draw)
    child = @add_resident(name, sex, @year(), parents) catch _ { panic("the birth was allowed") }
    events.push(:born(child))
  }
}

fn Population.separate_couples(edit self, edit events: List<Event>, draw: fn() -> u64) {
  claim spares(@held_back, (old self).partnerships(), @partnerships())

  @households.during_stage((edit homes) => {
    for woman in @living {
      invariant past.keeps_tree(old @register.tree, @register.tree, @register.year)

      if @register.person(woman).sex is not :female { continue }
      id = @register.tree.current_partnership(woman) else continue
      if not dice.happens(@register.customs.partners.separation_chance, draw) { continue }
      couple = @register.tree.partnerships[id]
      if @held_back.has(couple.woman) or @held_back.has(couple.man) { continue }

      end_couple(edit @register, edit homes, id)
      events.push(:separated(id))
    }
  })
}

fn Population.form_couples(edit self, edit events: List<Event>, draw: fn() -> u64) {
  claim spares(@held_back, (old self).partnerships(), @partnerships())

  free = @living.filter(id => @register.is_free(id) and not @held_back.has(id))
  var singles = Singles(@register, free)
  var seekers = free.filter(_ => dice.happens(@register.customs.partners.seeking_chance, draw))

  // Otherwise the eldest would always have the first choice.
  dice.shuffle(edit seekers, draw)
  @households.during_stage((edit homes) => {
    for seeker in seekers {
      invariant every id: PersonId {
        homes.houses(id) == @register.tree.is_living(id)
          and @living.count_of(id) == if @register.tree.is_living(id) { 1 } else { 0 }
      }

      invariant spares(@held_back, old @register.tree.partnerships, @register.tree.partnerships)
      invariant every id: PersonId {
        if singles.has(id) { not @held_back.has(id) }
      }

      prove not @held_back.has(seeker)
      if not @register.is_free(seeker) { continue }
      partner = match_inside(edit singles, @register, seeker, draw)
        else admit_outsider(edit @register, edit @living, @rates, seeker, edit events, draw)
        else continue
      prove not @held_back.has(partner)
      id = start_couple(edit @register, edit homes, seeker, partner) catch _ {
        panic("the match was allowed")
      }

      events.push(:partnered(id))
    }
  })
}

// Returns a partner from within the population, unless there's none or the seeker looks outside.
fn match_inside(
  edit singles: Singles,
  register: Register,
  seeker: PersonId,
  draw: fn() -> u64,
) -> PersonId? {
  outsiders = register.customs.partners.outsiders
  if outsiders is :welcome(chance) and dice.happens(chance, draw) { return none }
  singles.take_match(register, seeker, draw)
}

// Adds a stranger to be the seeker's partner, if outsiders are welcome and there's an age that the
// customs and rates allow.
fn admit_outsider(
  edit register: Register,
  edit living: List<PersonId>,
  rates: Rates,
  seeker: PersonId,
  edit events: List<Event>,
  draw: fn() -> u64,
) -> PersonId? {
  claim past.keeps_tree(old register.tree, register.tree, register.year)
  claim register.tree.partnerships == old register.tree.partnerships
  claim result is not some(id) or not (old register).tree.has(id)
  claim every id: PersonId {
    register.tree.is_living(id) == ((old register).tree.is_living(id) or result == id)
  }

  if register.customs.partners.outsiders is :barred { return none }
  sex = register.person(seeker).sex.opposite()
  age = try matchmaking.outsider_age(register, rates, seeker, draw)
  name = naming.name_outsider(register.customs.naming, sex, draw)
  id = register.add_person(name, sex, register.year - age, none) catch _ {
    panic("no age is negative")
  }

  living.push(id)
  events.push(:arrived(id))
  id
}

// Records the deaths, finds new homes for the children who need them, and passes on the titles.
fn Population.bury_and_succeed(edit self, edit events: List<Event>, draw: fn() -> u64) {
  claim spares(old @held_back, (old self).partnerships(), @partnerships())
  claim every id: PersonId {
    @held_back.has(id) == ((old @held_back).has(id) and @register.tree.is_living(id))
  }

  dead = @living.filter(
    id => dice.happens(@rates.death_chance(@person(id).sex, @register.age(id)), draw)
  )
  record_deaths(edit @register, edit @living, edit @held_back, dead, edit events)
  adopted = adopt_orphans(edit @register, @living, edit events, draw)
  wards = adopted + residence.shelter_children(@households, @register, @living)
  @households.during_stage((edit homes) => {
    succeed_the_dead(edit homes, edit @titles, @register, dead, wards, edit events)
  })
}

// Records the adoptions, and returns the moves that they call for.
fn adopt_orphans(
  edit register: Register,
  living: [PersonId],
  edit events: List<Event>,
  draw: fn() -> u64,
) -> List<Ward> {
  claim every ward in result { living.has(ward.child) }
  claim past.keeps_tree(old register.tree, register.tree, register.year)
  claim every id: PersonId {
    register.tree.is_living(id) == (old register).tree.is_living(id)
  }

  chance = register.customs.adoption.chance
  offered = living.filter(id => register.is_adoptable_by_chance(id) and dice.happens(chance, draw))
  if offered.is_empty() { return [] }

  couples = orphans.couples_by_age(register, living)
  var wards = List<Ward>()
  for child in offered {
    invariant every ward in wards { living.has(ward.child) }

    prove living.has(child)
    parents = orphans.choose_parents(register, child, couples, draw) else continue
    register.adopt_by_chance(child, parents) catch _ { panic("the adoption was allowed") }
    wards.push(join_adopters(edit register, child, parents))
    events.push(:adopted(child))
  }

  wards
}
