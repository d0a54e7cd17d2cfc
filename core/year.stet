// The stages of a year. Each proposes changes by chance, and the register decides what's allowed.
part of families

fn Population.give_birth(edit self, edit events: List<Event>, draw: fn() -> u64) {
  for mother in copy @living {
    if @person(mother).sex is not :female { continue }
    parents = Parents { mother, father: @partner(mother) else continue }
    if @register.birth_refusal(parents, @year()) is not none { continue }
    if not dice.happens(@rates.birth_chance(@register.age(mother)), draw) { continue }

    sex: Sex = if dice.happens(@rates.daughters, draw) { :female } else { :male }
    name = naming.name_child(@register, parents, sex, draw)
    child = @add_resident(name, sex, @year(), parents) catch _ { panic("the birth was allowed") }
    events.push(:born(child))
  }
}

fn Population.bury(edit self, edit events: List<Event>, draw: fn() -> u64) {
  var dead = List<PersonId>()
  for id in @living {
    if dice.happens(@rates.death_chance(@person(id).sex, @register.age(id)), draw) {
      @register.record_death(id)
      dead.push(id)
      events.push(:died(id))
    }
  }

  @living.retain(id => @register.person(id).is_alive())
  @households.remove(@register, dead)
}

fn pass_titles(edit all: [Title], register: Register, edit events: List<Event>) {
  claim every at, title in all { titles.is_handed_on((old all)[at], title, register) }

  for at in 0..all.size {
    invariant every done in 0..at { titles.is_handed_on((old all)[done], all[done], register) }
    invariant every later in at..all.size { all[later] == (old all)[later] }

    if not titles.is_vacant(all[at], register) { continue }
    titles.fill_vacancy(edit all[at], register)
    id = TitleId(at)
    events.push(if all[at].holder() is some(heir) { :inherited(id, heir) } else { :extinct(id) })
  }
}
