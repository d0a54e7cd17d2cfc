import ./helpers { child, founder, orphan, strangers }

test "a birth is allowed at both ends of the mother's ages, and not beyond them" {
  var register = Register(Customs {}, 100)
  parents = Parents {
    mother: founder(edit register, :female, 10),
    father: founder(edit register, :male, 0),
  }

  expect child(edit register, parents, :male, each(27, 56)) fails :wrong_age
  id = child(edit register, parents, :male, each(28, 55))
  expect register.person(id).parents == parents
  expect register.person(parents.mother).children == [id]
  expect register.person(parents.father).children == [id]
}

test "the father's ages are his own" {
  var register = Register(Customs { fathers: Ages { youngest: 25, oldest: 30 } }, 100)
  parents = strangers(edit register, 0)
  expect child(edit register, parents, :male, each(24, 31)) fails :wrong_age
  _ = child(edit register, parents, :male, each(25, 30))
}

test "no custom lets a child be as old as a parent" {
  any_age = Ages { youngest: -5, oldest: 99 }
  var register = Register(Customs { mothers: any_age, fathers: any_age }, 0)
  parents = strangers(edit register, 0)
  expect child(edit register, parents, :male, each(-1, 0)) fails :wrong_age
}

test "a child needs a living mother and a living father" {
  var register = Register(Customs {}, 20)
  parents = strangers(edit register, 0)
  swapped = Parents { mother: parents.father, father: parents.mother }
  expect child(edit register, swapped, :male, 20) fails :wrong_sex
  register.record_death(each(parents.mother, parents.father))
  expect child(edit register, parents, :male, 20) fails :dead
}

test "nobody is born in a year that is still to come" {
  var register = Register(Customs {}, 20)
  expect founder(edit register, :male, 21) fails :not_born_yet
  register.begin_year()
  expect register.age(founder(edit register, :male, 21)) == 0
}

test "an orphan is adopted once, by a couple who are old enough" {
  var register = Register(Customs {}, 100)
  id = orphan(edit register, :female)
  too_young = strangers(edit register, 83)
  old_enough = strangers(edit register, 82)
  expect register.adopt_by_chance(id, too_young) fails :wrong_age
  register.adopt_by_chance(id, old_enough)
  expect register.person(id).adoption == Adoption { parents: old_enough, year: 100 }
  expect register.person(old_enough.father).children == [id]
  expect register.person(id).all_parents(:birth).size == 2
  expect register.person(id).all_parents(:birth_and_adoption).size == 4
  expect register.adopt_by_chance(id, old_enough) fails :not_adoptable
}

test "an orphan isn't adopted by a couple of whom one has died" {
  var register = Register(Customs {}, 100)
  id = orphan(edit register, :female)
  couple = strangers(edit register, 70)
  register.record_death(each(couple.mother, couple.father))
  expect register.adopt_by_chance(id, couple) fails :dead
}

test "a child with a living parent isn't adopted by chance" {
  var register = Register(Customs {}, 20)
  parents = strangers(edit register, 0)
  id = child(edit register, parents, :male, 20)
  register.record_death(each(parents.mother, parents.father))
  others = strangers(edit register, 0)
  expect register.adopt_by_chance(id, others) fails :not_adoptable
}

test "an orphan who has come of age isn't adopted by chance" {
  var register = Register(Customs {}, 100)
  id = orphan(edit register, :male)
  for _ in 0..15 { register.begin_year() }
  expect register.is_adoptable_by_chance(id)
  register.begin_year()
  expect not register.is_adoptable_by_chance(id)
}

test "first cousins may be partners only where degree 4 isn't forbidden" {
  forbidden_degree = each(3, 4)
  var register = Register(Customs { partners: PartnerCustoms { forbidden_degree } }, 60)
  grandparents = strangers(edit register, 0)
  aunt = child(edit register, grandparents, :female, 20)
  uncle = child(edit register, grandparents, :male, 20)
  others = strangers(edit register, 20)
  her = child(edit register, Parents { mother: aunt, father: others.father }, :female, 40)
  him = child(edit register, Parents { mother: others.mother, father: uncle }, :male, 40)
  expect register.unite(aunt, uncle) fails :too_close
  expect register.partnership_refusal(her, him)
    == if forbidden_degree == 4 { some(:too_close) } else { none }
}

test "an ancestor is no partner, even where all other kin may be" {
  partners = PartnerCustoms { forbidden_degree: 0, largest_age_gap: 99, ties: :birth }
  var register = Register(Customs { partners }, 20)
  parents = strangers(edit register, 0)
  son = child(edit register, parents, :male, 20)
  daughter = child(edit register, parents, :female, 20)
  adopted = orphan(edit register, :female)
  register.adopt(adopted, parents)
  for _ in 0..20 { register.begin_year() }
  expect register.unite(parents.mother, son) fails :too_close
  expect register.unite(each(daughter, adopted), parents.father) fails :too_close
  _ = register.unite(daughter, son)
}

test "a second partnership waits for the first to end, and for the years between" {
  partners = PartnerCustoms { years_between: 2, most_in_a_life: 2 }
  var register = Register(Customs { partners }, 20)
  woman = founder(edit register, :female, 0)
  men = [0, 1, 2].map(_ => founder(edit register, :male, 0))
  first = register.unite(woman, men[0])
  expect register.tree.partner(men[0]) == woman
  expect register.unite(woman, men[1]) fails :not_free
  register.record_death(men[0])
  expect register.tree.partnerships[first].ended == Ending { year: 20, cause: :death }
  register.begin_year()
  expect register.unite(woman, men[1]) fails :not_free
  register.begin_year()
  register.separate(register.unite(woman, men[1]))
  expect register.tree.partner(woman) is none
  for _ in 0..5 { register.begin_year() }
  expect register.unite(woman, men[2]) fails :not_free
}

test "partners are of the allowed ages, and near enough in age" {
  var register = Register(Customs {}, 100)
  woman = founder(edit register, :female, 82)
  expect register.unite(woman, founder(edit register, :male, 83)) fails :wrong_age
  expect register.unite(woman, founder(edit register, :male, 69)) fails :age_gap
  _ = register.unite(woman, founder(edit register, :male, 70))
}

test "an orphan who has had a partner isn't adopted by chance" {
  var register = Register(Customs { adult_age: 21 }, 100)
  id = orphan(edit register, :female)
  for _ in 0..18 { register.begin_year() }
  parents = strangers(edit register, 70)
  _ = register.unite(id, child(edit register, parents, :male, 100))
  expect register.adopt_by_chance(id, parents) fails :not_adoptable
}

test "anyone who is alive may be adopted once, but not by their own parent" {
  var register = Register(Customs {}, 50)
  parents = strangers(edit register, 0)
  others = strangers(edit register, 0)
  id = child(edit register, parents, :male, 20)
  expect register.adopt(id, Parents { ..others, mother: parents.mother }) fails :own_child
  expect register.adopt(id, Parents { ..others, father: parents.father }) fails :own_child
  register.adopt(id, others)
  expect register.person(id).adoption == Adoption { parents: others, year: 50 }
  expect register.adopt(id, strangers(edit register, 0)) fails :already_adopted
  register.record_death(id)
  expect register.adopt(id, others) fails :dead
}

test "adopters are adults, and are older than the person even if the customs ask for no gap" {
  var customs = Customs {}
  customs.adoption.least_age_gap = 0
  var register = Register(customs, 16)
  adults = strangers(edit register, 0)
  minors = strangers(edit register, 1)
  baby = founder(edit register, :male, 16)
  expect register.adopt(baby, Parents { ..adults, mother: minors.mother }) fails :wrong_age
  expect register.adopt(baby, Parents { ..adults, father: minors.father }) fails :wrong_age
  expect register.adopt(founder(edit register, :male, 0), adults) fails :wrong_age
  expect register.adopt(adults.father, adults) fails :wrong_age
  register.adopt(minors.father, adults)
}

test "a son-in-law, past or present, is adopted only where adoption makes no forbidden kin" {
  ties = each(Ties.all)
  var register = Register(Customs { partners: PartnerCustoms { ties } }, 50)
  parents = strangers(edit register, 0)
  daughter = child(edit register, parents, :female, 20)
  id = founder(edit register, :male, 20)
  couple = register.unite(daughter, id)
  match each("partners", "separated", "widowed") {
    "separated" => register.separate(couple)
    "widowed" => register.record_death(daughter)
    else => {}
  }

  before = copy register.tree
  if ties is :birth {
    register.adopt(id, parents)
  } else {
    expect register.adopt(id, parents) fails :makes_partners_kin
    expect register.tree == before
  }
}

test "an adoption can't bring a descendant's partner within the forbidden degree" {
  forbidden_degree = each(3, 4)
  var register = Register(Customs { partners: PartnerCustoms { forbidden_degree } }, 80)
  parents = strangers(edit register, 0)
  daughter = child(edit register, parents, :female, 45)
  heirs = strangers(edit register, 18)
  son = founder(edit register, :male, 36)
  register.adopt(son, heirs)
  wife = founder(edit register, :female, 36)
  grandson = child(edit register, Parents { mother: wife, father: son }, :male, 54)
  _ = register.unite(daughter, grandson)

  // She would be her husband's great-aunt.
  if forbidden_degree == 4 {
    expect register.adopt(heirs.father, parents) fails :makes_partners_kin
  } else {
    register.adopt(heirs.father, parents)
  }
}

test "no custom lets an adoption make someone the ancestor of a former partner" {
  partners = PartnerCustoms { forbidden_degree: 0, largest_age_gap: 99, ties: :birth }
  var register = Register(Customs { partners }, 60)
  elders = strangers(edit register, 0)
  parents = strangers(edit register, 20)
  daughter = child(edit register, parents, :female, 40)
  register.separate(register.unite(daughter, elders.father))
  expect register.adopt(each(daughter, parents.mother), elders) fails :makes_partners_kin
}
