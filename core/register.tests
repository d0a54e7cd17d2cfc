import ./helpers { child, founder, orphan, strangers }

test "a birth is allowed at both ends of the mother's ages, and not beyond them" {
  var register = Register(Customs {}, 100)
  parents = Parents {
    mother: founder(edit register, :female, 10),
    father: founder(edit register, :male, 0),
  }

  expect child(edit register, parents, :male, each(27, 56)) fails :wrong_age
  id = child(edit register, parents, :male, each(28, 55))
  expect register.person(id).parents == parents
  expect register.person(parents.mother).children == [id]
  expect register.person(parents.father).children == [id]
}

test "the father's ages are his own" {
  var register = Register(Customs { fathers: Ages { youngest: 25, oldest: 30 } }, 100)
  parents = strangers(edit register, 0)
  expect child(edit register, parents, :male, each(24, 31)) fails :wrong_age
  _ = child(edit register, parents, :male, each(25, 30))
}

test "no custom lets a child be as old as a parent" {
  any_age = Ages { youngest: -5, oldest: 99 }
  var register = Register(Customs { mothers: any_age, fathers: any_age }, 0)
  parents = strangers(edit register, 0)
  expect child(edit register, parents, :male, each(-1, 0)) fails :wrong_age
}

test "a child needs a living mother and a living father" {
  var register = Register(Customs {}, 20)
  parents = strangers(edit register, 0)
  swapped = Parents { mother: parents.father, father: parents.mother }
  expect child(edit register, swapped, :male, 20) fails :wrong_sex
  register.record_death(each(parents.mother, parents.father))
  expect child(edit register, parents, :male, 20) fails :dead
}

test "nobody is born in a year that is still to come" {
  var register = Register(Customs {}, 20)
  expect founder(edit register, :male, 21) fails :not_born_yet
  register.begin_year()
  expect register.age(founder(edit register, :male, 21)) == 0
}

test "an orphan is adopted once, by a couple who are old enough" {
  var register = Register(Customs {}, 100)
  id = orphan(edit register, :female)
  too_young = strangers(edit register, 83)
  old_enough = strangers(edit register, 82)
  expect register.adopt(id, too_young) fails :wrong_age
  register.adopt(id, old_enough)
  expect register.person(id).adoption == Adoption { parents: old_enough, year: 100 }
  expect register.person(old_enough.father).children == [id]
  expect register.person(id).all_parents(:birth).size == 2
  expect register.person(id).all_parents(:birth_and_adoption).size == 4
  expect register.adopt(id, old_enough) fails :not_adoptable
}

test "a child with a living parent isn't adopted" {
  var register = Register(Customs {}, 20)
  parents = strangers(edit register, 0)
  id = child(edit register, parents, :male, 20)
  register.record_death(each(parents.mother, parents.father))
  others = strangers(edit register, 0)
  expect register.adopt(id, others) fails :not_adoptable
}

test "an orphan who has come of age isn't adopted" {
  var register = Register(Customs {}, 100)
  id = orphan(edit register, :male)
  for _ in 0..15 { register.begin_year() }
  expect register.is_adoptable(id)
  register.begin_year()
  expect not register.is_adoptable(id)
}
