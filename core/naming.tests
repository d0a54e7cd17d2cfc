import ./customs { Customs }
import ./helpers { orphan }

// Eve Moor and Tom Vale-Ash. His parents are Gwen and Hal.
fn couple(naming: NamingCustoms) -> (Register, Parents) {
  var register = Register(Customs { naming }, 40)
  gwen = register.add_person(Name("Gwen", "Ash"), :female, 0, none)
  hal = register.add_person(Name("Hal", "Vale"), :male, 0, none)
  father =
    register.add_person(Name("Tom", "Vale-Ash"), :male, 20, Parents { mother: gwen, father: hal })
  mother = register.add_person(Name("Eve", "Moor"), :female, 20, none)
  (register, Parents { mother, father })
}

fn surname(child_surname: ChildSurname, sex: Sex) -> Text {
  (register, parents) = couple(NamingCustoms { child_surname })
  name_child(register, parents, sex, () => 0).surname
}

const norse = Suffixes { daughter: "sdottir", son: "sson" }

expect surname(:fathers, :female) == "Vale-Ash"
expect surname(:mothers, :male) == "Moor"
expect surname(:both, :male) == "Vale-Moor"
expect surname(:patronymic(norse), :female) == "Tomsdottir"
expect surname(:matronymic(norse), :male) == "Evesson"

fn next_son(edit register: Register, parents: Parents) -> Text {
  name = name_child(register, parents, :male, () => 0)
  _ = register.add_person(name, :male, 40, parents)
  name.given
}

test "sons are named after elders and then from the list, and repeat a name only when they must" {
  var (register, parents) = couple(NamingCustoms { namesake_chance: 1.0, male_names: ["Al", "Bo"] })
  expect List.filled_by(5, _ => next_son(edit register, parents))
    == ["Hal", "Tom", "Al", "Bo", "Al"]
  register.record_death(register.person(parents.mother).children[0])
  expect next_son(edit register, parents) == "Hal"
}

test "a son is named after his mother's father once his father's father has a living namesake" {
  var (register, first) = couple(NamingCustoms { namesake_chance: 1.0 })
  elders = Parents {
    mother: register.add_person(Name("Joan", "Holt"), :female, 0, none),
    father: register.add_person(Name("Ivo", "Holt"), :male, 0, none),
  }

  second = Parents {
    ..first,
    mother: register.add_person(Name("Una", "Holt"), :female, 20, elders),
  }

  // The first son has another mother, and his name is still taken.
  expect next_son(edit register, first) == "Hal"
  expect next_son(edit register, second) == "Ivo"
}

test "a surname that was taken from one partner goes neither to a child nor to the next partner" {
  var (register, parents) = couple(NamingCustoms { partner_surname: :wife_takes_his })
  register.set_surnames(parents.father, "Taken", own_surname: "Vale")
  share_surname(edit register, parents.mother, parents.father)
  expect register.person(parents.mother).name.surname == "Vale"
  expect name_child(register, parents, :male, () => 0).surname == "Vale"
}

test "a wife who takes her husband's surname still passes on her own, and can go back to it" {
  var (register, parents) =
    couple(NamingCustoms { partner_surname: :wife_takes_his, child_surname: :mothers })
  share_surname(edit register, parents.mother, parents.father)
  expect "{register.person(parents.mother).name}" == "Eve Vale-Ash"
  expect name_child(register, parents, :female, () => 0).surname == "Moor"
  resume_own_surname(edit register, parents.mother)
  expect "{register.person(parents.mother).name}" == "Eve Moor"
}

test "a husband can take his wife's surname" {
  var (register, parents) = couple(NamingCustoms { partner_surname: :husband_takes_hers })
  share_surname(edit register, parents.mother, parents.father)
  expect "{register.person(parents.father).name}" == "Tom Moor"
}

test "an adopted child takes the new family's surname, and the old one stays on record" {
  var (register, parents) = couple(NamingCustoms {})
  id = orphan(edit register, :male)
  take_adoptive_surname(edit register, id, parents)
  expect register.person(id).name == Name { ..Name("Child", "Vale-Ash"), birth_surname: "" }
}

expect "{Name("Ada", "")}" == "Ada"
