// How people get their names.
import ./customs { ChildSurname, NamingCustoms, Suffixes }
import ./dice { happens, one_of }
import ./register { Register }
import ./tree { Name, Parents, PersonId, Sex }

pub fn name_child(register: Register, parents: Parents, sex: Sex, draw: fn() -> u64) -> Name {
  Name(choose_given_name(register, parents, sex, draw), surname_from(register, parents, sex))
}

pub fn name_outsider(customs: NamingCustoms, sex: Sex, draw: fn() -> u64) -> Name {
  Name(one_of(customs.given_names(sex), draw), one_of(customs.outsider_surnames, draw))
}

// A living sibling's name is used again only if there's no other.
fn choose_given_name(register: Register, parents: Parents, sex: Sex, draw: fn() -> u64) -> Text {
  customs = register.customs.naming
  siblings = register.person(parents.mother).children + register.person(parents.father).children
  living = siblings.filter(id => register.person(id).is_alive())
  in_use = living.map(id => register.person(id).name.given)
  if happens(customs.namesake_chance, draw) {
    for elder in namesakes(register, parents, sex) {
      given = register.person(elder).name.given
      if not in_use.has(given) { return given }
    }
  }

  // The list may have thousands of names, so these are borrowed and not copied.
  names = customs.given_names(sex)
  var unused = List<Str>()
  for given in names {
    if not in_use.has(given) { unused.push(given) }
  }

  if unused.is_empty() { one_of(names, draw) } else { one_of(unused, draw) }
}

// The elders of the child's own sex, in the order that they're honored: the father's parent, the
// mother's parent, and then the child's own.
fn namesakes(register: Register, parents: Parents, sex: Sex) -> List<PersonId> {
  couples = [
    register.person(parents.father).parents,
    register.person(parents.mother).parents,
    some(parents),
  ]
  couples.filter_map(couple => if sex is :female { couple?.mother } else { couple?.father })
}

fn surname_from(register: Register, parents: Parents, sex: Sex) -> Text {
  mother = register.person(parents.mother).name
  father = register.person(parents.father).name
  match register.customs.naming.child_surname {
    :fathers => father.own_surname
    :mothers => mother.own_surname
    :both => [father.own_surname.cut('-').0, mother.own_surname.cut('-').0]
      .filter(part => not part.is_empty())
      .join("-")
    :patronymic(suffixes) => father.given + suffix(suffixes, sex)
    :matronymic(suffixes) => mother.given + suffix(suffixes, sex)
  }
}

fn suffix(suffixes: Suffixes, sex: Sex) -> Str {
  if sex is :female { suffixes.daughter } else { suffixes.son }
}

pub fn share_surname(edit register: Register, woman: PersonId, man: PersonId) {
  (taker, giver) = match register.customs.naming.partner_surname {
    :each_keeps_own => return
    :wife_takes_his => (woman, man)
    :husband_takes_hers => (man, woman)
  }

  surname = register.person(giver).name.own_surname
  register.set_surnames(taker, surname, own_surname: register.person(taker).name.own_surname)
}

pub fn resume_own_surname(edit register: Register, id: PersonId) {
  own_surname = register.person(id).name.own_surname
  register.set_surnames(id, own_surname, own_surname)
}

pub fn take_adoptive_surname(edit register: Register, id: PersonId, parents: Parents) {
  surname = surname_from(register, parents, register.person(id).sex)
  register.set_surnames(id, surname, surname)
}
