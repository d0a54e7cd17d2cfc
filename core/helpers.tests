// Short ways to build a family in a test.
import ./register { Register }
import ./tree { Name, Parents, PersonId, Sex }

pub fn founder(edit register: Register, sex: Sex, born: Int) -> PersonId {
  register.add_person(Name("Founder", ""), sex, born, none)
}

pub fn child(edit register: Register, parents: Parents, sex: Sex, born: Int) -> PersonId {
  register.add_person(Name("Child", ""), sex, born, parents)
}

// Adds a woman and a man who are no kin to anyone.
pub fn strangers(edit register: Register, born: Int) -> Parents {
  Parents {
    mother: founder(edit register, :female, born),
    father: founder(edit register, :male, born),
  }
}

// Adds a newborn whose parents then die.
pub fn orphan(edit register: Register, sex: Sex) -> PersonId {
  parents = strangers(edit register, register.year - 20)
  id = child(edit register, parents, sex, register.year)
  register.record_death(parents.mother)
  register.record_death(parents.father)
  id
}
