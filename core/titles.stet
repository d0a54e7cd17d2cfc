// Titles, and how they change hands.
import ./customs { Succession }
import ./register { Register }
import ./succession { declared_order, first_living, has_died_out }
import ./tree { PersonId, Tenure }

pub data Title {
  name: Text,
  succession: Succession,
  // Everyone who has held it, earliest first.
  tenures: List<Tenure>,
  extinct_in: Int? = none,
} where tenures.size > 0

pub fn Title.first_holder(self) -> PersonId { @tenures[0].holder }

// Returns none if the title is extinct.
pub fn Title.holder(self) -> PersonId? {
  if @extinct_in is none { @tenures[@tenures.size - 1].holder } else { none }
}

pub fn is_vacant(title: Title, register: Register) -> Bool {
  title.holder() is some(holder) and not register.person(holder).is_alive()
}

// Returns the living people who would inherit, next heir first.
pub fn line_of_succession(title: Title, register: Register) -> List<PersonId> {
  holder = title.holder() else return []
  order = declared_order(register, title.succession, title.first_holder())
  order.filter(id => id != holder and register.person(id).is_alive())
}

// A title stays as it is unless its holder has died. Then it goes to the first living person in the
// declared order, or is recorded as extinct.
pub spec fn is_handed_on(before: Title, after: Title, register: Register) -> Bool {
  if before.extinct_in is not none
      or register.tree.is_living(before.tenures[before.tenures.size - 1].holder) {
    return after == before
  }

  if declared_order(register, before.succession, before.tenures[0].holder) returns order {
    after.name == before.name
      and after.succession == before.succession
      and match order.first_where(id => register.tree.is_living(id)) {
        some(holder) => after.extinct_in is none
          and after.tenures == before.tenures + [Tenure { holder, since: register.year }]
        none => after.extinct_in == register.year and after.tenures == before.tenures
      }
  }
}

pub fn fill_vacancy(edit title: Title, register: Register) {
  require is_vacant(title, register)
  claim is_handed_on(old title, title, register)

  // Whatever the order, no title is held by the dead, or dies out while someone with a claim lives.
  claim if title.holder() is some(holder) {
    register.tree.is_living(holder)
  } else {
    has_died_out(register.tree, title.succession, title.first_holder())
  }

  if first_living(register, title.succession, title.first_holder()) is some(heir) {
    title.tenures.push(Tenure { holder: heir, since: register.year })
  } else {
    title.extinct_in = register.year
  }
}
