// Titles, and how they change hands.
import ./customs { Succession }
import ./register { Register }
import ./succession { declared_order, has_claim }
import ./tree { PersonId, Tenure }

pub data Title {
  name: Text,
  succession: Succession,
  // Everyone who has held it, earliest first.
  tenures: List<Tenure>,
  extinct_in: Int? = none,
} where tenures.size > 0

pub fn Title.first_holder(self) -> PersonId { @tenures[0].holder }

// Returns none if the title is extinct.
pub fn Title.holder(self) -> PersonId? {
  if @extinct_in is none { @tenures[@tenures.size - 1].holder } else { none }
}

pub fn is_vacant(title: Title, register: Register) -> Bool {
  title.holder() is some(holder) and not register.person(holder).is_alive()
}

// Returns the living people who would inherit, next heir first.
pub fn line_of_succession(title: Title, register: Register) -> List<PersonId> {
  holder = title.holder() else return []
  order = declared_order(register, title.succession, title.first_holder())
  order.filter(id => id != holder and register.person(id).is_alive())
}

pub fn fill_vacancy(edit title: Title, register: Register) {
  spec tree = register.tree
  spec first = (old title).tenures[0].holder
  spec order = declared_order(register, (old title).succession, first)

  require is_vacant(title, register)
  claim match order.find_where(id => tree.is_living(id)) {
    some(at) => title == Title {
      ..old title,
      tenures: old title.tenures + [Tenure { holder: order[at], since: register.year }],
    }
    none => title == Title { ..old title, extinct_in: register.year }
  }

  // Whatever the order, no title is held by the dead, or dies out while someone with a claim lives.
  claim if title.holder() is some(holder) { tree.is_living(holder) }

  claim if title.extinct_in is not none {
    every id: PersonId {
      every generations: Size {
        if has_claim(tree, title.succession, first, id, generations) { not tree.is_living(id) }
      }
    }
  }

  claimants = declared_order(register, title.succession, title.first_holder())
  if claimants.first_where(id => register.person(id).is_alive()) is some(heir) {
    title.tenures.push(Tenure { holder: heir, since: register.year })
  } else {
    title.extinct_in = register.year
  }
}
