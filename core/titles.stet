// Titles, and how they change hands.
import ../families { TitleId }
import ./customs { Succession }
import ./ranking { is_eligible, is_heir, is_in_order }
import ./register { Register }
import ./succession { declared_order, first_eligible, has_died_out, is_claimant, may_hold }
import ./tree { PersonId, Tenure, Tree }

pub data Title {
  id: TitleId,
  name: Text,
  succession: Succession,
  // Everyone who has held it, earliest first.
  tenures: List<Tenure>,
  extinct_in: Int? = none,
  // Everyone who has been barred from it, living or dead.
  barred: Set<PersonId> = Set(),
} where tenures.size > 0

pub fn Title.first_holder(self) -> PersonId {
  claim result == @tenures.first()?.holder

  @tenures[0].holder
}

// Returns the person whose descendants the declared order ranks. That's whoever was last granted
// the title, or else its first holder.
pub fn Title.root(self) -> PersonId {
  claim any at in 0..@tenures.size {
    @tenures[at].holder == result
      and (at == 0 or @tenures[at].is_granted)
      and every later in at + 1..@tenures.size { not @tenures[later].is_granted }
  }

  @tenures.last_where(tenure => tenure.is_granted)?.holder else @first_holder()
}

// Returns none if the title is extinct.
pub fn Title.holder(self) -> PersonId? {
  claim (result is none) == (@extinct_in is not none)
  claim result is none or result == @tenures.last()?.holder

  if @extinct_in is none { @tenures[@tenures.size - 1].holder } else { none }
}

pub fn is_vacant(title: Title, register: Register) -> Bool {
  title.holder() is some(holder) and not may_hold(register, title.barred, holder)
}

// The line is every living claimant but the holder and the barred, each once and in the declared
// order. An extinct title has none.
pub spec fn is_line_of_succession(line: [PersonId], title: Title, tree: Tree) -> Bool {
  if title.extinct_in is not none { return line.is_empty() }
  root = title.root()
  holder = title.tenures[title.tenures.size - 1].holder
  is_in_order(tree, title.succession, root, line) and every id: PersonId {
    line.has(id)
      == (id != holder
        and is_eligible(tree, title.barred, id)
        and is_claimant(tree, title.succession, root, id))
  }
}

// Returns the living people who would inherit, next heir first.
pub fn line_of_succession(title: Title, register: Register) -> List<PersonId> {
  claim is_line_of_succession(result, title, register.tree)

  holder = title.holder() else return []
  order = declared_order(register, title.succession, title.root())
  order.filter(id => id != holder and may_hold(register, title.barred, id))
}

// A title stays as it is unless its holder has died or been barred. Then it goes to the first
// living person in the declared order who isn't barred, or is recorded as extinct.
pub spec fn is_handed_on(before: Title, after: Title, register: Register) -> Bool {
  if before.extinct_in is not none
      or is_eligible(register.tree, before.barred, before.tenures[before.tenures.size - 1].holder) {
    return after == before
  }

  root = before.root()
  holder = after.tenures[after.tenures.size - 1].holder
  after.id == before.id
    and after.name == before.name
    and after.succession == before.succession
    and after.barred == before.barred
    and if after.extinct_in is none {
      is_heir(register.tree, before.succession, root, before.barred, holder)
        and after.tenures == before.tenures + [Tenure { holder, since: register.year }]
    } else {
      has_died_out(register.tree, before.succession, root, before.barred)
        and after.extinct_in == register.year
        and after.tenures == before.tenures
    }
}

// This person joins the barred, and then the title is handed on if it was theirs.
pub spec fn is_barred_from(
  before: Title,
  after: Title,
  person: PersonId,
  register: Register,
) -> Bool {
  (every id: PersonId {
    after.barred.has(id) == (before.barred.has(id) or id == person)
  }) and is_handed_on(Title { ..before, barred: after.barred }, after, register)
}

pub fn fill_vacancy(edit title: Title, register: Register) {
  require is_vacant(title, register)
  claim is_handed_on(old title, title, register)

  // Whatever the order, no title is held by the dead or the barred, or dies out while anyone else
  // has a claim.
  claim if title.holder() is some(holder) {
    is_eligible(register.tree, title.barred, holder)
  } else {
    has_died_out(register.tree, title.succession, title.root(), title.barred)
  }

  if first_eligible(register, title.succession, title.root(), title.barred) is some(heir) {
    title.tenures.push(Tenure { holder: heir, since: register.year })
  } else {
    title.extinct_in = register.year
  }
}
