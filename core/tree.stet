// People, and the links between them.

pub type PersonId = index of Tree.people
pub type PartnershipId = index of Tree.partnerships
pub type Sex = female | male

pub fn Sex.opposite(self) -> Sex {
  if self is :female { :male } else { :female }
}

pub data Parents { mother: PersonId, father: PersonId }
pub data Adoption { parents: Parents, year: Int }

// Which links from child to parent to follow.
pub type Ties = birth | birth_and_adoption

pub data Name {
  given: Text,
  // The surname that they go by, which may be a partner's.
  surname: Text,
  // The one from their parents, by birth or adoption. It's the one that they pass on.
  own_surname: Text,
  birth_surname: Text,
}

pub fn Name.new(given: Str, surname: Str) -> Name {
  Name { given, surname, own_surname: surname, birth_surname: surname }
}

Name is Shown {
  fn text(self) -> Text {
    if @surname.is_empty() { @given } else { "{@given} {@surname}" }
  }
}

pub data Person {
  id: PersonId,
  name: Name,
  sex: Sex,
  born: Int,
  died: Int? = none,
  // This is none for someone whose parents aren't in the population.
  parents: Parents? = none,
  adoption: Adoption? = none,
  // Children by birth and by adoption, in the order they were recorded.
  children: List<PersonId> = [],
  // Earliest first. Only the last can still be going on.
  partnerships: List<PartnershipId> = [],
}

pub fn Person.is_alive(self) -> Bool { @died is none }

pub fn Person.was_born_to(self, parent: PersonId) -> Bool {
  @parents is some(parents) and (parent == parents.mother or parent == parents.father)
}

pub fn Person.all_parents(self, ties: Ties) -> List<PersonId> {
  claim every parent: PersonId { result.has(parent) == @is_child_of(parent, ties) }

  var found = List<PersonId>()
  if @parents is some(parents) { found.extend([parents.mother, parents.father]) }
  if ties is :birth_and_adoption and @adoption is some(adoption) {
    found.extend([adoption.parents.mother, adoption.parents.father])
  }

  found
}

pub type Parting = death | separation
pub data Ending { year: Int, cause: Parting }
pub data Partnership { woman: PersonId, man: PersonId, began: Int, ended: Ending? = none }

pub fn Partnership.partner_of(self, id: PersonId) -> PersonId {
  if id == @woman { @man } else { @woman }
}

// Whether this is going on now, between these two in either order.
pub spec fn Partnership.joins(self, a: PersonId, b: PersonId) -> Bool {
  @ended is none and ((@woman == a and @man == b) or (@woman == b and @man == a))
}

// Someone's time with a title or as head of a household. It lasts until the next tenure begins.
pub data Tenure {
  holder: PersonId,
  since: Int,
  // Whether they came by a grant. That's never so for a title's first holder, or a household's
  // head.
  is_granted: Bool = false,
}

// Everyone who has lived and every partnership, in the order they were recorded.
pub data Tree { people: List<Person> = [], partnerships: List<Partnership> = [] }

pub fn Tree.current_partnership(self, id: PersonId) -> PartnershipId? {
  latest = try @people[id].partnerships.last()
  if @partnerships[latest].ended is none { latest } else { none }
}

pub fn Tree.partner(self, id: PersonId) -> PersonId? {
  @partnerships[try @current_partnership(id)].partner_of(id)
}

pub spec fn Tree.has(self, id: PersonId) -> Bool { Int(id) < @people.size }

pub spec fn Tree.is_living(self, id: PersonId) -> Bool { @has(id) and @people[id].died is none }

pub spec fn Person.is_child_of(self, parent: PersonId, ties: Ties) -> Bool {
  (@parents is some(parents) and (parent == parents.mother or parent == parents.father))
    or (ties is :birth_and_adoption
      and @adoption is some(adoption)
      and (parent == adoption.parents.mother or parent == adoption.parents.father))
}

// Every parent is in the tree, and was born in an earlier year than their child.
pub spec fn Tree.is_ordered(self) -> Bool {
  every person in @people {
    every parent: PersonId {
      if person.is_child_of(parent, :birth_and_adoption) {
        @has(parent) and @people[parent].born < person.born
      }
    }
  }
}

// Whether `elder` is `start`, or is reached from them by going up at most this many generations.
pub spec fn Tree.reaches(
  self,
  start: PersonId,
  elder: PersonId,
  generations: Int,
  ties: Ties,
) -> Bool {
  decreases max(generations, 0)

  start == elder
    or (generations > 0 and any child: PersonId {
      @has(child)
        and @people[child].is_child_of(elder, ties)
        and @reaches(start, child, generations - 1, ties)
    })
}

pub proof fn ancestors_are_older(
  tree: Tree,
  start: PersonId,
  elder: PersonId,
  generations: Int,
  ties: Ties,
) {
  require tree.is_ordered() and tree.has(start) and tree.reaches(start, elder, generations, ties)
  claim tree.has(elder)
  claim start == elder or tree.people[elder].born < tree.people[start].born
  decreases max(generations, 0)

  if generations > 0 {
    prove every child: PersonId {
      if tree.reaches(start, child, generations - 1, ties) {
        tree.has(child) and tree.people[child].born <= tree.people[start].born
      }
    } by {
      ancestors_are_older(tree, start, child, generations - 1, ties)
    }
  }
}
