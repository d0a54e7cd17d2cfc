// The register of births, partnerships, adoptions and deaths. Every change to the family tree goes
// through here, and is refused if it would break a custom. So the code that makes the random
// choices can't break one.
import ./customs { Ages, Customs, PartnerCustoms }
import ./kinship { are_within, descendants, descends, is_descendant, is_kin_within }
import ./past
import ./refusal { Refusal }
import ./tree {
  Adoption, Ending, Name, Parents, Partnership, PartnershipId, Person, PersonId, Sex, Ties, Tree,
}

part proofs/register

pub type Register {
  pub readonly customs: Customs,
  pub readonly year: Int,
  pub readonly tree: Tree = Tree {},
}
  claim @tree.is_ordered()
  claim every person in @tree.people { person.born <= @year }
  claim every person in @tree.people { is_lawful_birth(@tree, @customs, person) }
  claim every at, person in @tree.people { Int(person.id) == at }
  claim lists_every_child(@tree)
  claim lists_only_children(@tree)
  claim lists_every_partnership(@tree)
  claim lists_only_partnerships(@tree)
  claim every couple in @tree.partnerships { has_possible_dates(@tree, couple, @year) }
  claim has_no_overlaps(@tree.partnerships)
  claim has_no_forbidden_kin(@tree, @customs.partners)
  claim every method { past.keeps_tree(old @tree, @tree, old @year) }

// A child has a mother and a father, who were alive and of the allowed ages in the year of birth.
pub spec fn is_lawful_birth(tree: Tree, customs: Customs, child: Person) -> Bool {
  if child.parents is some(parents) {
    could_be_parent(tree, parents.mother, :female, customs.mothers, child.born)
      and could_be_parent(tree, parents.father, :male, customs.fathers, child.born)
  }
}

pub spec fn could_be_parent(tree: Tree, id: PersonId, sex: Sex, ages: Ages, year: Int) -> Bool {
  tree.has(id)
    and tree.people[id].sex == sex
    and max(ages.youngest, 1) <= year - tree.people[id].born <= ages.oldest
    and (tree.people[id].died else year) >= year
}

pub spec fn are_forbidden_kin(
  tree: Tree,
  customs: PartnerCustoms,
  a: PersonId,
  b: PersonId,
) -> Bool {
  are_within(tree, a, b, customs.forbidden_degree, customs.ties)
    or descends(tree, a, b)
    or descends(tree, b, a)
}

// This is about the tree as it is now, so it covers adoptions that came after a partnership.
pub spec fn has_no_forbidden_kin(tree: Tree, customs: PartnerCustoms) -> Bool {
  every couple in tree.partnerships {
    not are_forbidden_kin(tree, customs, couple.woman, couple.man)
  }
}

pub spec fn lists_every_child(tree: Tree) -> Bool {
  every id: PersonId {
    every parent: PersonId {
      if tree.has(id)
          and tree.has(parent)
          and tree.people[id].is_child_of(parent, :birth_and_adoption) {
        tree.people[parent].children.has(id)
      }
    }
  }
}

// Whoever is listed as someone's child is their child, and is listed once.
pub spec fn lists_only_children(tree: Tree) -> Bool {
  every parent in tree.people {
    every id in parent.children {
      tree.has(id)
        and tree.people[id].is_child_of(parent.id, :birth_and_adoption)
        and parent.children.count_of(id) == 1
    }
  }
}

pub spec fn lists_every_partnership(tree: Tree) -> Bool {
  every at, couple in tree.partnerships {
    is_listed(tree, at, couple, couple.woman, :female)
      and is_listed(tree, at, couple, couple.man, :male)
  }
}

// A partnership that's still going on is the latest of someone who is alive.
pub spec fn is_listed(tree: Tree, at: Int, couple: Partnership, id: PersonId, sex: Sex) -> Bool {
  if not tree.has(id) { return false }
  person = tree.people[id]
  latest = person.partnerships.last() else return false
  person.sex == sex
    and (any own in person.partnerships { Int(own) == at })
    and (couple.ended is not none or (person.died is none and Int(latest) == at))
}

// Whatever is listed as someone's partnership is theirs, and is listed once, earliest first.
pub spec fn lists_only_partnerships(tree: Tree) -> Bool {
  every person in tree.people {
    every at, id in person.partnerships {
      tree.partnerships.get(Int(id)) is some(couple)
        and (couple.woman == person.id or couple.man == person.id)
        and (at == 0 or person.partnerships[at - 1] < id)
    }
  }
}

// A partnership has no date in the future, and ends no later than either partner's death.
pub spec fn has_possible_dates(tree: Tree, couple: Partnership, year: Int) -> Bool {
  until = couple.ended?.year else year
  couple.began <= until <= year
    and until <= (tree.people.get(Int(couple.woman))?.died else year)
    and until <= (tree.people.get(Int(couple.man))?.died else year)
}

// Of two partnerships with someone in common, the first had ended when the second began.
pub spec fn has_no_overlaps(all: [Partnership]) -> Bool {
  every j in 0..all.size {
    every i in 0..j {
      if all[i].woman == all[j].woman or all[i].man == all[j].man {
        all[i].ended is some(end) and end.year <= all[j].began
      }
    }
  }
}

// Whether someone may be added now, with this year of birth and these parents.
pub spec fn Register.allows_birth(self, born: Int, parents: Parents?) -> Bool {
  born <= @year
    and if parents is some(couple) {
      @tree.is_living(couple.mother)
        and @tree.is_living(couple.father)
        and could_be_parent(@tree, couple.mother, :female, @customs.mothers, born)
        and could_be_parent(@tree, couple.father, :male, @customs.fathers, born)
    }
}

// Whether these two may become partners now.
pub spec fn Register.allows_couple(self, woman: PersonId, man: PersonId) -> Bool {
  @may_take_partner(woman, :female, @customs.partners.women)
    and @may_take_partner(man, :male, @customs.partners.men)
    and (@tree.people[woman].born - @tree.people[man].born).abs()
      <= @customs.partners.largest_age_gap
    and not are_forbidden_kin(@tree, @customs.partners, woman, man)
}

pub spec fn Register.may_take_partner(self, id: PersonId, sex: Sex, ages: Ages) -> Bool {
  if not @tree.is_living(id) { return false }
  person = @tree.people[id]
  person.sex == sex
    and ages.youngest <= @year - person.born <= ages.oldest
    and (@customs.partners.most_in_a_life is not some(most) or person.partnerships.size < most)
    and if person.partnerships.last() is some(latest) {
      @tree.partnerships.get(Int(latest))?.ended is some(end)
        and end.year + @customs.partners.years_between <= @year
    }
}

// Whether these two may adopt this person now.
pub spec fn Register.allows_adoption(self, id: PersonId, parents: Parents) -> Bool {
  if not @tree.is_living(id) { return false }
  person = @tree.people[id]
  adopted = Person { ..person, adoption: Adoption { parents, year: @year } }
  person.adoption is none
    and @may_adopt(parents.mother, :female, person)
    and @may_adopt(parents.father, :male, person)
    and has_no_forbidden_kin(
      Tree { ..@tree, people: @tree.people.with_item_at(Int(id), adopted) },
      @customs.partners,
    )
}

pub spec fn Register.may_adopt(self, id: PersonId, sex: Sex, person: Person) -> Bool {
  @tree.is_living(id)
    and @tree.people[id].sex == sex
    and @year - @tree.people[id].born >= @customs.adult_age
    and person.born - @tree.people[id].born >= max(@customs.adoption.least_age_gap, 1)
    and not person.is_child_of(id, :birth)
}

// A minor who has a living adopter may only follow or join one of their adopters.
pub spec fn Register.may_move_with(self, id: PersonId, other: PersonId) -> Bool {
  if not @tree.has(id) { return true }
  person = @tree.people[id]
  adopters = person.adoption?.parents else return true
  @year - person.born >= @customs.adult_age
    or not (@tree.is_living(adopters.mother) or @tree.is_living(adopters.father))
    or other == adopters.mother
    or other == adopters.father
}

pub fn Register.new(take customs: Customs, year: Int) -> Register { Register { customs, year } }

pub fn Register.person(self, id: PersonId) -> read Person { @tree.people[id] }

pub fn Register.age(self, id: PersonId) -> Int { @year - id.born }

pub fn Register.is_adult(self, id: PersonId) -> Bool { @age(id) >= @customs.adult_age }

// Of two born in one year, the first recorded is the elder.
pub fn Register.eldest(self, people: [PersonId]) -> PersonId? {
  people.min_by(id => (@person(id).born, Int(id)))
}

// Whether this is a minor who has never had a partner or a child.
pub fn Register.is_dependent(self, id: PersonId) -> Bool {
  not @is_adult(id) and @person(id).partnerships.is_empty() and @person(id).children.is_empty()
}

// Whether this person counts as the adult at home. A minor who has had a partner or a child does.
pub fn Register.can_care_for_children(self, id: PersonId) -> Bool {
  @person(id).is_alive() and not @is_dependent(id)
}

// Returns the parents who count in deciding where this person lives. While either adopter is alive,
// a minor's birth parents don't.
pub fn Register.acting_parents(self, id: PersonId) -> List<PersonId> {
  claim every parent in result { @may_move_with(id, parent) }

  person = @person(id)
  if not @is_adult(id) and person.adoption?.parents is some(couple) {
    adopters: List<PersonId> = [couple.mother, couple.father]
    if adopters.any(adopter => @person(adopter).is_alive()) { return adopters }
  }

  person.all_parents(:birth_and_adoption)
}

pub fn Register.begin_year(edit self) { @year += 1 }

fn Register.couple_refusal(self, woman: PersonId, man: PersonId) -> Refusal? {
  if @person(woman).sex != :female or @person(man).sex != :male { return :wrong_sex }
  if @person(woman).is_alive() and @person(man).is_alive() { none } else { :dead }
}

// Says why these two can't have a child who was born in that year, if they can't.
pub fn Register.birth_refusal(self, parents: Parents, born: Int) -> Refusal? {
  if @couple_refusal(parents.mother, parents.father) is some(refusal) { return refusal }
  mother = @person(parents.mother)
  father = @person(parents.father)
  is_allowed = born > max(mother.born, father.born)
    and @customs.mothers.has(born - mother.born)
    and @customs.fathers.has(born - father.born)
  if is_allowed { none } else { :wrong_age }
}

pub fn Register.add_person(
  edit self,
  take name: Name,
  sex: Sex,
  born: Int,
  parents: Parents?,
) -> PersonId fails Refusal {
  claim if fails { identical(self, old self) }
  claim succeeds == (old self).allows_birth(born, parents)
  claim if succeeds {
    Int(result) == old @tree.people.size
      and @tree.people[Int(result)..] == [Person { id: result, name: old name, sex, born, parents }]
  }

  if born > @year { fail :not_born_yet }
  if parents is some(couple) and @birth_refusal(couple, born) is some(refusal) { fail refusal }

  id = PersonId(@tree.people.size)
  @tree.people.push(Person { id, name, sex, born, parents })
  if parents is some(couple) {
    @tree.people[couple.mother].children.push(id)
    @tree.people[couple.father].children.push(id)
  }

  proof kinship_is_kept(old @tree, @tree, [], @customs.partners)
  id
}

// A given name and a surname at birth never change.
pub fn Register.set_surnames(edit self, id: PersonId, take surname: Text, take own_surname: Text) {
  @tree.people[id].name.surname = surname
  @tree.people[id].name.own_surname = own_surname
  proof kinship_is_kept(old @tree, @tree, [], @customs.partners)
}

pub fn Register.record_death(edit self, id: PersonId) {
  require @person(id).is_alive()

  if @tree.current_partnership(id) is some(current) {
    @tree.partnerships[current].ended = Ending { year: @year, cause: :death }
  }

  @tree.people[id].died = @year
  proof kinship_is_kept(old @tree, @tree, [], @customs.partners)
}

// Whether this is a living minor who has lost both parents, and has no other family.
pub fn Register.is_adoptable_by_chance(self, id: PersonId) -> Bool {
  child = @person(id)
  parents = child.parents else return false
  is_orphan = not @person(parents.mother).is_alive() and not @person(parents.father).is_alive()
  is_orphan and child.is_alive() and @is_dependent(id) and child.adoption is none
}

// Says why these two can't adopt this person, if they can't. `adopt` also looks at the partnerships
// of the person and their descendants, of which a dependent has none.
pub fn Register.adoption_refusal(self, id: PersonId, parents: Parents) -> Refusal? {
  person = @person(id)
  if not person.is_alive() { return :dead }
  if person.adoption is not none { return :already_adopted }
  if person.was_born_to(parents.mother) or person.was_born_to(parents.father) { return :own_child }
  if @couple_refusal(parents.mother, parents.father) is some(refusal) { return refusal }
  gap = person.born - max(@person(parents.mother).born, @person(parents.father).born)
  are_adults = @is_adult(parents.mother) and @is_adult(parents.father)
  if are_adults and gap > 0 and gap >= @customs.adoption.least_age_gap { none } else { :wrong_age }
}

pub fn Register.adopt(edit self, id: PersonId, parents: Parents) fails Refusal {
  claim if fails { identical(self, old self) }
  claim succeeds == (old self).allows_adoption(id, parents)
  claim if succeeds {
    @tree.people[id].adoption == Adoption { parents, year: @year }
  }

  if @adoption_refusal(id, parents) is some(refusal) { fail refusal }

  // Only these gain ancestors. Their partnerships are judged with the adoption in place.
  family = descendants(@tree, id)
  @tree.people[id].adoption = Adoption { parents, year: @year }
  if has_too_close_partner(@tree, @customs.partners, family) {
    @tree.people[id].adoption = none
    fail :makes_partners_kin
  }

  spec judged = @tree
  proof kinship_is_kept(old @tree, judged, family, @customs.partners)
  @tree.people[parents.mother].children.push(id)
  @tree.people[parents.father].children.push(id)
  proof kinship_is_kept(judged, @tree, [], @customs.partners)
}

// Unlike the user's adoptions, those by chance are only ever of orphans.
pub fn Register.adopt_by_chance(edit self, id: PersonId, parents: Parents) fails Refusal {
  if not @is_adoptable_by_chance(id) { fail :not_adoptable }
  @adopt(id, parents)
}

// Whether any of these people has, or once had, a partner who is forbidden kin.
fn has_too_close_partner(tree: Tree, customs: PartnerCustoms, people: [PersonId]) -> Bool {
  proved require tree.is_ordered()
  claim result == any id in people {
    tree.has(id) and any own in tree.people[id].partnerships {
      tree.partnerships.get(Int(own)) is some(couple)
        and are_forbidden_kin(tree, customs, couple.woman, couple.man)
    }
  }

  for id in people {
    for own in tree.people[id].partnerships {
      couple = tree.partnerships[own]
      if is_too_close(tree, customs, couple.woman, couple.man) { return true }
    }
  }

  false
}

// Says why this person can't take any partner this year, if they can't.
fn Register.single_refusal(self, id: PersonId) -> Refusal? {
  person = @person(id)
  customs = @customs.partners
  if not person.is_alive() { return :dead }
  if not customs.ages(person.sex).has(@age(id)) { return :wrong_age }
  if customs.most_in_a_life is some(most) and person.partnerships.size >= most { return :not_free }
  latest = person.partnerships.last() else return none
  ended = @tree.partnerships[latest].ended else return :not_free
  if @year - ended.year < customs.years_between { :not_free } else { none }
}

pub fn Register.is_free(self, id: PersonId) -> Bool { @single_refusal(id) is none }

pub fn Register.are_too_close(self, a: PersonId, b: PersonId) -> Bool {
  claim result == are_forbidden_kin(@tree, @customs.partners, a, b)

  is_too_close(@tree, @customs.partners, a, b)
}

fn is_too_close(tree: Tree, customs: PartnerCustoms, a: PersonId, b: PersonId) -> Bool {
  proved require tree.is_ordered()
  claim result == are_forbidden_kin(tree, customs, a, b)

  is_kin_within(tree, a, b, customs.forbidden_degree, customs.ties)
    or is_descendant(tree, a, b)
    or is_descendant(tree, b, a)
}

pub fn Register.partnership_refusal(self, woman: PersonId, man: PersonId) -> Refusal? {
  if @couple_refusal(woman, man) is some(refusal) { return refusal }
  if @single_refusal(woman) is some(refusal) { return refusal }
  if @single_refusal(man) is some(refusal) { return refusal }
  if (woman.born - man.born).abs() > @customs.partners.largest_age_gap { return :age_gap }
  if @are_too_close(woman, man) { :too_close } else { none }
}

pub fn Register.unite(edit self, woman: PersonId, man: PersonId) -> PartnershipId fails Refusal {
  claim if fails { identical(self, old self) }
  claim succeeds == (old self).allows_couple(woman, man)

  if @partnership_refusal(woman, man) is some(refusal) { fail refusal }
  id = PartnershipId(@tree.partnerships.size)
  @tree.partnerships.push(Partnership { woman, man, began: @year })
  @tree.people[woman].partnerships.push(id)
  @tree.people[man].partnerships.push(id)
  proof couple_is_kept(old @tree, @tree, [], @customs.partners, woman, man)
  proof kinship_is_kept(old @tree, @tree, [], @customs.partners)
  id
}

pub fn Register.separate(edit self, id: PartnershipId) {
  require @tree.partnerships[id].ended is none

  @tree.partnerships[id].ended = Ending { year: @year, cause: :separation }
  proof kinship_is_kept(old @tree, @tree, [], @customs.partners)
}
