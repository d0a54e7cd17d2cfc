// Slow, plain versions of the rules. They read only people's parents, dates and partnerships, and
// call none of the package's logic.
import families {
  Customs, Parents, PartnerCustoms, Partnership, Person, PersonId, Population, Rates, Refusal, Sex,
  Succession,
}

// Each parent, and whether the link is by adoption.
pub fn parents_of(person: Person) -> List<(PersonId, Bool)> {
  var found = List<(PersonId, Bool)>()
  if person.parents is some(couple) {
    found.extend([(couple.mother, false), (couple.father, false)])
  }

  if person.adoption?.parents is some(couple) {
    found.extend([(couple.mother, true), (couple.father, true)])
  }

  found
}

// The person and every ancestor, once for each line, with the length of that line.
pub fn lines_up(world: Population, id: PersonId, with_adoption: Bool) -> List<(PersonId, Int)> {
  var found: List<(PersonId, Int)> = [(id, 0)]
  for (parent, is_adoptive) in parents_of(world.person(id)) {
    if is_adoptive and not with_adoption { continue }
    for (elder, length) in lines_up(world, parent, with_adoption) {
      found.push((elder, length + 1))
    }
  }

  found
}

pub fn degree(world: Population, a: PersonId, b: PersonId, with_adoption: Bool) -> Int? {
  above_b = lines_up(world, b, with_adoption)
  var degrees = List<Int>()
  for (elder, up) in lines_up(world, a, with_adoption) {
    for (other, down) in above_b {
      if elder == other { degrees.push(up + down) }
    }
  }

  degrees.min()
}

// Whether this person's own adoption is on a line of this length up to the elder.
pub fn is_adopted_under(world: Population, id: PersonId, elder: PersonId, length: Int) -> Bool {
  adopters_of(world.person(id))
    .any(adopter => lines_up(world, adopter, true).has((elder, length - 1)))
}

// The couples who are the parents of an ancestor at this distance.
pub fn couples_above(
  world: Population,
  id: PersonId,
  distance: Int,
  with_adoption: Bool,
) -> Set<Parents> {
  var found = Set<Parents>()
  for (elder, length) in lines_up(world, id, with_adoption) {
    if length != distance { continue }
    if world.person(elder).parents is some(couple) { found.add(couple) }
    if with_adoption and world.person(elder).adoption?.parents is some(couple) { found.add(couple) }
  }

  found
}

pub fn may_have_child(world: Population, customs: Customs, parents: Parents, born: Int) -> Bool {
  mother = world.person(parents.mother)
  father = world.person(parents.father)
  (mother.sex is :female and mother.died is none and father.sex is :male and father.died is none)
    and max(customs.mothers.youngest, 1) <= born - mother.born <= customs.mothers.oldest
    and max(customs.fathers.youngest, 1) <= born - father.born <= customs.fathers.oldest
}

pub fn is_free(world: Population, customs: PartnerCustoms, person: Person) -> Bool {
  ages = if person.sex is :female { customs.women } else { customs.men }
  own = world.partnerships().filter(couple => couple.woman == person.id or couple.man == person.id)
  person.died is none
    and ages.youngest <= world.year() - person.born <= ages.oldest
    and (customs.most_in_a_life is not some(most) or own.size < most)
    and own.all(
      couple => couple.ended is some(end) and end.year + customs.years_between <= world.year()
    )
}

pub fn may_be_partners(
  world: Population,
  customs: PartnerCustoms,
  a: PersonId,
  b: PersonId,
) -> Bool {
  world.person(a).sex != world.person(b).sex
    and is_free(world, customs, world.person(a))
    and is_free(world, customs, world.person(b))
    and (world.person(a).born - world.person(b).born).abs() <= customs.largest_age_gap
    and lines_up(world, a, true).all(line => line.0 != b)
    and lines_up(world, b, true).all(line => line.0 != a)
    and (degree(world, a, b, customs.ties is :birth_and_adoption) is not some(found)
      or found > customs.forbidden_degree)
}

pub fn is_dependent(world: Population, customs: Customs, id: PersonId) -> Bool {
  person = world.person(id)
  world.year() - person.born < customs.adult_age
    and person.partnerships.is_empty()
    and person.children.is_empty()
}

// What `lines_up` would give if `adopted` were the child of `parents` too.
fn lines_if_adopted(
  world: Population,
  id: PersonId,
  adopted: PersonId,
  parents: Parents,
) -> List<(PersonId, Int)> {
  lines = lines_up(world, id, true)
  above = lines_up(world, parents.mother, true) + lines_up(world, parents.father, true)
  through = lines.filter(line => line.0 == adopted)
  lines + through.flat_map(line => above.map(((elder, length)) => (elder, line.1 + 1 + length)))
}

// Whether any partners, past or present, would be forbidden kin after this adoption.
fn makes_partners_kin(
  world: Population,
  customs: PartnerCustoms,
  id: PersonId,
  parents: Parents,
) -> Bool {
  world.partnerships().any(couple => {
    hers = lines_if_adopted(world, couple.woman, id, parents)
    his = lines_if_adopted(world, couple.man, id, parents)
    hers.any(line => line.0 == couple.man)
      or his.any(line => line.0 == couple.woman)
      or (customs.ties is :birth_and_adoption
        and hers.any(a => his.any(b => a.0 == b.0 and a.1 + b.1 <= customs.forbidden_degree)))
  })
}

// Why the user can't have this couple adopt this person, if they can't.
pub fn adoption_refusal(
  world: Population,
  customs: Customs,
  couple: Partnership,
  person: Person,
) -> Refusal? {
  adopters = [couple.woman, couple.man]
  if couple.ended is not none { return :already_ended }
  if person.died is not none { return :dead }
  if person.adoption is not none { return :already_adopted }
  if parents_of(person).any(link => adopters.has(link.0)) { return :own_child }
  for born in adopters.map(id => world.person(id).born) {
    if world.year() - born < customs.adult_age { return :wrong_age }
    if person.born - born < max(customs.adoption.least_age_gap, 1) { return :wrong_age }
  }

  parents = Parents { mother: couple.woman, father: couple.man }
  if makes_partners_kin(world, customs.partners, person.id, parents) {
    :makes_partners_kin
  } else {
    none
  }
}

pub fn adopters_of(person: Person) -> List<PersonId> {
  parents_of(person).filter(link => link.1).map(link => link.0)
}

pub fn living_adopters(world: Population, id: PersonId) -> List<PersonId> {
  adopters_of(world.person(id)).filter(adopter => world.person(adopter).died is none)
}

// The parents who count in deciding where a minor lives.
pub fn acting_parents(world: Population, child: PersonId) -> List<PersonId> {
  adopters = living_adopters(world, child)
  if adopters.is_empty() { parents_of(world.person(child)).map(link => link.0) } else { adopters }
}

// Who could take a child in: an adopter, or with none alive, the parents, siblings, grandparents,
// aunts and uncles.
pub fn possible_hosts(world: Population, customs: Customs, child: PersonId) -> List<PersonId> {
  adopters = living_adopters(world, child)
  if adopters.is_empty() {
    grown_kin(world, customs, acting_parents(world, child))
  } else {
    adopters
  }
}

// Those of these parents, of their parents, and of the children of either, who could take a child
// in.
fn grown_kin(world: Population, customs: Customs, parents: [PersonId]) -> List<PersonId> {
  elders = parents + parents.flat_map(id => parents_of(world.person(id))).map(link => link.0)
  world.living().filter(
    id => not is_dependent(world, customs, id)
      and (elders.has(id) or parents_of(world.person(id)).any(link => elders.has(link.0)))
  )
}

// The couples to whom chance may give an orphan of these parents, who was born in that year.
pub fn adopters_by_chance(
  world: Population,
  customs: Customs,
  parents: Parents,
  born: Int,
) -> List<Parents> {
  kin = grown_kin(world, customs, [parents.mother, parents.father])
  latest_birth =
    min(world.year() - customs.adult_age, born - max(customs.adoption.least_age_gap, 1))
  world.partnerships()
    .filter(
      couple => couple.ended is none
        and max(world.person(couple.woman).born, world.person(couple.man).born) <= latest_birth
        and (kin.is_empty() or kin.has(couple.woman) or kin.has(couple.man))
    )
    .map(couple => Parents { mother: couple.woman, father: couple.man })
}

// Nobody lives to an age if death is certain in the year before it, and in every later year.
pub fn can_live_to(rates: Rates, sex: Sex, age: Int) -> Bool {
  bands = if sex is :male { rates.male_deaths else rates.deaths } else { rates.deaths }
  var chance_before = 0.0
  for (from_age, chance) in bands {
    if from_age < age { chance_before = chance } else if chance < 1.0 { return true }
  }

  chance_before < 1.0
}

// A couple are judged by the latest of their partnerships.
pub fn have_separated(world: Population, couple: Partnership) -> Bool {
  latest = world.partnerships()
    .last_where(other => other.woman == couple.woman and other.man == couple.man)
  latest?.ended?.cause == :separation
}

// The fewest links of any kind from this person to each other, and the fewest separations on a way
// of that length. They're found by trying every link until none gives a better way.
pub fn best_ways(world: Population, start: PersonId) -> Map<PersonId, (Int, Int)> {
  var links =
    world.partnerships().map(couple => (couple.woman, couple.man, have_separated(world, couple)))
  for person in world.people() {
    for (parent, _) in parents_of(person) { links.push((person.id, parent, false)) }
  }

  var found = Map.of_pairs([(start, (0, 0))]), is_done = false
  while not is_done {
    is_done = true
    for (a, b, is_separation) in links + links.map(link => (link.1, link.0, link.2)) {
      (length, separations) = found.get(a) else continue
      way = (length + 1, if is_separation { separations + 1 } else { separations })
      if found.get(b) is some(known) and known <= way { continue }
      found[b] = way
      is_done = false
    }
  }

  found
}

// Numbers each line of descent as a genealogist does, with a mark for each generation. It also says
// whether the line has an adoption in it.
fn lines_down(
  world: Population,
  law: Succession,
  root: PersonId,
  person: Person,
) -> List<(List<Int>, Bool)> {
  if person.id == root { return [([], false)] }
  if law.sex is :only(sex) and person.sex != sex { return [] }
  var lines = List<(List<Int>, Bool)>()
  for (parent, is_adoptive) in parents_of(person) {
    if is_adoptive and law.adopted is :excluded { continue }
    for (above, has_adoption) in lines_down(world, law, root, world.person(parent)) {
      lines.push((above + mark(law, person, is_adoptive), has_adoption or is_adoptive))
    }
  }

  lines
}

fn mark(law: Succession, person: Person, is_adoptive: Bool) -> List<Int> {
  adoption = if is_adoptive and law.adopted is :after_birth_heirs { 1 } else { 0 }
  sex = if law.sex == :first(if person.sex is :male { :female } else { :male }) { 1 } else { 0 }
  if law.order is :youngest_line { return [adoption, sex, -person.born, -Int(person.id)] }
  [adoption, sex, person.born, Int(person.id)]
}

// The living who have a claim, in the order of their best lines' numbers.
pub fn living_claimants(world: Population, law: Succession, root: PersonId) -> List<PersonId> {
  var numbered = List<(List<Int>, PersonId)>()
  for person in world.people() {
    if person.died is not none { continue }
    lines = lines_down(world, law, root, person)
    numbers = lines.map(((number, has_adoption)) => if law.order is :eldest_living {
      mark(law, person, has_adoption)
    } else {
      number
    })

    if numbers.sorted().first() is some(best) { numbered.push((best, person.id)) }
  }

  numbered.sorted().map(entry => entry.1)
}
