// Checks the rules that hold of a population's records, however they came about.
import families { Customs, PartnerCustoms, Population, Sex, Title }
import ./model

pub fn check_people(world: Population, customs: Customs) {
  for person in world.people() {
    expect model.lines_up(world, person.id, true).count(line => line.0 == person.id) == 1
    children =
      world.people().filter(other => model.parents_of(other).any(link => link.0 == person.id))
    expect person.children.sorted() == children.map(child => child.id)
    if person.adoption is some(adoption) {
      for id in [adoption.parents.mother, adoption.parents.father] {
        expect person.born - world.person(id).born >= customs.adoption.least_age_gap
        expect adoption.year - world.person(id).born >= customs.adult_age
      }
    }

    parents = person.parents else continue
    for (id, sex, ages) in [
      (parents.mother, Sex.female, customs.mothers),
      (parents.father, Sex.male, customs.fathers),
    ] {
      parent = world.person(id)
      expect parent.sex == sex and ages.youngest <= person.born - parent.born <= ages.oldest
      expect person.born <= (parent.died else world.year())
    }
  }
}

pub fn check_partnerships(world: Population, customs: PartnerCustoms) {
  for couple in world.partnerships() {
    degree = model.degree(world, couple.woman, couple.man, customs.ties is :birth_and_adoption)
    expect degree is not some(found) or found > customs.forbidden_degree
    expect (world.person(couple.woman).born - world.person(couple.man).born).abs()
      <= customs.largest_age_gap
    for (id, other, ages) in [
      (couple.woman, couple.man, customs.women),
      (couple.man, couple.woman, customs.men),
    ] {
      expect model.lines_up(world, id, true).all(line => line.0 != other)
      expect ages.youngest <= couple.began - world.person(id).born <= ages.oldest
      if world.person(id).died is some(year) {
        expect couple.ended is some(end) and end.year <= year
      }
    }
  }

  for person in world.people() {
    own = world.partnerships()
      .filter(couple => couple.woman == person.id or couple.man == person.id)
    expect own == person.partnerships.map(id => world.partnership(id))
    expect customs.most_in_a_life is not some(most) or own.size <= most
    for at in 1..own.size {
      expect own[at - 1].ended is some(end) and own[at].began >= end.year + customs.years_between
    }
  }
}

pub fn check_households(world: Population) {
  living = world.people().filter_map(person => if person.died is none { person.id } else { none })
  expect world.living() == living
  expect world.households().flat_map(household => household.members).sorted() == living
  for household in world.households() {
    expect household.members.is_empty() == (household.ended_in is not none)
    if household.head() is some(head) { expect household.members.has(head) }
    for id in household.members {
      expect world.household_of(id)?.id == household.id
      if world.partner(id) is some(partner) { expect household.members.has(partner) }
    }
  }
}

pub fn check_title(world: Population, before: Title, now: Title) {
  if before.extinct_in is not none {
    expect now == before and world.line_of_succession(before.id) == []
    return
  }

  var root = before.tenures[0].holder
  for tenure in before.tenures {
    if tenure.is_granted { root = tenure.holder }
  }

  claimants =
    model.living_claimants(world, now.succession, root).filter(id => not now.barred.has(id))
  is_vacant =
    before.holder() is some(id) and (world.person(id).died is not none or now.barred.has(id))
  expect now.barred.has_all(before.barred)
  expect now.holder() == if is_vacant { claimants.first() } else { before.holder() }
  expect now.extinct_in
    == if is_vacant and claimants.is_empty() { some(world.year()) } else { before.extinct_in }
  expect world.line_of_succession(before.id) == claimants.filter(id => id != now.holder())
}

// Only a death ends a hold, unless the user does.
pub fn check_holds_last(before: Population, world: Population) {
  expect world.held_back() == before.held_back().filter(id => world.person(id).died is none)
}
