// These also cover heads.stet and residence.stet, whose decisions the households record.
import ./customs { Customs, HouseholdCustoms, Residence }
import ./helpers { child, founder, strangers }
import ./residence { house_couple, split_couple }
import ./tree { Name, Parents, Partnership, Sex }

type Village { register: Register, households: Households }

fn Village.new(households: HouseholdCustoms) -> Village {
  Village { register: Register(Customs { households }, 50), households: Households() }
}

// Adds a couple in a household that the man heads.
fn Village.couple(edit self) -> Parents {
  parents = strangers(edit @register, 5)
  _ = @register.unite(parents.mother, parents.father)
  @households.found(@register, [parents.father, parents.mother])
  parents
}

fn Village.child(edit self, parents: Parents, sex: Sex, born: Int) -> PersonId {
  id = child(edit @register, parents, sex, born)
  @households.move_in_with(@register, id, parents.mother)
  id
}

fn Village.marry(edit self, woman: PersonId, man: PersonId) {
  _ = @register.unite(woman, man)
  house_couple(edit @households, @register, woman, man)
}

fn Village.split_first_couple(edit self) {
  split_couple(edit @households, @register, @register.tree.partnerships[0])
}

fn Village.bury(edit self, dead: [PersonId]) {
  for id in dead { @register.record_death(id) }
  @households.regroup(@register, dead, [])
}

fn Village.household(self, id: PersonId) -> Household {
  @households.all[@households.home(id) else panic("no home")]
}

// The groom is a younger son, and the bride an eldest child. His household is 0, hers is 1, and a
// new one is 2.
fn home_of_newlyweds(residence: Residence, crowded_at: Size?) -> Int {
  var village = Village(HouseholdCustoms { residence, crowded_at })
  his = village.couple()
  _ = village.child(his, :male, 25)
  groom = village.child(his, :male, 26)
  bride = village.child(village.couple(), :female, 30)
  village.marry(bride, groom)
  expect village.household(bride).members.has(groom)
  Int(village.household(bride).id)
}

expect home_of_newlyweds(:own_household, none) == 2
expect home_of_newlyweds(:wifes_household, none) == 1
expect home_of_newlyweds(:eldest_stays, none) == 1
expect home_of_newlyweds(:eldest_stays, 3) == 2
expect home_of_newlyweds(:husbands_household, 5) == 0
expect home_of_newlyweds(:husbands_household, 4) == 2

test "a household passes to the widow and then to the eldest child, and ends when it's empty" {
  var village = Village(HouseholdCustoms {})
  parents = village.couple()
  younger = village.child(parents, :male, 30)
  elder = village.child(parents, :female, 25)
  lodger = founder(edit village.register, :male, 0)
  village.households.move_in_with(village.register, lodger, elder)
  village.bury([parents.father])
  village.bury([parents.mother])
  village.bury([elder, lodger])
  village.bury([younger])
  household = village.households.all[0]
  expect household.heads.map(tenure => tenure.holder)
    == [parents.father, parents.mother, elder, younger]
  expect household.ended_in == 50 and household.head() is none and household.members == []
}

test "a widow brings her young children to her new husband's, and the grown one keeps the house" {
  var village = Village(HouseholdCustoms { residence: :husbands_household })
  parents = village.couple()
  grown = village.child(parents, :male, 30)
  young = village.child(parents, :male, 45)
  village.bury([parents.father])
  village.register.begin_year()
  widower = founder(edit village.register, :male, 5)
  village.households.found(village.register, [widower])
  village.marry(parents.mother, widower)
  expect village.household(widower).members == [widower, parents.mother, young]
  expect village.household(grown).head() == grown
}

test "after a separation, the children live with the parent who has custody" {
  custody = each(Sex.all)
  var village = Village(HouseholdCustoms { custody })
  parents = village.couple()
  young = village.child(parents, :male, 45)
  village.split_first_couple()
  expect Int(village.household(parents.father).id) == 0
  expect village.household(young).head()
    == if custody is :female { parents.mother } else { parents.father }
}

test "a parent without custody still leaves with the children who are theirs alone" {
  var village = Village(HouseholdCustoms { custody: :male })
  couple = village.couple()
  shared = village.child(couple, :male, 45)
  hers =
    village.child(Parents { ..couple, father: founder(edit village.register, :male, 5) }, :male, 40)
  village.split_first_couple()
  expect village.household(couple.father).members == [couple.father, shared]
  expect village.household(couple.mother).members == [couple.mother, hers]
}

test "with no widow or adult child, a household passes to its eldest member" {
  var village = Village(HouseholdCustoms {})
  couple = village.couple()
  minor = village.child(couple, :male, 45)
  lodger = founder(edit village.register, :male, 30)
  village.households.move_in_with(village.register, lodger, minor)
  village.bury([couple.mother, couple.father])
  expect village.household(minor).head() == lodger
}

test "a former wife who still lives there doesn't take a household as a widow would" {
  var village = Village(HouseholdCustoms {})
  couple = village.couple()
  son = village.child(couple, :male, 25)
  village.register.separate(village.register.person(couple.mother).partnerships[0])
  village.bury([couple.father])
  expect village.household(son).head() == son
}

test "a new household has the elder partner's surname, and the young children of both" {
  var village = Village(HouseholdCustoms {})
  hosts = village.couple()
  man = village.register.add_person(Name("Tom", "Vale"), :male, 20, none)
  woman = village.register.add_person(Name("Eve", "Moor"), :female, 22, none)
  others = strangers(edit village.register, 20)
  his = child(edit village.register, Parents { ..others, father: man }, :male, 45)
  hers = child(edit village.register, Parents { ..others, mother: woman }, :male, 45)
  for id in [man, woman, his, hers] {
    village.households.move_in_with(village.register, id, hosts.father)
  }

  village.marry(woman, man)
  expect village.household(man).members == [man, woman, his, hers]
  expect village.household(man).name == "Vale"
}

test "a head who takes a partner from their own crowded household keeps it" {
  (residence, sex) =
    each((Residence.husbands_household, Sex.male), (Residence.wifes_household, Sex.female))
  var village = Village(HouseholdCustoms { residence, crowded_at: 3 })
  couple = village.couple()
  _ = village.child(couple, :male, 30)
  lodger = founder(edit village.register, sex, 5)
  village.households.move_in_with(village.register, lodger, couple.mother)
  village.bury([if sex is :male { couple.father } else { couple.mother }])
  village.register.begin_year()
  before = village.household(lodger)
  if sex is :male {
    village.marry(couple.mother, lodger)
  } else {
    village.marry(lodger, couple.father)
  }

  expect village.households.all == [before]
}

// Each picks one of four women, or one of four men.
type Pick = Int where 0 <= it <= 3

type Move =
  | she_lodges(Pick, Pick)
  | he_lodges(Pick, Pick)
  | pairing(Pick, Pick)
  | parting(Pick, Pick)

fn make(edit homes: Households, register: Register, people: [Parents], move: Move) {
  match move {
    :she_lodges(her, him) => homes.move_in_with(register, people[her].mother, people[him].father)
    :he_lodges(him, host) => homes.move_in_with(register, people[him].father, people[host].father)
    :pairing(her, him) => house_couple(edit homes, register, people[her].mother, people[him].father)
    :parting(her, him) => {
      couple = Partnership { woman: people[her].mother, man: people[him].father, began: 50 }
      house_couple(edit homes, register, couple.woman, couple.man)
      split_couple(edit homes, register, couple)
    }
  }
}

test "adults' moves give the same households in one stage as they do one at a time" (
  moves: [Move; 24],
  residence: Residence,
  limit: Pick,
) {
  var village = Village(HouseholdCustoms { residence, crowded_at: limit + 2 })
  people = List.filled_by(4, _ => village.couple())
  var staged = copy village.households
  for move in moves {
    make(edit village.households, village.register, people, move)
  }

  staged.during_stage((edit homes) => {
    for move in moves { make(edit homes, village.register, people, move) }
  })

  expect staged.all == village.households.all
}

test "someone who leaves and comes back within one stage is listed once, and last" {
  var village = Village(HouseholdCustoms {})
  hosts = village.couple()
  son = village.child(hosts, :male, 25)
  neighbors = village.couple()
  village.households.during_stage((edit homes) => {
    homes.move_in_with(village.register, hosts.mother, neighbors.father)
    homes.move_in_with(village.register, hosts.mother, son)
  })

  expect village.household(son).members == [hosts.father, son, hosts.mother]
}
