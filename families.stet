// Grows a fictional population through partnerships, births and deaths under your customs, passing
// down names, households and titles.
//
// An id belongs to the population that gave it out, and stays valid there for good.
//
// Each call that makes or changes a population `uses nothing`, so that a history can't come to
// depend on a clock, or on any random numbers but those that it's given.

pub module

import ./core/customs
import ./core/dice
import ./core/households { Households, Ward }
import ./core/matchmaking { Singles }
import ./core/naming
import ./core/orphans
import ./core/past
import ./core/rates
import ./core/refusal
import ./core/register { Register }
import ./core/relation
import ./core/residence
import ./core/setup
import ./core/titles
import ./core/tree
import ./core/wording

part core/steps, core/year

// What you give.
pub type Rates = rates.Rates
pub type Band = rates.Band
pub type Chance = dice.Chance
pub type Customs = customs.Customs
pub type Ages = customs.Ages
pub type PartnerCustoms = customs.PartnerCustoms
pub type Outsiders = customs.Outsiders
pub type Ties = tree.Ties
pub type NamingCustoms = customs.NamingCustoms
pub type ChildSurname = customs.ChildSurname
pub type PartnerSurname = customs.PartnerSurname
pub type Suffixes = customs.Suffixes
pub type HouseholdCustoms = customs.HouseholdCustoms
pub type Residence = customs.Residence
pub type AdoptionCustoms = customs.AdoptionCustoms
pub type Succession = customs.Succession
pub type Order = customs.Order
pub type Preference = customs.Preference
pub type AdoptedHeirs = customs.AdoptedHeirs

// What you get back.
pub type Person = tree.Person
pub type PersonId = tree.PersonId
pub type Name = tree.Name
pub type Sex = tree.Sex
pub type Parents = tree.Parents
pub type Adoption = tree.Adoption
pub type Partnership = tree.Partnership
pub type PartnershipId = tree.PartnershipId
pub type Ending = tree.Ending
pub type Parting = tree.Parting
pub type Household = households.Household
pub type HouseholdId = households.HouseholdId
pub type Title = titles.Title
pub type TitleId = index of Population.titles
pub type Tenure = tree.Tenure
pub type Relation = relation.Relation
pub type Connection = relation.Connection
pub type Link = relation.Link
pub type Tie = relation.Tie
pub type Kinship = relation.Kinship
pub type SetupError = setup.SetupError
pub type Refusal = refusal.Refusal

// Someone whom you put into the population yourself. To start with a family, add the parents first.
pub data Founder { given_name: Text, surname: Text, sex: Sex, born: i32, parents: Parents? = none }

// Something that happened in a year, or that one of your calls caused.
pub type Event =
  | born(PersonId)
  | separated(PartnershipId)
  | arrived(PersonId)
  | partnered(PartnershipId)
  | died(PersonId)
  | adopted(PersonId)
  | inherited(TitleId, PersonId)
  | extinct(TitleId)

pub type Population {
  register: Register,
  rates: Rates,
  households: Households,
  titles: List<Title> = [],
  // This saves going through the dead in each year.
  living: List<PersonId> = [],
  // Those whom chance neither matches nor separates.
  held_back: Set<PersonId> = Set(),
}
  claim every id: PersonId {
    @living.count_of(id) == if @register.tree.is_living(id) { 1 } else { 0 }
  }
  claim every id in @held_back { @register.tree.is_living(id) }
  // The living have a household, and the dead have none.
  claim every id: PersonId { @households.houses(id) == @register.tree.is_living(id) }
  claim @households.has_heads_except([])
  claim @households.is_tidy()
  claim every at, title in @titles { Int(title.id) == at }
  claim every title in @titles {
    title.holder() is not some(id) or (@register.tree.is_living(id) and not title.barred.has(id))
  }
  claim every method { identical(@register.customs, old @register.customs) }
  // The past stays as it was recorded.
  claim every method {
    @register.year >= old @register.year
      and past.keeps_tree(old @register.tree, @register.tree, old @register.year)
  }
  claim every method { past.keeps_titles(old @titles, @titles) }
  claim every pub method { past.keeps_households(old @households.all, @households.all) }
  // A stage of `advance` may drop a head, but only one from that year, whom no user has read.
  claim every method {
    past.keeps_households_before(old @households.all, @households.all, old @register.year)
  }
  claim @households.has_no_heads_after(@register.year)
  // The calls that are left out of these each claim what they change.
  claim every pub method except [advance] { @register.year == old @register.year }
  claim every pub method except [advance, add_title, kill, bar, grant] {
    identical(@titles, old @titles)
  }
  claim every pub method except [hold_back, release] {
    every id: PersonId {
      @held_back.has(id) == ((old @held_back).has(id) and @register.tree.is_living(id))
    }
  }

pub fn Population.new(
  year: i32,
  take rates: Rates,
  take customs: Customs = Customs {},
) -> Population fails SetupError uses nothing {
  claim if succeeds { identical(result.register.customs, old customs) }

  setup.check_rates(rates)
  setup.check_customs(customs)
  Population { register: Register(customs, year), rates, households: Households() }
}

// Changes the rates for the years to come, as for a plague.
pub fn Population.set_rates(edit self, take rates: Rates) fails SetupError uses nothing {
  claim identical(self, if fails { old self } else { Population { ..old self, rates: old rates } })

  setup.check_rates(rates)
  @rates = rates
}

// Adds someone, in any year. They live with their mother if they have parents, and otherwise alone.
// Those parents have to be alive, and to have been of the allowed ages at the birth.
pub fn Population.add_founder(edit self, founder: Founder) -> PersonId fails Refusal uses nothing {
  claim if fails { identical(self, old self) }
  claim succeeds == (old @register).allows_birth(founder.born, founder.parents)
  claim if succeeds {
    Int(result) == (old self).people().size
      and @people()[Int(result)..] == [
        Person {
          id: result,
          name: Name(founder.given_name, founder.surname),
          sex: founder.sex,
          born: founder.born,
          parents: founder.parents,
        },
      ]
  }

  @add_resident(
    Name(founder.given_name, founder.surname),
    founder.sex,
    founder.born,
    founder.parents,
  )
}

// Makes two people partners from this year, if the customs allow it. They can be in either order.
pub fn Population.add_partnership(edit self, a: PersonId, b: PersonId) -> PartnershipId
    fails Refusal uses nothing {
  claim if fails { identical(self, old self) }
  claim succeeds == ((old @register).allows_couple(a, b) or (old @register).allows_couple(b, a))
  claim if succeeds {
    Int(result) == (old self).partnerships().size
      and @partnerships().last() is some(couple)
      and @partnerships() == (old self).partnerships() + [couple]
      and couple.joins(a, b)
      and couple.began == @year()
      and @households.home(a) == @households.home(b)
  }

  start_couple(edit @register, edit @households, a, b)
}

// Ends a partnership now, just as a separation by chance does.
pub fn Population.separate(edit self, id: PartnershipId) fails Refusal uses nothing {
  claim if fails { identical(self, old self) }
  claim fails == ((old self).partnership(id).ended is not none)
  claim if succeeds {
    @partnership(id).ended == Ending { year: @year(), cause: :separation }
  }

  claim every at, couple in @partnerships() {
    at == Int(id) or (old self).partnerships().get(at) == couple
  }

  if @partnership(id).ended is not none { fail :already_ended }
  end_couple(edit @register, edit @households, id)
}

// Has these people die now, together, so that none of them succeeds another. Their order makes no
// difference. It returns the deaths, inheritances and extinctions, in the order that a year would.
pub fn Population.kill(edit self, people: [PersonId]) -> List<Event> fails Refusal uses nothing {
  claim if fails { identical(self, old self) }
  claim succeeds == every id in people { (old @register).tree.is_living(id) }
  claim if succeeds {
    every id: PersonId {
      @register.tree.is_living(id) == ((old @register).tree.is_living(id) and not people.has(id))
    }
  }

  claim @titles.size == old @titles.size
  claim every at, title in @titles { titles.is_handed_on((old @titles)[at], title, @register) }

  if people.any(id => not @person(id).is_alive()) { fail :dead }
  var dead = people.sorted()
  dead.dedup()
  prove every id: PersonId { dead.has(id) == people.has(id) }
  var events = List<Event>()
  record_deaths(edit @register, edit @living, edit @held_back, dead, edit events)

  // Children who had no adult at home before these deaths wait for the next year.
  dead_carers = dead.filter(id => not @register.is_dependent(id))
  bereaved = @households.housemates(dead_carers).filter(id => @register.person(id).is_alive())
  sheltered = residence.shelter_children(@households, @register, bereaved)
  succeed_the_dead(edit @households, edit @titles, @register, dead, sheltered, edit events)
  events
}

// Has a couple adopt someone now, who needn't be an orphan or a minor. A minor who has had no
// partner or child takes their surname and moves in with them. No title changes hands.
pub fn Population.adopt(edit self, id: PartnershipId, person: PersonId) fails Refusal uses nothing {
  spec adopters = (old self).partnership(id)
  spec new_parents = Parents { mother: adopters.woman, father: adopters.man }

  claim if fails { identical(self, old self) }
  claim succeeds
    == (adopters.ended is none and (old @register).allows_adoption(person, new_parents))
  claim if succeeds {
    @person(person).adoption == Adoption { parents: new_parents, year: @year() }
  }

  claim past.loses_no_kinship(old @register.tree, @register.tree, :birth) by {
    past.keeps_kinship(old @register.tree, @register.tree, @register.year, :birth)
  }

  claim past.loses_no_claim(old @register.tree, @register.tree) by {
    past.keeps_claims(old @register.tree, @register.tree, @register.year)
  }

  claim @people().size == (old self).people().size and @partnerships() == (old self).partnerships()
  claim every at, other in (old self).people() {
    @people()[at].died == other.died
      and (at == Int(person)
        or (@people()[at].adoption == other.adoption and @people()[at].name == other.name))
  }

  couple = @partnership(id)
  if couple.ended is not none { fail :already_ended }
  parents = Parents { mother: couple.woman, father: couple.man }
  @register.adopt(person, parents)
  if @register.is_dependent(person) {
    ward = join_adopters(edit @register, person, parents)
    @households.move_in_with(@register, ward.child, ward.host)
  }
}

// Holds someone back from chance matches, until they're released or die. They seek nobody, nobody
// picks them, and their partnership never separates by chance. Your own calls still work on them.
pub fn Population.hold_back(edit self, id: PersonId) fails Refusal uses nothing {
  claim if fails { identical(self, old self) }
  claim succeeds == @register.tree.is_living(id)
  claim identical(self, Population { ..old self, held_back: @held_back })
  claim if succeeds {
    every other: PersonId {
      @held_back.has(other) == ((old @held_back).has(other) or other == id)
    }
  }

  if not @person(id).is_alive() { fail :dead }
  @held_back.add(id)
}

// Undoes `hold_back`.
pub fn Population.release(edit self, id: PersonId) fails Refusal uses nothing {
  claim if fails { identical(self, old self) }
  claim succeeds == @register.tree.is_living(id)
  claim identical(self, Population { ..old self, held_back: @held_back })
  claim every other: PersonId {
    @held_back.has(other) == ((old @held_back).has(other) and other != id)
  }

  if not @person(id).is_alive() { fail :dead }
  @held_back.swap_remove(id)
}

// Creates a title for a living person and their descendants. It follows the customs' order of
// succession, unless you give it one of its own.
pub fn Population.add_title(
  edit self,
  name: Str,
  holder: PersonId,
  succession: Succession? = none,
) -> TitleId fails Refusal uses nothing {
  claim if fails { identical(self, old self) }
  claim fails == not @register.tree.is_living(holder)
  claim if succeeds {
    Int(result) == old @titles.size
      and @titles
        == old @titles + [
          Title {
            id: result,
            name,
            succession: succession else @register.customs.succession,
            tenures: [Tenure { holder, since: @register.year }],
          },
        ]
  }

  if not @person(holder).is_alive() { fail :dead }
  id = TitleId(@titles.size)
  tenures: List<Tenure> = [Tenure { holder, since: @year() }]
  @titles.push(Title {
    id,
    name,
    succession: succession else @register.customs.succession,
    tenures,
  })

  id
}

// Bars someone from one title for good, though their descendants keep their places. Barring the
// holder is an abdication, and returns the inheritance or the extinction that follows.
pub fn Population.bar(edit self, id: TitleId, person: PersonId) -> List<Event> fails Refusal
    uses nothing {
  claim if fails { identical(self, old self) }
  claim succeeds == ((old self).titles[id].extinct_in is none and @register.tree.is_living(person))
  claim identical(self, Population { ..old self, titles: @titles })
  claim @titles.size == old @titles.size
  claim every at, title in @titles { at == Int(id) or title == (old @titles)[at] }
  claim if succeeds {
    titles.is_barred_from((old self).titles[id], @titles[id], person, @register)
  }

  if @titles[id].extinct_in is not none { fail :extinct }
  if not @person(person).is_alive() { fail :dead }
  @titles[id].barred.add(person)
  var events = List<Event>()
  pass_title(edit @titles[id], @register, edit events)
  events
}

// Gives a title to anyone who is alive. From now on, its declared order ranks their descendants.
// The holder who loses it isn't barred.
pub fn Population.grant(edit self, id: TitleId, person: PersonId) fails Refusal uses nothing {
  spec before = (old self).titles[id]

  claim if fails { identical(self, old self) }
  claim succeeds
    == (before.extinct_in is none
      and @register.tree.is_living(person)
      and not before.barred.has(person)
      and before.holder() != person)
  claim identical(self, Population { ..old self, titles: @titles })
  claim @titles.size == old @titles.size
  claim every at, title in @titles { at == Int(id) or title == (old @titles)[at] }
  claim if succeeds {
    @titles[id] == Title { ..before, tenures: @titles[id].tenures }
      and @titles[id].tenures
        == before.tenures + [Tenure { holder: person, since: @year(), is_granted: true }]
      and @titles[id].root() == person
  }

  holder = @titles[id].holder() else fail :extinct
  if not @person(person).is_alive() { fail :dead }
  if @titles[id].barred.has(person) { fail :barred }
  if person == holder { fail :already_holder }
  @titles[id].tenures.push(Tenure { holder: person, since: @year(), is_granted: true })
}

// Lives through the next year, and returns what happened in it, in order. Each call of `draw` has
// to give 64 random bits, as `() => rng.next()` does. The same numbers give the same year.
pub fn Population.advance(edit self, draw: fn() -> u64) -> List<Event> uses nothing {
  claim @register.year == old @register.year + 1
  claim spares(old @held_back, (old self).partnerships(), @partnerships())
  claim @titles.size == old @titles.size
  claim every at, title in @titles { titles.is_handed_on((old @titles)[at], title, @register) }

  @register.begin_year()
  var events = List<Event>()
  @give_birth(edit events, draw)

  @separate_couples(edit events, draw)
  @form_couples(edit events, draw)

  // Deaths come after births, so that the rate for age 0 applies to this year's newborns.
  @bury_and_succeed(edit events, draw)
  events
}

pub fn Population.year(self) -> Int { @register.year }

// Everyone who has lived, in the order they were added.
pub fn Population.people(self) -> [Person] { @register.tree.people }

pub fn Population.living(self) -> [PersonId] {
  claim every id: PersonId {
    result.count_of(id) == if @register.tree.is_living(id) { 1 } else { 0 }
  }

  @living
}

// The living people who are held back, in no particular order.
pub fn Population.held_back(self) -> read Set<PersonId> { @held_back }

pub fn Population.person(self, id: PersonId) -> read Person { @register.person(id) }

// Returns the person's present partner.
pub fn Population.partner(self, id: PersonId) -> PersonId? {
  claim every other: PersonId {
    (result == other) == any couple in @partnerships() { couple.joins(id, other) }
  }

  @register.tree.partner(id)
}

// Every partnership, including those that have ended.
pub fn Population.partnerships(self) -> [Partnership] { @register.tree.partnerships }

pub fn Population.partnership(self, id: PartnershipId) -> Partnership {
  @register.tree.partnerships[id]
}

// Every household, including those that have ended.
pub fn Population.households(self) -> [Household] {
  claim every household in result {
    if household.head() is some(head) {
      household.members.has(head)
    } else {
      household.members.is_empty()
    }
  }

  @households.all
}

// Returns none for the dead.
pub fn Population.household_of(self, id: PersonId) -> read Household? {
  claim (result is not none) == @register.tree.is_living(id)
  claim if result is some(home) { @households().get(Int(home.id)) == home }

  // The person is listed once in that household, and in no other.
  claim every at, household in @households() {
    household.members.count_of(id)
      == if result is some(home) and Int(home.id) == at { 1 } else { 0 }
  }

  @households.all[try @households.home(id)]
}

// Every title, including those that are extinct.
pub fn Population.titles(self) -> [Title] { @titles }

pub fn Population.title(self, id: TitleId) -> read Title { @titles[id] }

// Returns the living people who would inherit a title, next heir first.
pub fn Population.line_of_succession(self, id: TitleId) -> List<PersonId> {
  claim titles.is_line_of_succession(result, @titles[id], @register.tree)
  claim every heir in result {
    @register.tree.is_living(heir)
      and heir != @titles[id].holder()
      and not @titles[id].barred.has(heir)
  }

  titles.line_of_succession(@titles[id], @register)
}

// Says what `b` is to `a`, whether they're living or dead.
pub fn Population.relation(self, a: PersonId, b: PersonId) -> Relation {
  relation.relation(@register, a, b)
}

// Says the same in English, as in "half-sister", "wife's uncle" or "second cousin once removed".
pub fn Population.describe(self, a: PersonId, b: PersonId) -> Text {
  wording.describe(@register, a, b)
}
