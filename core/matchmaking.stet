// Finds partners for those who seek one.
import ./dice { below }
import ./kinship { mark_kin }
import ./rates { Rates }
import ./register { Register }
import ./tree { PersonId, Sex }

// Under a strict custom nearly everyone is kin. After this many refusals, it's quicker to mark all
// of a seeker's kin than to go on comparing ancestors. The choice of partner is the same.
const refusals_before_marking = 8

// No outsider is born earlier than a founder can be. Under customs that set no limit, each could
// otherwise be older than the last, until an age overflowed.
const earliest_birth = Int(i32.min_value())

type Cohort { sex: Sex, born: Int, members: List<PersonId> }

// Those who were free at the start of the year's matchmaking. They're grouped by sex and year of
// birth, so that a seeker never has to look at someone of the wrong age.
pub type Singles { cohorts: List<Cohort> }

pub spec fn Singles.has(self, id: PersonId) -> Bool {
  any cohort in @cohorts { cohort.members.has(id) }
}

spec fn Singles.are_among(self, others: Singles) -> Bool {
  every cohort in @cohorts {
    every id in cohort.members { others.has(id) }
  }
}

pub fn Singles.new(register: Register, free: [PersonId]) -> Singles {
  claim every id: PersonId {
    if result.has(id) { free.has(id) }
  }

  var cohorts = List<Cohort>()
  for (sex, born), members in free.group_by(
    id => (register.person(id).sex, register.person(id).born)
  ) {
    cohorts.push(Cohort { sex, born, members })
  }

  Singles { cohorts }
}

// Removes and returns someone whom the customs allow as the seeker's partner, each as likely as
// another. It returns none only if there's nobody.
pub fn Singles.take_match(
  edit self,
  register: Register,
  seeker: PersonId,
  draw: fn() -> u64,
) -> PersonId? {
  claim every id: PersonId {
    if @has(id) or result == id { (old self).has(id) }
  }

  customs = register.customs.partners
  var kin = List<(Int, PersonId)>()
  var marks: SideTable<PersonId, Bool>? = none
  var found: PersonId? = none
  while found is none and @take_any(register, seeker, draw) is some((cohort, candidate)) {
    invariant @are_among(old self)
    invariant every entry in kin { (old self).has(entry.1) }

    // Someone who found a partner by seeking is still listed, and is dropped here.
    if not register.is_free(candidate) { continue }
    is_marked = marks is some(is_kin) and is_kin[candidate]
    if is_marked or register.are_too_close(seeker, candidate) {
      kin.push((cohort, candidate))
      if kin.size == refusals_before_marking {
        marks = mark_kin(register.tree, seeker, customs.forbidden_degree, customs.ties)
      }
    } else {
      found = candidate
    }
  }

  for (cohort, relative) in kin { @cohorts[cohort].members.push(relative) }
  found
}

// Removes someone of a suitable sex and age at random, and returns them with their cohort's index.
fn Singles.take_any(
  edit self,
  register: Register,
  seeker: PersonId,
  draw: fn() -> u64,
) -> (Int, PersonId)? {
  claim @are_among(old self)
  claim result is not some((_, id)) or (old self).has(id)

  sex = register.person(seeker).sex.opposite()
  born = register.person(seeker).born
  gap = register.customs.partners.largest_age_gap
  counts = @cohorts.map(cohort => if cohort.sex == sex and (cohort.born - born).abs() <= gap {
    cohort.members.size
  } else {
    0
  })

  total = counts.sum()
  if total == 0 { return none }

  var place = below(total, draw), cohort = 0
  while place >= counts[cohort] {
    place -= counts[cohort]
    cohort += 1
  }

  (cohort, @cohorts[cohort].members.swap_remove(place))
}

// Returns an age at which a stranger may be the seeker's partner, and that one can live to, or none
// if there's no such age.
pub fn outsider_age(register: Register, rates: Rates, seeker: PersonId, draw: fn() -> u64) -> Int? {
  customs = register.customs.partners
  sex = register.person(seeker).sex.opposite()
  allowed = customs.ages(sex)
  youngest = max(allowed.youngest, register.age(seeker) - customs.largest_age_gap)
  oldest_allowed = min(allowed.oldest, register.age(seeker) + customs.largest_age_gap)
  var oldest = min(oldest_allowed, register.year - earliest_birth)
  if rates.oldest_age(sex) is some(limit) { oldest = min(oldest, limit) }
  if youngest > oldest { none } else { youngest + below(oldest - youngest + 1, draw) }
}
