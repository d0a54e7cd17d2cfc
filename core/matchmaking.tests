import random
import ./customs { Customs }
import ./helpers { child, founder, strangers }

test "each allowed partner is as likely as another, however many share a year of birth" {
  var register = Register(Customs {}, 60), rng = random.new(1), counts = Map<PersonId, Int>()
  parents = strangers(edit register, 0)
  seeker = child(edit register, parents, :female, 25)
  allowed = [13, 25, 25, 25, 37].map(born => founder(edit register, :male, born))

  // With many brothers, the search goes on to mark the seeker's kin.
  for _ in 0..each(0, 3 * refusals_before_marking) { _ = child(edit register, parents, :male, 25) }
  for born in [12, 38] { _ = founder(edit register, :male, born) }
  free = register.tree.people.map(person => person.id).filter(id => register.is_free(id))
  for _ in 0..2000 {
    var singles = Singles(register, free)
    counts.increment(singles.take_match(register, seeker, () => rng.next()) else panic("single"))
  }

  expect counts.keys().sorted() == allowed and counts.all((_, count) => 330 < count < 470)
}

test "a brother whom one seeker passes over is still there for the next" (seed: u32) {
  var register = Register(Customs {}, 40), rng = random.new(seed)
  parents = strangers(edit register, 0)
  sister = child(edit register, parents, :female, 20)
  brother = child(edit register, parents, :male, 20)
  stranger = founder(edit register, :female, 20)
  var singles = Singles(register, [sister, brother, stranger])
  expect singles.take_match(register, sister, () => rng.next()) is none
  expect singles.take_match(register, stranger, () => rng.next()) == brother
}

// An outsider is from 18 to 65 if he's a man, from 18 to 50 if she's a woman, and within 12 years.
// Neither is older than the age from which death is certain.
test "an outsider is as likely to have one allowed age as another" {
  (sex, age, certain_death, youngest, oldest) = each(
    (Sex.female, 20, 60, 18, 32),
    (Sex.female, 45, 60, 33, 57),
    (Sex.male, 45, 60, 33, 50),
    (Sex.male, 45, 40, 33, 40),
  )
  rates = Rates { births: [], deaths: [(certain_death, 1.0)] }
  var register = Register(Customs {}, age), rng = random.new(1), counts = Map<Int, Int>()
  seeker = founder(edit register, sex, 0)
  ages = List.filled_by(oldest - youngest + 1, at => youngest + at)
  for _ in 0..400 * ages.size {
    counts.increment(outsider_age(register, rates, seeker, () => rng.next()) else panic("no age"))
  }

  expect counts.keys().sorted() == ages and counts.all((_, count) => 320 < count < 480)
}
