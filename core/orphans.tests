import random
import ./customs { Customs }
import ./helpers { child, founder, strangers }

test "a child goes to a parent, then a grown sibling, a grandparent, and an aunt or uncle" {
  var register = Register(Customs {}, 62)
  grandparents = strangers(edit register, 0)
  aunt = child(edit register, grandparents, :female, 19)
  mother = child(edit register, grandparents, :female, 20)
  parents = Parents { mother, father: founder(edit register, :male, 20) }
  brother = child(edit register, parents, :male, 40)
  _ = child(edit register, parents, :female, 55)
  youngest = child(edit register, parents, :male, 60)
  for next in [mother, parents.father, brother, grandparents.mother, grandparents.father, aunt] {
    expect possible_hosts(register, youngest).first() == next
    register.record_death(next)
  }

  expect possible_hosts(register, youngest) == []
}

test "each couple that's old enough is as likely to adopt as another" {
  var register = Register(Customs {}, 100), rng = random.new(1), counts = Map<Parents, Int>()
  couples = [75, 60, 82, 80, 70].map(born => strangers(edit register, born))
  for couple in couples { _ = register.unite(couple.mother, couple.father) }

  // The orphan is born in 98, so the couple who were born in 82 are too young.
  parents = strangers(edit register, 70)
  id = child(edit register, parents, :male, 98)
  for parent in [parents.mother, parents.father] { register.record_death(parent) }
  by_age = couples_by_age(register, register.tree.people.map(person => person.id))
  for _ in 0..1600 {
    counts.increment(choose_parents(register, id, by_age, () => rng.next()) else panic("nobody"))
  }

  expect counts.size == 4 and not counts.has(couples[2])
  expect counts.all((_, count) => 330 < count < 470)
}
