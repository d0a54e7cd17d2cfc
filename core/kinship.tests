import ./customs { Customs }
import ./helpers { child, founder, orphan, strangers }
import ./register { Register }
import ./tree { Adoption, Name, Parents, Person }

// Adds a line of sons below this man, each by a stranger, and returns the last.
fn descendant(edit register: Register, man: PersonId, generations: Int) -> PersonId {
  var father = man
  for _ in 0..generations {
    born = register.person(father).born
    parents = Parents { mother: founder(edit register, :female, born), father }
    father = child(edit register, parents, :male, born + 20)
  }

  father
}

test "the degree is the number of links up to a common ancestor and down again" {
  var register = Register(Customs {}, 1000)
  root = founder(edit register, :male, 0)
  up = each(0..8)
  down = each(1..8)
  a = descendant(edit register, root, up)
  b = descendant(edit register, root, down)
  expect is_kin_within(register.tree, a, b, up + down, :birth)
  expect not is_kin_within(register.tree, a, b, up + down - 1, :birth)
  expect is_descendant(register.tree, b, a) == (up == 0)
  expect not is_descendant(register.tree, a, b)
}

test "adoption makes kin only when its ties are followed" {
  var register = Register(Customs {}, 100)
  adopted = orphan(edit register, :female)
  parents = strangers(edit register, 70)
  brother = child(edit register, parents, :male, 95)
  register.adopt(adopted, parents)
  expect is_kin_within(register.tree, adopted, brother, 2, :birth_and_adoption)
  expect not is_kin_within(register.tree, adopted, brother, 99, :birth)
  expect is_descendant(register.tree, adopted, parents.father)
}

test "an ancestor is visited once, though 2^99 lines lead there" {
  var register = Register(Customs {}, 2000)
  first = strangers(edit register, 0)
  var parents = first
  for generation in 1..=100 {
    mother = child(edit register, parents, :female, generation * 20)
    parents = Parents { mother, father: child(edit register, parents, :male, generation * 20) }
  }

  found = ancestors(register.tree, Search { start: parents.mother, ties: :birth })
  expect found.size == 201 and found.get(first.father) == 100
}

// Each step adds a child to two earlier people, and may have another couple adopt that child.
test "marking someone's kin agrees with asking about each person" (
  steps: List<([u8; 4], Bool)>,
  start: u8,
  degree: u8,
  ties: Ties,
) {
  var register = Register(Customs {}, 0)
  _ = strangers(edit register, 0)
  var tree = copy register.tree
  for (picks, is_adopted) in steps {
    id = PersonId(tree.people.size)
    elders = picks.map(pick => PersonId(Int(pick) % Int(id)))
    adoption = Adoption { parents: Parents { mother: elders[2], father: elders[3] }, year: 0 }
    tree.people.push(Person {
      id,
      name: Name("", ""),
      sex: :male,
      born: Int(id),
      parents: Parents { mother: elders[0], father: elders[1] },
      adoption: if is_adopted { adoption } else { none },
    })

    for parent in tree.people[id].all_parents(:birth_and_adoption) {
      tree.people[parent].children.push(id)
    }
  }

  seeker = PersonId(Int(start) % tree.people.size)
  is_kin = mark_kin(tree, seeker, degree % 7, ties)
  for person in tree.people {
    expect is_kin[person.id] == is_kin_within(tree, seeker, person.id, degree % 7, ties)
  }
}
