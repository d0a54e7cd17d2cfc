import ./customs { Customs }
import ./helpers { child, founder, strangers }

fn kin(up: Size, down: Size, common_ancestor: PersonId) -> Kinship {
  Kinship { up, down, common_ancestor, is_half: false, is_adoptive: false }
}

fn only(kinship: Kinship, to: PersonId) -> Relation {
  :related(Connection { links: [Link { tie: :kin(kinship), to }], also_by_birth: none })
}

test "siblings are half siblings unless they share both parents" {
  var register = Register(Customs {}, 20)
  parents = strangers(edit register, 0)
  stranger = founder(edit register, :female, 0)
  me = child(edit register, parents, :male, 20)
  full = child(edit register, parents, :male, 20)
  half = child(edit register, Parents { ..parents, mother: stranger }, :male, 20)
  expect relation(register, me, full) == only(kin(1, 1, parents.mother), full)
  expect relation(register, me, half)
    == only(Kinship { ..kin(1, 1, parents.father), is_half: true }, half)
  expect relation(register, me, me) == :same_person
  loner = founder(edit register, :male, 0)
  expect relation(register, me, loner) == :unrelated
}

test "a path through a partnership is cut into kin and partners" {
  var register = Register(Customs {}, 40)
  parents = strangers(edit register, 0)
  wife = child(edit register, parents, :female, 20)
  brother = child(edit register, parents, :male, 20)
  me = founder(edit register, :male, 20)
  couple = register.unite(wife, me)
  links: List<Link> = [
    Link { tie: :partner(couple), to: wife },
    Link { tie: :kin(kin(1, 1, parents.mother)), to: brother },
  ]
  expect relation(register, me, brother) == :related(Connection { links, also_by_birth: none })
}

test "a grandmother who adopts is both a mother and a grandmother" {
  var register = Register(Customs {}, 40)
  elders = strangers(edit register, 0)
  parents = Parents {
    mother: child(edit register, elders, :female, 20),
    father: founder(edit register, :male, 20),
  }

  me = child(edit register, parents, :male, 40)
  register.record_death(parents.mother)
  register.record_death(parents.father)
  register.adopt(me, elders)
  adoptive = Kinship { ..kin(1, 0, elders.mother), is_adoptive: true }
  expect relation(register, me, elders.mother) == :related(Connection {
    links: [Link { tie: :kin(adoptive), to: elders.mother }],
    also_by_birth: kin(2, 0, elders.mother),
  })
}

test "a great-aunt who is also a first cousin is found, though the cousin's line is shallower" {
  var register = Register(Customs {}, 80)
  eldest = strangers(edit register, 0)
  elders = Parents {
    mother: child(edit register, eldest, :female, 20),
    father: founder(edit register, :male, 20),
  }

  great_aunt = child(edit register, elders, :female, 40)
  grandfather = child(edit register, elders, :male, 40)
  grandparents = Parents { mother: founder(edit register, :female, 40), father: grandfather }
  parents = Parents {
    mother: child(edit register, eldest, :female, 45),
    father: child(edit register, grandparents, :male, 60),
  }

  me = child(edit register, parents, :male, 80)
  expect relation(register, me, great_aunt) == only(kin(3, 1, elders.mother), great_aunt)
}
