import ./customs { Customs, PartnerCustoms }
import ./helpers { child, founder, orphan, strangers }
import ./tree { Name, Parents }

fn word(up: Size, down: Size, sex: Sex, is_half: Bool = false) -> Text {
  kinship = Kinship { up, down, common_ancestor: PersonId(0), is_half, is_adoptive: false }
  kin_word(kinship, Person { id: PersonId(0), name: Name("", ""), sex, born: 0 })
}

expect [1, 2, 3, 4, 5].map(up => word(up, 0, :female)) == [
  "mother",
  "grandmother",
  "great-grandmother",
  "great-great-grandmother",
  "third great-grandmother",
]

expect word(0, 2, :male) == "grandson" and word(0, 23, :male) == "21st great-grandson"
expect word(2, 1, :male) == "uncle" and word(3, 1, :female) == "great-aunt"
expect word(1, 2, :female) == "niece" and word(1, 4, :male) == "great-great-nephew"
expect word(2, 2, :male) == "first cousin" and word(4, 3, :male) == "second cousin once removed"
expect word(13, 16, :male) == "12th cousin 3 times removed"

expect [22, 23, 24, 111].map(number => ordinal(number)) == ["22nd", "23rd", "24th", "111th"]

expect word(1, 1, :female, true) == "half-sister"
  and word(2, 4, :male, true) == "half first cousin twice removed"

fn both_ways(register: Register, a: PersonId, b: PersonId) -> Text {
  "{describe(register, a, b)} / {describe(register, b, a)}"
}

test "in-laws, until the couple separate" {
  var register = Register(Customs {}, 40)
  parents = strangers(edit register, 0)
  wife = child(edit register, parents, :female, 20)
  brother = child(edit register, parents, :male, 20)
  me = founder(edit register, :male, 20)
  expect both_ways(register, me, wife) == "no relation / no relation"
  couple = register.unite(wife, me)
  expect both_ways(register, me, wife) == "wife / husband"
  expect both_ways(register, me, parents.mother) == "mother-in-law / son-in-law"
  expect both_ways(register, me, brother) == "brother-in-law / brother-in-law"
  register.separate(couple)
  expect both_ways(register, me, brother) == "former wife's brother / sister's former husband"
}

test "a widower's second marriage makes a stepfamily" {
  var register = Register(Customs {}, 20)
  first = strangers(edit register, 0)
  other = strangers(edit register, 0)
  _ = register.unite(first.mother, first.father)
  me = child(edit register, first, :male, 20)
  her_daughter = child(edit register, other, :female, 20)
  register.record_death(first.mother)
  register.begin_year()
  _ = register.unite(other.mother, first.father)
  baby = child(edit register, Parents { ..first, mother: other.mother }, :female, 21)
  expect both_ways(register, first.father, first.mother) == "late wife / widower"
  expect both_ways(register, me, other.mother) == "stepmother / stepson"
  expect both_ways(register, me, her_daughter) == "stepsister / stepbrother"
  expect both_ways(register, me, baby) == "half-sister / half-brother"
  expect both_ways(register, baby, first.mother) == "father's late wife / widower's daughter"
  expect both_ways(register, other.father, other.mother) == "daughter's mother / daughter's father"
}

test "a tie of birth is given after a nearer tie of another kind" {
  var register = Register(Customs { partners: PartnerCustoms { forbidden_degree: 0 } }, 40)
  parents = strangers(edit register, 0)
  queen = child(edit register, parents, :female, 20)
  king = child(edit register, parents, :male, 20)
  _ = register.unite(queen, king)
  ward = orphan(edit register, :male)
  register.adopt(ward, parents)
  expect both_ways(register, king, queen) == "wife, and sister / husband, and brother"
  expect both_ways(register, ward, parents.father) == "adoptive father / adopted son"
  expect both_ways(register, ward, queen) == "adoptive sister / adoptive brother"
  expect describe(register, king, king) == "self"
}

test "a child who was born to an adopted son isn't called adopted" {
  var register = Register(Customs {}, 40)
  elders = strangers(edit register, 0)
  father = orphan(edit register, :male)
  register.adopt(father, elders)
  for _ in 0..20 { register.begin_year() }
  parents = Parents { mother: founder(edit register, :female, 40), father }
  born = child(edit register, parents, :male, 60)
  ward = orphan(edit register, :male)
  register.adopt(ward, parents)
  expect both_ways(register, elders.father, born) == "adoptive grandson / adoptive grandfather"
  expect both_ways(register, elders.father, ward) == "adopted grandson / adoptive grandfather"
}

test "a man who left one sister and outlived another is still a brother-in-law" {
  var register = Register(Customs {}, 40)
  parents = strangers(edit register, 0)
  ann = child(edit register, parents, :female, 20)
  bess = child(edit register, parents, :female, 21)
  cora = child(edit register, parents, :female, 22)
  tom = founder(edit register, :male, 20)
  register.separate(register.unite(bess, tom))
  register.begin_year()
  _ = register.unite(cora, tom)
  register.record_death(cora)
  expect both_ways(register, ann, tom) == "brother-in-law / sister-in-law"
}
