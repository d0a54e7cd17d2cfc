import ./customs { Customs }
import ./helpers { child, founder, orphan, strangers }
import ./tree { Parents }

type Royal = king | anne | bert | cora | dan | annes_son | berts_daughter | berts_son | ward

// The king's children are Anne, Bert, Cora and Dan, eldest first, and he adopts a boy who is older
// than Dan. The ids are in the order of Royal's cases.
fn royal_family() -> (Register, List<PersonId>) {
  var register = Register(Customs {}, 24)
  crown = strangers(edit register, 0)
  anne = child(edit register, crown, :female, 20)
  bert = child(edit register, crown, :male, 21)
  cora = child(edit register, crown, :female, 22)
  ward = orphan(edit register, :male)
  register.adopt(ward, crown)
  for _ in 0..26 { register.begin_year() }
  dan = child(edit register, crown, :male, 25)
  others = strangers(edit register, 20)
  annes_son = child(edit register, Parents { ..others, mother: anne }, :male, 40)
  berts_daughter = child(edit register, Parents { ..others, father: bert }, :female, 41)
  berts_son = child(edit register, Parents { ..others, father: bert }, :male, 42)
  (register, [crown.father, anne, bert, cora, dan, annes_son, berts_daughter, berts_son, ward])
}

fn crown(king: PersonId, succession: Succession) -> Title {
  Title { id: TitleId(0), name: "Crown", succession, tenures: [Tenure { holder: king, since: 0 }] }
}

fn line(law: Succession) -> Text {
  (register, ids) = royal_family()
  heirs = line_of_succession(crown(ids[0], law), register)
  heirs.map(id => Royal.all[ids.find(id) else panic("not a royal")].name).join(" ")
}

expect line(Succession {}) == "anne annes_son bert berts_daughter berts_son cora dan"

expect line(Succession { sex: :first(:male) })
  == "bert berts_son berts_daughter dan anne annes_son cora"

expect line(Succession { sex: :only(:male) }) == "bert berts_son dan"
expect line(Succession { sex: :only(:female) }) == "anne cora"

expect line(Succession { order: :youngest_line })
  == "dan cora bert berts_son berts_daughter anne annes_son"

expect line(Succession { order: :eldest_living })
  == "anne bert cora dan annes_son berts_daughter berts_son"

expect line(Succession { order: :eldest_living, sex: :only(:male) }) == "bert dan berts_son"
expect line(Succession { sex: :only(:male), adopted: :equal }) == "bert berts_son ward dan"

expect line(Succession { sex: :only(:male), adopted: :after_birth_heirs })
  == "bert berts_son dan ward"

expect line(Succession { order: :eldest_living, sex: :only(:male), adopted: :after_birth_heirs })
  == "bert dan berts_son ward"

test "a dead son's child inherits before a living son, and the title ends with the last heir" {
  var (register, ids) = royal_family()
  var title = crown(ids[0], Succession { sex: :only(:male) })
  for royal in [Royal.bert, Royal.king] { register.record_death(ids[Int(royal)]) }
  for heir in [Royal.berts_son, Royal.dan] {
    fill_vacancy(edit title, register)
    expect title.holder() == ids[Int(heir)] and not is_vacant(title, register)
    register.record_death(ids[Int(heir)])
  }

  fill_vacancy(edit title, register)
  expect title.extinct_in == 50 and title.holder() is none and title.tenures.size == 3
  expect line_of_succession(title, register) == []
}

test "someone who descends by two lines is listed once, in the better place" {
  var register = Register(Customs {}, 50)
  royals = strangers(edit register, 0)
  mother = child(edit register, royals, :female, 20)
  father = child(edit register, royals, :male, 20)
  heir = child(edit register, Parents { mother, father }, :male, 40)
  expect line_of_succession(crown(royals.father, Succession {}), register) == [mother, heir, father]
}
