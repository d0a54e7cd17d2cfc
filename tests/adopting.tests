// Adoptions that the user chooses, and where adopted children live. Adoptions by chance are in
// orphans.tests.
import families {
  ChildSurname, Customs, HouseholdCustoms, Parents, PartnershipId, PersonId, Population, Refusal,
  Succession, Suffixes,
}
import ./support/helpers {
  Realm, add, add_couple, by_royals, certain_adoption, head_of, holders, quiet, run, start_realm,
}

fn expect_refused(edit world: Population, couple: PartnershipId, id: PersonId, reason: Refusal) {
  before = copy world
  expect world.adopt(couple, id) fails refusal and refusal == reason
  expect world.people() == before.people() and world.partnerships() == before.partnerships()
  expect world.households() == before.households() and world.titles() == before.titles()
}

test "a child whose parents are alive takes the adopters' name and home, and keeps his claims" {
  var (world, realm) = start_realm()
  Realm { hugh, nell, tom, joan, piers, una, .. } = realm
  world.adopt(realm.royals, piers)
  expect world.person(piers).adoption == by_royals(realm, 1200)
  expect "{world.person(piers).name}" == "Piers Vale"
  expect world.person(piers).name.birth_surname == "Rook"
  expect head_of(world, piers) == hugh and head_of(world, una) == joan
  expect [hugh, nell, tom].map(id => world.describe(id, piers))
    == ["adopted son", "adoptive brother", "son"]
  expect world.line_of_succession(realm.crown) == [nell, piers]
  expect world.line_of_succession(realm.manor) == [piers, una]
  expect run(edit world, 1) == []
}

test "an adopted child takes the surname that the customs would give the adopters' own" {
  patronymic = ChildSurname.patronymic(Suffixes { daughter: "dottir", son: "son" })
  (child_surname, name) = each((patronymic, "Una Hughdottir"), (ChildSurname.both, "Una Vale-Moor"))
  var customs = quiet
  customs.naming.child_surname = child_surname
  var (world, realm) = start_realm(customs)
  world.adopt(realm.royals, realm.una)
  expect "{world.person(realm.una).name}" == name
  expect world.person(realm.una).name.birth_surname == "Rook"
}

test "a grown man keeps his name and home, and brings his children into each line that allows it" {
  var (world, realm) = start_realm()
  Realm { hugh, nell, tom, joan, piers, una, crown, earldom, barony, .. } = realm
  world.adopt(realm.royals, tom)
  expect "{world.person(tom).name}" == "Tom Rook"
  expect world.partner(tom) == joan and head_of(world, tom) == joan
  expect world.describe(hugh, piers) == "adoptive grandson"
  expect world.line_of_succession(crown) == [tom, piers, una, nell]
  expect world.line_of_succession(earldom) == [nell, tom, piers, una]
  expect world.line_of_succession(barony) == [nell]
  expect world.kill([hugh])
    == [:died(hugh), :inherited(crown, tom), :inherited(earldom, nell), :inherited(barony, nell)]
}

test "a refused adoption says why, and changes nothing" {
  var (world, realm) = start_realm()
  Realm { nell, tom, joan, piers, una, royals, .. } = realm
  expect_refused(edit world, royals, joan, :wrong_age)
  expect_refused(edit world, royals, nell, :own_child)
  world.adopt(royals, piers)
  expect_refused(edit world, royals, piers, :already_adopted)
  _ = world.kill([una])
  expect_refused(edit world, royals, una, :dead)
  world.separate(royals)
  expect_refused(edit world, royals, tom, :already_ended)
}

test "an adoption displaces no holder, lifts no bar and revives no title" {
  var (world, realm) = start_realm()
  Realm { hugh, nell, tom, piers, una, crown, earldom, .. } = realm
  expect world.bar(crown, hugh) == [:inherited(crown, nell)]
  _ = world.bar(crown, tom)
  _ = world.bar(earldom, nell)
  expect world.bar(earldom, hugh) == [:extinct(earldom)]
  world.adopt(realm.royals, tom)
  expect world.title(crown).holder() == nell and world.line_of_succession(crown) == [piers, una]
  expect world.title(earldom).extinct_in == 1200 and world.line_of_succession(earldom) == []
}

test "an orphan who heads a household stays in its list, and his sister waits for chance" (
  seed: u32,
) {
  var (world, realm) = start_realm(certain_adoption)
  Realm { tom, joan, piers, una, .. } = realm
  _ = world.kill([tom, joan])
  expect head_of(world, una) == piers
  world.adopt(realm.royals, piers)
  home = copy (world.household_of(una) else panic("no household"))
  expect home.members == [una] and holders(home.heads) == [(joan, 1200), (piers, 1200), (una, 1200)]
  expect run(edit world, 1, seed) == [:adopted(una)]
  expect world.person(una).adoption == by_royals(realm, 1201)
}

test "a child with no known parents is adopted by choice, and never by chance" (seed: u32) {
  var (world, realm) = start_realm(certain_adoption)
  wat = add(edit world, "Wat Marsh", :male, 1190)
  expect run(edit world, 1, seed) == []
  world.adopt(realm.royals, wat)
  expect world.person(wat).adoption == by_royals(realm, 1201)
  expect "{world.person(wat).name}" == "Wat Vale" and head_of(world, wat) == realm.hugh
  own = world.households().last() else panic("no household")
  expect own.name == "Marsh" and own.ended_in == 1201
  expect world.line_of_succession(realm.crown) == [realm.nell, wat]
}

test "a king can't adopt his daughter's husband, unless the customs count only kin by birth" {
  var customs = quiet
  customs.partners.ties = each(:birth, :birth_and_adoption)
  var (world, realm) = start_realm(customs)
  ivo = add(edit world, "Ivo Pike", :male, 1176)
  _ = world.add_partnership(realm.nell, ivo)
  if customs.partners.ties is :birth {
    world.adopt(realm.royals, ivo)
    expect world.line_of_succession(realm.crown) == [ivo, realm.nell]
  } else {
    expect_refused(edit world, realm.royals, ivo, :makes_partners_kin)
  }
}

test "an adopted man's new sister can't become his partner" {
  var (world, realm) = start_realm()
  ivo = add(edit world, "Ivo Pike", :male, 1176)
  world.adopt(realm.royals, ivo)
  expect world.add_partnership(realm.nell, ivo) fails :too_close
}

test "a grandson who is adopted is still a grandson, and takes the better of his places" {
  var (world, realm) = start_realm()
  Realm { hugh, nell, tom, .. } = realm
  elder = add(edit world, "Ivo", :male, 1197, Parents { mother: nell, father: tom })
  younger = add(edit world, "Kit", :male, 1198, Parents { mother: nell, father: tom })
  law = Succession { order: :youngest_line, adopted: :equal }
  duchy = world.add_title("The Duchy", hugh, law)
  world.adopt(realm.royals, elder)
  expect world.describe(hugh, elder) == "adopted son, and grandson"
  expect world.line_of_succession(duchy) == [elder, nell, younger]
  expect world.line_of_succession(realm.crown) == [nell, elder, younger]
  expect world.line_of_succession(realm.barony) == [nell, elder, younger]
}

test "a minor who has had a partner keeps her name and home" {
  var (world, realm) = start_realm(Customs { ..quiet, adult_age: 21 })
  ida = add(edit world, "Ida Pike", :female, 1181)
  world.separate(world.add_partnership(ida, add(edit world, "Ivo", :male, 1181)))
  before = copy world
  world.adopt(realm.royals, ida)
  expect world.person(ida).name == before.person(ida).name
  expect world.households() == before.households()
}

test "a child who loses both adopters goes back to a birth parent" {
  var (world, realm) = start_realm(certain_adoption)
  world.adopt(realm.royals, realm.piers)
  _ = world.kill([realm.hugh, realm.ada, realm.nell])
  expect head_of(world, realm.piers) == realm.joan
  expect run(edit world, 1) == [] and world.person(realm.piers).name.surname == "Vale"
}

test "a child who loses all four parents goes to his adoptive sister, and his own stays alone" {
  var (world, realm) = start_realm()
  Realm { hugh, ada, nell, tom, joan, piers, una, .. } = realm
  joans_home = world.household_of(joan)?.id
  will = add(edit world, "Will Ash", :male, 1176)
  _ = world.add_partnership(will, nell)
  world.adopt(realm.royals, piers)
  _ = world.kill([hugh, ada, tom, joan])
  expect world.household_of(will)?.members == [will, nell, piers]
  home = world.household_of(una) else panic("no household")
  expect home.id == joans_home and home.members == [una]
  expect holders(home.heads) == [(joan, 1200), (una, 1200)]
}

test "an adopted child stays with his adopters when his birth mother moves out" {
  var (world, realm) = start_realm()
  Realm { hugh, nell, tom, .. } = realm
  kit = add(edit world, "Kit Ash", :male, 1198, Parents { mother: nell, father: tom })
  world.adopt(realm.royals, kit)
  will = add(edit world, "Will Ash", :male, 1176)
  _ = world.add_partnership(nell, will)
  expect head_of(world, nell) == will and head_of(world, kit) == hugh
  expect "{world.person(kit).name}" == "Kit Vale" and world.describe(nell, kit) == "son"
}

test "an adopted child who is left alone goes to his other adopter, for as long as one lives" {
  var (world, realm) = start_realm()
  Realm { hugh, ada, nell, joan, piers, royals, .. } = realm
  world.adopt(royals, piers)
  world.separate(royals)
  expect world.household_of(ada)?.members == [ada, piers]
  _ = world.kill([ada])
  expect head_of(world, piers) == hugh
  _ = world.kill([hugh, nell])
  expect head_of(world, piers) == joan
}

// Hugh and Ada adopt Piers. In the next year, Hugh and Joan are partners, and both are widowed.
fn unite_adopter_and_birth_mother(households: HouseholdCustoms) -> (Population, Realm) {
  var customs = Customs { ..quiet, households }
  customs.partners.largest_age_gap = 30
  var (world, realm) = start_realm(customs)
  world.adopt(realm.royals, realm.piers)
  _ = world.kill([realm.ada, realm.tom])
  _ = run(edit world, 1)
  _ = world.add_partnership(realm.hugh, realm.joan)
  (world, realm)
}

test "a birth mother who leaves the adopter doesn't take the child, though she has custody" {
  var (world, realm) = unite_adopter_and_birth_mother(HouseholdCustoms {})
  Realm { hugh, nell, joan, piers, una, .. } = realm
  expect head_of(world, joan) == hugh and head_of(world, una) == hugh
  world.separate(world.person(joan).partnerships[1])
  expect world.household_of(joan)?.members == [joan, una]
  expect world.household_of(hugh)?.members == [hugh, nell, piers]
}

test "an adopter who leaves the birth mother takes the child, though she has custody" {
  var (world, realm) =
    unite_adopter_and_birth_mother(HouseholdCustoms { residence: :wifes_household })
  Realm { hugh, joan, piers, una, .. } = realm
  expect head_of(world, hugh) == joan and head_of(world, piers) == joan
  world.separate(world.person(joan).partnerships[1])
  expect world.household_of(joan)?.members == [joan, una]
  expect world.household_of(hugh)?.members == [hugh, piers]
}

test "an adopted minor doesn't bring a partner home as his birth mother's eldest" {
  var customs = Customs { ..quiet, adult_age: 21 }
  customs.households.residence = :eldest_stays
  var (world, realm) = start_realm(customs)
  ida = add(edit world, "Ida Pike", :female, 1160)
  hal = add(edit world, "Hal Pike", :male, 1160)
  ivo = add(edit world, "Ivo Pike", :male, 1181, Parents { mother: ida, father: hal })
  adopters = add_couple(edit world, 1160)

  // He has had a partner, so the adoption leaves him in his mother's household.
  first = world.add_partnership(ivo, add_princess(edit world, realm))
  world.adopt(world.person(adopters.mother).partnerships[0], ivo)
  world.separate(first)
  _ = run(edit world, 1)
  expect head_of(world, ivo) == ida

  is_orphaned = each(false, true)
  if is_orphaned { _ = world.kill([adopters.mother, adopters.father]) }
  _ = world.add_partnership(ivo, add_princess(edit world, realm))
  expect head_of(world, ivo) == if is_orphaned { ida } else { ivo }
}

// Adds a younger daughter of Hugh and Ada, who heads no household and is nobody's eldest.
fn add_princess(edit world: Population, realm: Realm) -> PersonId {
  add(edit world, "Bess", :female, 1182, Parents { mother: realm.ada, father: realm.hugh })
}
