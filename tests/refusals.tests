// How a refusal reads when it's shown as text.
import families { Customs, NamingCustoms, Parents, Population }
import ./support/helpers { Realm, add, start_realm, still }

test "a refused change says why in a sentence" {
  var (world, realm) = start_realm()
  Realm { hugh, ada, nell, tom, royals, .. } = realm
  expect world.adopt(royals, nell) fails first
    and "{first}" == "that person was born to one of the adopters"

  ivo = add(edit world, "Ivo", :male, 1175, Parents { mother: ada, father: hugh })
  expect world.add_partnership(ivo, nell) fails second
    and "{second}" == "they are too closely related"

  rooks = world.person(tom).partnerships[0]
  world.separate(rooks)
  expect world.separate(rooks) fails third and "{third}" == "that partnership has already ended"
}

test "refused customs name the field that's wrong" {
  nameless = Customs { naming: NamingCustoms { male_names: [] } }
  expect Population(1200, still, nameless) fails error
    and "{error}" == "naming.male_names needs at least one name"
}
