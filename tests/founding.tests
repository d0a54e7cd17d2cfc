import families {
  Ages, Band, Customs, NamingCustoms, PartnerCustoms, Population, Rates, Succession,
}
import ./support/helpers { add, add_couple, still }

test "a founding family shares a household, and its children are in line for a title" {
  var world =
    Population(1200, still, Customs { naming: NamingCustoms { partner_surname: :wife_takes_his } })
  parents = add_couple(edit world, 1170)
  son = add(edit world, "Hal", :male, 1195, parents)
  daughter = add(edit world, "Ida", :female, 1192, parents)
  crown = world.add_title("Crown", parents.father)
  earldom = world.add_title("Earldom", parents.father, Succession { sex: :only(:male) })

  expect "{world.person(parents.mother).name}" == "Eve Vale"
  expect world.partner(parents.mother) == parents.father
  expect world.titles().map(title => title.id) == [crown, earldom]
  expect world.household_of(son)?.members == [parents.mother, parents.father, son, daughter]
  expect world.line_of_succession(crown) == [daughter, son]
  expect world.line_of_succession(earldom) == [son]
}

test "a title follows the customs' succession, unless it's given its own" {
  sons_first = Succession { sex: :first(:male) }
  var world = Population(1200, still, Customs { succession: sons_first })
  parents = add_couple(edit world, 1170)
  daughter = add(edit world, "Ida", :female, 1192, parents)
  son = add(edit world, "Hal", :male, 1195, parents)
  crown = world.add_title("Crown", parents.father)
  earldom = world.add_title("Earldom", parents.father, Succession {})

  expect world.title(crown).succession == sons_first
  expect world.line_of_succession(crown) == [son, daughter]
  expect world.line_of_succession(earldom) == [daughter, son]
}

test "founders are held to the customs, and a refusal adds nothing" {
  var world = Population(1200, still)
  parents = add_couple(edit world, 1160)
  son = add(edit world, "Hal", :male, 1180, parents)
  daughter = add(edit world, "Ida", :female, 1181, parents)
  expect add(edit world, "Ivo", :male, 1177, parents) fails :wrong_age
  expect add(edit world, "Ivo", :male, 1201) fails :not_born_yet
  expect world.add_partnership(son, daughter) fails :too_close
  expect world.add_partnership(son, son) fails :wrong_sex
  expect world.people().size == 4 and world.living().size == 4 and world.partnerships().size == 1
}

test "founders may be twins, and the first recorded is the elder" {
  var world = Population(1200, still)
  parents = add_couple(edit world, 1170)
  twins = ["Hal", "Ivo"].map(name => add(edit world, name, :male, 1200, parents))
  crown = world.add_title("Crown", parents.father)
  expect world.line_of_succession(crown) == twins
}

test "rates and customs with no clear meaning are refused" {
  unordered = Rates { births: [], deaths: [(5, 0.1), (each(4, 5), 0.2)] }
  backward = Customs { mothers: Ages { youngest: 40, oldest: 20 } }
  nameless = Customs { naming: NamingCustoms { male_names: [] } }
  expect Population(0, unordered) fails :unordered_bands("deaths")
  expect Population(0, still, backward) fails :impossible_ages("mothers")
  expect Population(0, still, nameless) fails :no_names("naming.male_names")
  var world = Population(0, still)
  expect world.set_rates(unordered) fails :unordered_bands("deaths")
}

test "every field with no clear meaning is named in the error" {
  backward = each(Ages { youngest: 21, oldest: 20 }, Ages { youngest: -1, oldest: 20 })
  unordered: List<Band> = [(5, 0.1), (5, 0.2)]
  expect Population(0, Rates { ..still, births: unordered }) fails :unordered_bands("births")
  expect Population(0, Rates { ..still, male_deaths: unordered }) fails :unordered_bands(
    "male_deaths"
  )
  expect Population(0, still, Customs { fathers: backward }) fails :impossible_ages("fathers")
  expect Population(0, still, Customs {
    partners: PartnerCustoms { women: backward },
  }) fails :impossible_ages("partners.women")

  expect Population(0, still, Customs {
    partners: PartnerCustoms { men: backward },
  }) fails :impossible_ages("partners.men")

  expect Population(0, still, Customs {
    naming: NamingCustoms { female_names: [] },
  }) fails :no_names("naming.female_names")

  expect Population(0, still, Customs {
    naming: NamingCustoms { outsider_surnames: [] },
  }) fails :no_names("naming.outsider_surnames")
}
