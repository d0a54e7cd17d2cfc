import families { Ages, Customs, Parents, Population, Rates }
import ./support/helpers { add, add_couple, run, settled, still }

test "however high the rate, children come only at the allowed ages" {
  customs = Customs {
    ..settled,
    mothers: Ages { youngest: 22, oldest: 30 },
    fathers: Ages { youngest: 18, oldest: 24 },
  }

  var world = Population(20, Rates { births: [(0, 1.0)], deaths: [] }, customs)
  parents = add_couple(edit world, 0)
  _ = run(edit world, 12)
  expect world.person(parents.mother).children.map(id => world.person(id).born) == [22, 23, 24]
}

test "the death rate for age 0 applies in the year of birth" {
  var world = Population(20, Rates { births: [(0, 1.0)], deaths: [(0, 1.0), (1, 0.0)] }, settled)
  _ = add_couple(edit world, 0)
  events = run(edit world, 1)
  baby = world.people()[2].id
  expect events == [:born(baby), :died(baby)]
  expect world.household_of(baby) is none and world.living().size == 2
}

test "a title skips an heir who dies in the same year as its holder, and ends with the line" {
  var world = Population(40, Rates { births: [], deaths: [] }, settled)
  parents = add_couple(edit world, 0)
  son = add(edit world, "Hal", :male, 20, parents)
  daughter = add(edit world, "Ida", :female, 21, parents)
  crown = world.add_title("Crown", parents.father)
  world.set_rates(Rates { births: [], deaths: [(50, 1.0)], male_deaths: [(0, 1.0)] })
  expect run(edit world, 1) == [:died(parents.father), :died(son), :inherited(crown, daughter)]
  expect run(edit world, 99) == [:died(parents.mother), :died(daughter), :extinct(crown)]
  expect world.title(crown).extinct_in == 71 and world.year() == 140
  expect world.add_title("Earldom", son) fails :dead
}

test "a new king isn't his own heir, though the title was read before he had it" (seed: u32) {
  var world = Population(1200, Rates { ..still, deaths: [(51, 1.0)] })
  hugh = add(edit world, "Hugh", :male, 1150)
  parents = Parents { mother: add(edit world, "Ada", :female, 1160), father: hugh }
  _ = world.add_partnership(parents.mother, hugh)
  ivo = add(edit world, "Ivo", :male, 1190, parents)
  nell = add(edit world, "Nell", :female, 1192, parents)
  crown = world.add_title("The Crown", hugh)
  kept = copy world.title(crown)
  expect world.line_of_succession(crown) == [ivo, nell]
  _ = run(edit world, 1, seed)
  expect world.title(crown).holder() == ivo
  for id in [crown, kept.id, world.titles()[0].id] { expect world.line_of_succession(id) == [nell] }
}

test "births and deaths come at about the given rates" {
  var world =
    Population(20, Rates { births: [(0, 0.5)], deaths: [(1, 0.1)], daughters: 0.25 }, settled)
  for _ in 0..2000 { _ = add_couple(edit world, 0) }
  events = run(edit world, 1)
  expect 920 < events.count(event => event is :born(_)) < 1080
  expect 200 < events.count(event => event is :born(id) and world.person(id).sex is :female) < 300
  expect 340 < events.count(event => event is :died(_)) < 460
}

test "the caller's own numbers may come from a port" {
  var world = Population(20, Rates { births: [(0, 1.0)], deaths: [] }, settled)
  _ = add_couple(edit world, 0)
  expect world.advance(() => Random.bytes(8).le64(0) else panic("eight bytes")) is [:born(_)]
}
