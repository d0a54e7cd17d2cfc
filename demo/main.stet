// Grows a small kingdom for three centuries, and prints who reigned and who is next in line.
// Then it decides a battle and a usurpation, as a game would. An argument is the seed, for another
// history.
import families {
  Customs, Event, Founder, HouseholdCustoms, NamingCustoms, Parents, PersonId, Population, Rates,
  Succession, Title, TitleId,
}
import random

const rates = Rates {
  births: [(18, 0.27), (35, 0.14), (41, 0.05)],
  deaths: [(0, 0.15), (1, 0.03), (5, 0.008), (40, 0.02), (60, 0.06), (75, 0.2), (100, 1.0)],
}

const customs = Customs {
  naming: NamingCustoms { partner_surname: :wife_takes_his },
  households: HouseholdCustoms { residence: :eldest_stays },
  succession: Succession { sex: :first(:male) },
}

// Adds a couple with a son and a daughter, and returns the father.
fn add_family(edit world: Population, surname: Str, names: [Str; 4]) -> PersonId {
  father = world.add_founder(Founder { given_name: names[0], surname, sex: :male, born: 1170 })
  mother = world.add_founder(Founder { given_name: names[1], surname, sex: :female, born: 1174 })
  _ = world.add_partnership(mother, father)
  parents = Parents { mother, father }
  _ = world.add_founder(Founder { given_name: names[2], surname, sex: :male, born: 1195, parents })
  _ = world.add_founder(Founder {
    given_name: names[3],
    surname,
    sex: :female,
    born: 1197,
    parents,
  })

  father
}

fn with_dates(world: Population, id: PersonId) -> Text {
  person = world.person(id)
  dates = if person.died is some(died) { "{person.born}-{died}" } else { "born {person.born}" }
  "{person.name} ({dates})"
}

fn print_title(world: Population, title: Title) {
  Console.print("\n{title.name}")
  for at, tenure in title.tenures {
    tie = if at == 0 {
      "first holder"
    } else {
      world.describe(title.tenures[at - 1].holder, tenure.holder)
    }

    Console.print("  {tenure.since}  {with_dates(world, tenure.holder)}, {tie}")
  }

  if title.extinct_in is some(year) { Console.print("  {year}  extinct") }
  print_heirs(world, title)
}

fn print_heirs(world: Population, title: Title) {
  holder = title.holder() else return
  for heir in world.line_of_succession(title.id).first_items(3) {
    Console.print("  heir  {with_dates(world, heir)}, {world.describe(holder, heir)}")
  }
}

fn print_household(world: Population, id: PersonId) {
  household = world.household_of(id) else return
  Console.print("\nThe {household.name} household, founded in {household.heads[0].since}")
  for member in household.members {
    Console.print("  {with_dates(world, member)}, {world.describe(id, member)}")
  }
}

fn print_events(world: Population, events: [Event]) {
  for event in events {
    match event {
      :died(id) => Console.print("  {with_dates(world, id)} falls")
      :inherited(title, heir) =>
        Console.print("  {with_dates(world, heir)} inherits {world.title(title).name}")
      :extinct(title) => Console.print("  Nobody is left to inherit {world.title(title).name}")
      else => {}
    }
  }
}

// The monarch and the first two adults in line die together, so neither of those ever reigns.
fn fight_battle(edit world: Population, crown: TitleId) {
  monarch = world.title(crown).holder() else return
  adults = world.line_of_succession(crown)
    .filter(id => world.year() - world.person(id).born >= customs.adult_age)
  Console.print("\nA battle in {world.year()}")
  events = world.kill([monarch] + adults.first_items(2))
  print_events(world, events)
}

// The head of the largest other household takes the crown, and bars the monarch from it for good.
fn usurp(edit world: Population, crown: TitleId) {
  monarch = world.title(crown).holder() else return
  rivals = world.households().filter(household => not household.members.has(monarch))
  usurper = rivals.max_by(household => household.members.size)?.head() else return
  world.grant(crown, usurper)
  _ = world.bar(crown, monarch)
  Console.print("\nA usurper in {world.year()}")
  Console.print("  {with_dates(world, usurper)} takes the crown from {with_dates(world, monarch)}")
  print_heirs(world, world.title(crown))
}

fn main() -> u8 {
  seed = (Env.args().first() else "1").to_int() else {
    Log.line("the seed has to be a whole number")
    return 2
  }

  var world = Population(1200, rates, customs), rng = random.new(seed)
  king = add_family(edit world, "Vale", ["Aldous", "Maud", "Hugh", "Edith"])
  earl = add_family(edit world, "Marsh", ["Conrad", "Sybil", "Piers", "Joan"])
  _ = add_family(edit world, "Rook", ["Giles", "Thea", "Ivo", "Nell"])
  crown = world.add_title("The Crown, which sons inherit before daughters", king)
  _ = world.add_title("The Earldom, which only sons inherit", earl, Succession {
    sex: :only(:male),
  })

  for _ in 0..300 { _ = world.advance(() => rng.next()) }

  Console.print(
    "By {world.year()}, {world.people().size} people have lived, and {world.living().size} are alive."
  )
  for title in world.titles() { print_title(world, title) }
  if world.title(crown).holder() is some(monarch) { print_household(world, monarch) }
  fight_battle(edit world, crown)
  usurp(edit world, crown)
  0
}
