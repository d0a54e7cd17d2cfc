// Checks that a household's size doesn't slow down years or deaths.
import families { Customs, HouseholdCustoms, PartnerCustoms, Population, Rates }
import random
import ./timing { add, add_couple, best_time, is_within, time }

const still = Rates { births: [], deaths: [] }

// A father dies together with every other one of his 200,000 sons, who all live at home.
fn time_battle_of_sons() -> Duration {
  var world = Population(1200, still, Customs { households: HouseholdCustoms { crowded_at: none } })
  parents = add_couple(edit world, 1150, 1155)
  sons = List.filled_by(200_000, _ => add(edit world, :male, 1180, parents))
  dead = [parents.father] + sons.chunks(2).map(pair => pair[0])
  taken = time(() => { _ = world.kill(dead) })
  home = world.household_of(parents.mother) else panic("the widow has a home")
  if home.head() != parents.mother { panic("the widow isn't the head") }
  if home.members != [parents.mother] + sons.chunks(2).map(pair => pair[1]) {
    panic("the members aren't the survivors, in the order they came")
  }

  taken
}

// Four couples have 300,000 descendants, and with no limit four households hold nearly all of them.
// Everyone would pair off or part at once, but they all end up held back, the last ones while
// single.
fn grow(crowded_at: Size?) -> Population {
  customs = Customs {
    households: HouseholdCustoms { residence: :husbands_household, crowded_at },
    partners: PartnerCustoms {
      seeking_chance: 1.0,
      separation_chance: 1.0,
      outsiders: :barred,
      forbidden_degree: 2,
    },
  }

  var world = Population(1200, Rates { births: [(18, 0.3)], deaths: [] }, customs)
  var rng = random.new(1)
  for _ in 0..4 { _ = add_couple(edit world, 1178, 1180) }
  while world.living().size < 200_000 {
    for id in copy world.living() {
      if world.partner(id) is not none { world.hold_back(id) }
    }

    _ = world.advance(() => rng.next())
  }

  for _ in 0..12 {
    for id in copy world.living() { world.hold_back(id) }
    _ = world.advance(() => rng.next())
  }

  world
}

// Every way in which many people leave their households at once.
type Upheaval = matches | partings | plague | plague_of_adults | battle | battle_of_adults

fn undergo(edit world: Population, upheaval: Upheaval) {
  var rng = random.new(2)
  everyone = copy world.living()
  match upheaval {
    :matches => for id in everyone {
      if world.partner(id) is none { world.release(id) }
    }
    :partings => for id in everyone {
      if world.partner(id) is not none { world.release(id) }
    }
    :plague => world.set_rates(Rates { ..still, deaths: [(0, 0.5)] })
    :plague_of_adults => world.set_rates(Rates { ..still, deaths: [(16, 1.0)] })
    :battle => _ = world.kill(everyone.filter(id => Int(id) % 2 == 0))
    :battle_of_adults =>
      _ = world.kill(everyone.filter(id => world.year() - world.person(id).born >= 16))
  }

  if upheaval is not :battle | :battle_of_adults { _ = world.advance(() => rng.next()) }
}

fn time_upheaval(start: Population, upheaval: Upheaval) -> Duration {
  best_time(3, () => {
    var world = copy start
    time(() => undergo(edit world, upheaval))
  })
}

fn main() -> u8 {
  var verdicts: List<Bool> = [is_within("a battle of sons", time_battle_of_sons(), 1s)]
  crowded = grow(12)
  unlimited = grow(none)
  if unlimited.people() != crowded.people() { panic("the two histories differ") }
  if not unlimited.households().any(home => home.members.size > 50_000) { panic("none is large") }
  for upheaval in Upheaval.all {
    limit = time_upheaval(crowded, upheaval) * 2
    verdicts.push(is_within(upheaval.name, time_upheaval(unlimited, upheaval), limit))
  }

  if verdicts.has(false) { 1 } else { 0 }
}
