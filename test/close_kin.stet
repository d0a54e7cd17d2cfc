// Checks that describing close kin is quick, however long the history is.
import families { PersonId, Population, Rates }
import random
import ./timing { add_couple, best_time, demo_rates, is_within, time }

// Keeps about 5,000 alive.
fn grow(years: Int) -> Population {
  var world = Population(1200, demo_rates), rng = random.new(1)
  for _ in 0..100 { _ = add_couple(edit world, 1178, 1180) }
  for _ in 0..years {
    is_full = world.living().size > 5_000
    world.set_rates(if is_full { Rates { ..demo_rates, births: [(18, 0.1)] } } else { demo_rates })
    _ = world.advance(() => rng.next())
  }

  world
}

fn label_mothers(world: Population) {
  for id in world.living() {
    parents = world.person(id).parents else continue
    if world.describe(id, parents.mother) != "mother" { panic("a mother wasn't called one") }
  }
}

// Those who are reached by going up this many generations by birth, and then down that many.
fn kin(world: Population, start: PersonId, up: Int, down: Int) -> List<PersonId> {
  var found: List<PersonId> = [start]
  for _ in 0..up {
    found = found.flat_map(id => world.person(id).all_parents(:birth))
  }

  for _ in 0..down {
    found = found.flat_map(
      id => world.person(id).children.filter(child => world.person(child).was_born_to(id))
    )
  }

  found
}

// Times ten pairs of each kind of kin as far as first cousins, both ways round.
fn time_close_kin(world: Population, ask: fn(PersonId, PersonId)) -> Duration {
  var pairs = List<(PersonId, PersonId)>()
  for (up, down) in [(1, 0), (2, 0), (3, 0), (4, 0), (1, 1), (2, 1), (3, 1), (2, 2)] {
    found = world.living().filter_map(id => {
      nearer = kin(world, id, up - 1, max(down - 1, 0))
      (id, try kin(world, id, up, down).first_where(other => not nearer.has(other)))
    })

    if found.size < 10 { panic("too few kin to time") }
    pairs.extend(found.last_items(10))
  }

  best_time(5, () => time(() => {
    for (a, b) in pairs {
      ask(a, b)
      ask(b, a)
    }
  }))
}

fn time_words(world: Population) -> Duration {
  time_close_kin(world, (a, b) => if world.describe(a, b).is_empty() { panic("no word") })
}

fn time_data(world: Population) -> Duration {
  time_close_kin(world, (a, b) => if world.relation(a, b) is not :related(_) { panic("not kin") })
}

fn main() -> u8 {
  start = Clock.monotonic()
  long = grow(1_000)
  growing = Clock.monotonic() - start
  short = grow(100)
  verdicts = [
    is_within("labelling every mother", time(() => label_mothers(long)), growing),
    is_within("describing close kin after 1,000 years", time_words(long), time_words(short) * 5),
    is_within("relating close kin after 1,000 years", time_data(long), time_data(short) * 5),
  ]
  if verdicts.has(false) { 1 } else { 0 }
}
