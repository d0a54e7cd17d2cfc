// Checks that describing close kin is quick, however long the history is.
import families { Population, Rates }
import random
import ./timing { add_couple, demo_rates, is_within, time }

// Keeps about 5,000 alive.
fn grow(years: Int) -> Population {
  var world = Population(1200, demo_rates), rng = random.new(1)
  for _ in 0..100 { _ = add_couple(edit world, 1178, 1180) }
  for _ in 0..years {
    is_full = world.living().size > 5_000
    world.set_rates(if is_full { Rates { ..demo_rates, births: [(18, 0.1)] } } else { demo_rates })
    _ = world.advance(() => rng.next())
  }

  world
}

fn label_mothers(world: Population) {
  for id in world.living() {
    parents = world.person(id).parents else continue
    if world.describe(id, parents.mother) != "mother" { panic("a mother wasn't called one") }
  }
}

fn main() -> u8 {
  start = Clock.monotonic()
  long = grow(1_000)
  growing = Clock.monotonic() - start
  if is_within("labelling every mother", time(() => label_mothers(long)), growing) { 0 } else { 1 }
}
