// What the scripts that check speed have in common. Most of their limits are other times from the
// same run, so that they pass on a slow machine too.
import families { Founder, Parents, PersonId, Population, Rates, Sex }

pub const demo_rates = Rates {
  births: [(18, 0.27), (35, 0.14), (41, 0.05)],
  deaths: [(0, 0.15), (1, 0.03), (5, 0.008), (40, 0.02), (60, 0.06), (75, 0.2), (100, 1.0)],
}

pub fn add(edit world: Population, sex: Sex, born: i32, parents: Parents? = none) -> PersonId {
  world.add_founder(Founder { given_name: "Kit", surname: "Vale", sex, born, parents })
}

pub fn add_couple(edit world: Population, his_birth: i32, her_birth: i32) -> Parents {
  father = add(edit world, :male, his_birth)
  mother = add(edit world, :female, her_birth)
  _ = world.add_partnership(father, mother)
  Parents { mother, father }
}

pub fn time<E>(job: fn() fails E) -> Duration fails E {
  start = Clock.monotonic()
  job()
  Clock.monotonic() - start
}

// Returns the least of several timings, since another process may interrupt one.
pub fn best_time<E>(tries: Size, time_once: fn() -> Duration fails E) -> Duration fails E {
  List.filled_by(tries, _ => time_once()).min() else panic("it was timed")
}

// Prints the two times, and returns whether the job kept to its limit.
pub fn is_within(job: Str, taken: Duration, limit: Duration) -> Bool {
  verdict = if taken <= limit { "ok" } else { "TOO SLOW" }
  Console.print("{verdict}: {job} took {taken}, and may take {limit}")
  taken <= limit
}
