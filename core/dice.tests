import random

test "a chance of 0 never happens, and one of 1 always does" (bits: u64) {
  expect not happens(0.0, () => bits) and happens(1.0, () => bits)
}

expect below(7, () => 0) == 0 and below(7, () => u64.max_value()) == 6

test "every order of three items is about as likely as any other" {
  var rng = random.new(1), counts = Map<List<Int>, Int>()
  for _ in 0..6000 {
    var items: List<Int> = [1, 2, 3]
    shuffle(edit items, () => rng.next())
    counts.increment(items)
  }

  expect counts.size == 6 and counts.all((_, count) => 900 < count < 1100)
}
