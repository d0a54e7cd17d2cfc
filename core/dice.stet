// Turns the user's random numbers into choices. Each call of `draw` gives 64 random bits, and any
// value will do, so nothing here draws again until it likes the answer.

pub type Chance = F64 where 0.0 <= it <= 1.0

pub fn happens(chance: Chance, draw: fn() -> u64) -> Bool {
  F64(draw() >> 11) < chance * F64(1 << 53)
}

// Returns a number from 0 to count - 1.
pub fn below(count: Size, draw: fn() -> u64) -> Int {
  require count > 0

  Int(draw().mul_high(u64(count)))
}

pub fn one_of<T: Copy>(items: [T], draw: fn() -> u64) -> T {
  require items.size > 0

  items[below(items.size, draw)]
}

pub fn shuffle<T>(edit items: [T], draw: fn() -> u64) {
  claim is_permutation(items, old items)

  for last in reverse 1..items.size { items.swap(last, below(last + 1, draw)) }
}
