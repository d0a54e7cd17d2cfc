// The customs that a population lives by.

// A span of ages in years, which includes both ends.
pub data Ages { youngest: Int, oldest: Int }

pub fn Ages.has(self, age: Int) -> Bool { @youngest <= age <= @oldest }

pub data AdoptionCustoms {
  // Each adoptive parent is at least this many years older than the child.
  least_age_gap: Int = 18,
}

pub data Customs {
  // Anyone younger is a minor.
  adult_age: Int = 16,
  mothers: Ages = Ages { youngest: 18, oldest: 45 },
  fathers: Ages = Ages { youngest: 18, oldest: 70 },
  adoption: AdoptionCustoms = AdoptionCustoms {},
}
