// The customs that a population lives by.

// A span of ages in years, which includes both ends.
pub data Ages { youngest: Int, oldest: Int }

pub fn Ages.has(self, age: Int) -> Bool { @youngest <= age <= @oldest }

pub data Customs {
  mothers: Ages = Ages { youngest: 18, oldest: 45 },
  fathers: Ages = Ages { youngest: 18, oldest: 70 },
}
