// Counts the parts that a plan needs.
import ./plan { Pew }

pub data Parts {
  sections: Map<Int, Int>,  // how many there are of each length
  supports: Int,
  pairs_of_ends: Int,
}

pub fn parts_for(pews: [Pew]) -> Parts {
  claim every length: Int {
    (result.sections.get(length) else 0)
      == pews.flat_map(pew => pew.sections).count(other => other == length)
  }

  claim result.supports == pews.sum(pew => pew.supports.size)
  claim result.pairs_of_ends == pews.size

  var sections = Map<Int, Int>()
  lengths = pews.flat_map(pew => pew.sections)
  for at, length in lengths {
    invariant every counted: Int {
      (sections.get(counted) else 0) == lengths[..at].count(other => other == counted)
    }

    sections.increment(length)
  }

  Parts { sections, supports: pews.sum(pew => pew.supports.size), pairs_of_ends: pews.size }
}
