// Counts the parts that a plan needs.
import ./plan { Pew }

pub data Parts {
  sections: Map<Int, Int>,  // how many there are of each length
  supports: Int,
  pairs_of_ends: Int,
}

pub fn parts_for(pews: [Pew]) -> Parts {
  claim every length: Int {
    (result.sections.get(length) else 0)
      == pews.sum(pew => pew.sections.count(other => other == length))
  }

  claim result.supports == pews.sum(pew => pew.supports.size)
  claim result.pairs_of_ends == pews.size

  var sections = Map<Int, Int>()
  for pew in pews {
    for length in pew.sections { sections.increment(length) }
  }

  Parts { sections, supports: pews.sum(pew => pew.supports.size), pairs_of_ends: pews.size }
}
