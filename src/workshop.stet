// Counts the parts that a plan needs.
import ./job { Job }
import ./plan { Pew }
import ./supports

pub data Parts {
  sections: Map<Int, Batch>,  // by their length as cut
  supports: Int,
  pairs_of_ends: Int,
}

// How many sections to make of one length, and where each has its own supports once it's cut.
pub data Batch { count: Int, made_length: Int, supports: List<Int> }

pub fn parts_for(pews: [Pew], job: Job) -> Parts {
  claim every length: Int {
    (result.sections.get(length)?.count else 0)
      == pews.flat_map(pew => pew.sections).count(other => other == length)
  }

  // `plan.make` claims that a pew has these same supports under each section.
  claim every length, batch in result.sections {
    batch.count > 0 and batch.supports == supports.evenly_spaced(length, job.design.max_span)
  }

  claim every length, batch in result.sections {
    batch.made_length - length == job.sections.overlength
  }

  // The workshop is never asked for a section that won't go through the door.
  claim if every pew in pews { plan.can_be_built(pew, job) } {
    every _, batch in result.sections { batch.made_length <= job.sections.max_length }
  }

  claim result.supports == pews.sum(pew => pew.supports.size)
  claim result.pairs_of_ends == pews.size

  var sections = Map<Int, Batch>()
  lengths = pews.flat_map(pew => pew.sections)
  for at, length in lengths {
    invariant every counted: Int {
      (sections.get(counted)?.count else 0) == lengths[..at].count(other => other == counted)
    }

    if edit sections.get(length) is some(batch) {
      batch.count += 1
    } else {
      sections[length] = Batch {
        count: 1,
        made_length: length + job.sections.overlength,
        supports: supports.under_section(length, job.design.max_span),
      }
    }
  }

  Parts { sections, supports: pews.sum(pew => pew.supports.size), pairs_of_ends: pews.size }
}
