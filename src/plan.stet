// The finished plan: where each pew stands, and what it's made of. The search only proposes the
// places, and they're checked here against the room.
import ./catalogue { Catalogue }
import ./geometry { Rect }
import ./job { Job }
import ./layout { Grid }
import ./rows
import ./supports

pub data Pew {
  footprint: Rect,
  seats: Int,
  sections: List<Int>,  // their lengths, from the left
  supports: List<Int>,  // their distances from the left end of the bench
}

pub type Plan {
  pub readonly grid: Grid,
  pub readonly pews: List<Pew>,  // row by row from the front, and left to right
}

// Returns none if no pew fits.
pub fn make(job: Job) -> Plan? {
  proposal = try layout.best(job)
  pews = proposal.pews.map(pew => build(pew, proposal.catalogue, job))
  if not stand_clear(pews, job) { panic("the search put a pew where there's no space for it") }

  Plan { grid: proposal.grid, pews }
}

pub fn Plan.seats(self) -> Int { @pews.sum(pew => pew.seats) }

pub fn Plan.rows(self) -> List<[Pew]> { @pews.chunks_by(pew => pew.footprint.front) }

fn build(pew: rows.Pew, catalogue: Catalogue, job: Job) -> Pew {
  sections = catalogue.divide(pew.seats).map(seats => seats * job.design.seat_width)
  Pew {
    footprint: pew.footprint,
    seats: pew.seats,
    supports: supports.under_bench(sections, job.design.max_span),
    sections,
  }
}

fn stand_clear(pews: [Pew], job: Job) -> Bool {
  for at, pew in pews {
    if not job.room.has_space_for(pew.footprint) { return false }
    if at > 0 and not follows(pew.footprint, pews[at - 1].footprint, job.room.legroom) {
      return false
    }
  }

  true
}

// Whether a pew is further along the same row as an earlier one, or has its legroom behind it.
fn follows(pew: Rect, earlier: Rect, legroom: Int) -> Bool {
  is_same_row = pew.front == earlier.front and pew.back == earlier.back
  if is_same_row { earlier.right <= pew.left } else { earlier.back + legroom <= pew.front }
}
