// The finished plan: where each pew stands, and what it's made of. The search only proposes the
// places, and they're checked here against the room.
part plan_rules

import ./catalogue { Catalogue, singles_needed }
import ./geometry { Rect }
import ./job { Job }
import ./layout { Grid }
import ./room { Room }
import ./rows
import ./runs { Entry }
import ./supports

pub data Pew {
  footprint: Rect,
  seats: Int,
  sections: List<Int>,  // their lengths as cut, from the left
  supports: List<Int>,  // their distances from the left end of the bench
}

pub type Plan {
  pub readonly entry: Entry?,  // the one that governs the plan, if the survey has a `way_out` table
  pub readonly grid: Grid,
  pub readonly pews: List<Pew>,      // row by row from the front, and left to right
  pub readonly seats_given_up: Int,  // how many more it would have without the table
}

// Returns none if no pew fits, or none is left under the `way_out` table.
pub fn make(job: Job) -> Plan? {
  claim if result is some(plan) {
    every pew in plan.pews { can_be_built(pew, job) }
  }

  claim if result is some(plan) { has_at_most_three_sizes(plan.pews) }

  claim if result is some(plan) {
    every pew in plan.pews { has_fewest_singles(pew, job) }
  }

  claim if result is some(plan) { job.may_use(plan.entry) }

  // So there's a plan whenever any entry, spacing and offset has a seat.
  claim layout.no_layout_has_more(
    if result is some(plan) { plan.pews.sum(pew => pew.seats) } else { 0 },
    job,
  )

  claim if result is some(plan) {
    layout.no_layout_needs_fewer(
      plan.pews.sum(pew => singles_in(pew, job)),
      plan.pews.sum(pew => pew.seats),
      job,
    )
  }

  claim if result is some(plan) and plan.entry is not none {
    layout.is_most_without_table(plan.pews.sum(pew => pew.seats) + plan.seats_given_up, job)
  }

  // These four hold because of the checks below.
  claim if result is some(plan) {
    every pew in plan.pews { job.room_under(plan.entry).allows(pew.footprint) }
  }

  claim if result is some(plan) {
    are_clear_of_each_other(plan.pews, job.legroom_under(plan.entry))
  }

  claim if result is some(plan) and plan.entry is some(entry) {
    are_within_limits(plan.pews, entry, job.room_under(plan.entry))
  }

  claim if result is some(plan) and plan.entry is not none {
    every pew in plan.pews { is_not_shut_in(pew.footprint, job.room_under(plan.entry)) }
  }

  proposal = try layout.best(job)
  pews = proposal.pews.map(pew => build(pew, proposal.catalogue, job))
  room = job.room_under(proposal.entry)
  if not stand_clear(pews, room) { panic("the search put a pew where there's no space for it") }
  if proposal.entry is some(entry) and not keep_run_limits(pews, entry, room) {
    panic("the search kept a run that's shut in, or is over its limit")
  }

  seats_given_up = if proposal.entry is none {
    0
  } else {
    layout.seats_without_table(job) - pews.sum(pew => pew.seats)
  }

  Plan { entry: proposal.entry, grid: proposal.grid, pews, seats_given_up }
}

pub fn Plan.seats(self) -> Int { @pews.sum(pew => pew.seats) }

pub fn Plan.rows(self) -> List<[Pew]> { @pews.chunks_by(pew => pew.footprint.front) }

fn build(pew: rows.Pew, catalogue: Catalogue, job: Job) -> Pew {
  proved require pew.is_made_to(job.design), catalogue.is_within(job.max_section_seats())
  claim can_be_built(result, job)
  claim lengths_in(catalogue, job.design.seat_width).can_make(result)
  claim has_fewest_singles(result, job)
  claim singles_in(result, job) == singles_needed(pew.seats, job.max_section_seats())

  sections = catalogue.divide(pew.seats).map(seats => seats * job.design.seat_width)
  Pew {
    footprint: pew.footprint,
    seats: pew.seats,
    supports: supports.under_bench(sections, job.design.max_span),
    sections,
  }
}

fn stand_clear(pews: [Pew], room: Room) -> Bool {
  claim if result {
    every pew in pews { room.allows(pew.footprint) }
  }

  claim if result and every pew in pews { has_area(pew.footprint) } {
    are_clear_of_each_other(pews, room.legroom)
  }

  for at, pew in pews {
    invariant if every other in pews { has_area(other.footprint) } {
      every later in 0..at {
        every earlier in 0..later {
          follows(pews[later].footprint, pews[earlier].footprint, room.legroom)
        }
      }
    }

    if not room.has_space_for(pew.footprint) { return false }
    if at > 0 and not follows(pew.footprint, pews[at - 1].footprint, room.legroom) { return false }
  }

  true
}

// Whether a pew is further along the same row as an earlier one, or has its legroom behind it.
fn follows(pew: Rect, earlier: Rect, legroom: Int) -> Bool {
  is_same_row = pew.front == earlier.front and pew.back == earlier.back
  if is_same_row { earlier.right <= pew.left } else { earlier.back + legroom <= pew.front }
}

// The search judged each run before it was cut, and this judges what's left.
fn keep_run_limits(pews: [Pew], entry: Entry, room: Room) -> Bool {
  claim if result { are_within_limits(pews, entry, room) }
  claim if result {
    every pew in pews { is_not_shut_in(pew.footprint, room) }
  }

  var first = 0
  for last, pew in pews {
    invariant 0 <= first <= last and not is_joined_to_next(pews, first - 1, room)
    invariant every at in first..last { is_joined_to_next(pews, at, room) }
    invariant every end in 0..last {
      every start in 0..=end {
        if is_run(pews, start, end, room) { is_within_limit(pews, start, end, entry, room) }
      }
    }

    if runs.open_ends(pew.footprint, pew.footprint, room) == (false, false) { return false }
    if pews.get(last + 1) is some(next) and runs.are_joined(pew.footprint, next.footprint, room) {
      continue
    }

    limit = match runs.open_ends(pews[first].footprint, pew.footprint, room) {
      (true, true) => entry.two_aisles
      (true, false) | (false, true) => entry.one_aisle
      (false, false) => return false
    }

    if pews[first..=last].sum(member => member.seats) > limit { return false }
    first = last + 1
  }

  true
}
