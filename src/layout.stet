// Tries row spacings and offsets, under each entry of any `way_out` table, and keeps the layout
// with the most seats, then the fewest singles (one-seat sections), and then the least work.
part layout_cache, layout_rules, proofs/layout

import ./catalogue { Catalogue, Choice, Demand, Rank }
import ./job { Job }
import ./rows { Pew }
import ./runs { Entry }

// Rows have their front edges at `first`, and every `spacing` behind it.
pub data Grid { first: Int, spacing: Int }

pub data Layout {
  entry: Entry?,
  grid: Grid,
  pews: List<Pew>,  // row by row from the front, and left to right
  catalogue: Catalogue,
  catalogue_rank: Rank,
}

// Returns none if no grid is left with a pew.
pub fn best(job: Job) -> Layout? {
  claim if result is some(layout) { job.may_use(layout.entry) and layout.is_on_its_grid(job) }
  claim no_layout_has_more(if result is some(layout) { seats_in(layout.pews) } else { 0 }, job)
  claim if result is some(layout) {
    no_layout_needs_fewer(singles_for(layout.pews, job), seats_in(layout.pews), job)
  }

  if job.way_out.is_empty() { return best_under(job, none) }

  var winner: Layout? = none
  for at, entry in job.way_out {
    invariant if winner is some(layout) { job.may_use(layout.entry) and layout.is_on_its_grid(job) }
    invariant every tried in job.way_out[..at] { is_best_under(winner, job, tried) }

    layout = best_under(job, entry) else continue
    if winner is some(other) and other.rank(job) <= layout.rank(job) { continue }
    winner = layout
  }

  winner
}

// Lower is better. Up to the last, these are in the order that `best_under` goes by.
fn Layout.rank(self, job: Job) -> (Int, Int, Rank, Int, Int, Int) {
  seats = @pews.sum(pew => pew.seats)
  singles = total_singles(@pews, job)
  (-seats, singles, @catalogue_rank, -@grid.spacing, @grid.first, -(@entry?.legroom else 0))
}

fn best_under(job: Job, entry: Entry?) -> Layout? {
  claim if result is some(layout) { layout.entry == entry and layout.is_on_its_grid(job) }
  claim no_grid_has_more(if result is some(layout) { seats_in(layout.pews) } else { 0 }, job, entry)
  claim if result is some(layout) {
    no_grid_needs_fewer(singles_for(layout.pews, job), seats_in(layout.pews), job, entry)
  }

  var cache = RowCache(job, entry)
  grids = fullest_grids(job, entry, edit cache)
  (grid, choice) = try simplest(grids, job, cache)

  var pews = List<Pew>()
  for front in grid.first..=last_front(job) by grid.spacing {
    invariant seats_in(pews) + seats_from(front, grid.spacing, job, entry)
      == seats_on(grid, job, entry)
    invariant singles_for(pews, job) + singles_from(front, grid.spacing, job, entry)
      == singles_on(grid, job, entry)

    pews += fill_row(front, job, entry)
  }

  Layout { entry, grid, pews, catalogue: choice.catalogue, catalogue_rank: choice.rank }
}

// The seats that the job would have with no `way_out` table.
pub fn seats_without_table(job: Job) -> Int {
  claim is_most_without_table(result, job)

  layout = best_under(job, none) else return 0
  layout.pews.sum(pew => pew.seats)
}

fn fill_row(front: Int, job: Job, entry: Entry?) -> List<Pew> {
  claim every pew in result { pew.is_made_to(job.design) }

  limits = entry else return rows.fill(job.room, job.design, front)
  room = job.room_under(entry)
  runs.cut_row(rows.fill(room, job.design, front), limits, job.design, room)
}

// The claims use `singles_for`, and don't share this.
fn total_singles(pews: [Pew], job: Job) -> Int {
  pews.sum(pew => catalogue.singles_needed(pew.seats, job.max_section_seats()))
}

fn first_front(job: Job) -> Int {
  job.room.outline.bounds.front + max(job.room.legroom, job.room.wall_clearance)
}

fn last_front(job: Job) -> Int { job.room.outline.bounds.back - job.design.depth }

// The grids that tie for the most seats and then the fewest singles, widest spacing first, and then
// smallest offset.
fn fullest_grids(job: Job, entry: Entry?, edit cache: RowCache) -> List<Grid> {
  proved require cache.is_true_of(job), cache.entry == entry
  claim if result.is_empty() { no_grid_has_more(0, job, entry) }
  claim every grid in result {
    is_on_the_steps(grid, job, entry)
      and seats_on(grid, job, entry) > 0
      and no_grid_has_more(seats_on(grid, job, entry), job, entry)
      and no_grid_needs_fewer(singles_on(grid, job, entry), seats_on(grid, job, entry), job, entry)
  }

  var grids = List<Grid>(), most_seats = 1, fewest_singles = 0
  for spacing in job.spacing.min..=job.spacing.max by job.spacing.step {
    invariant cache.is_true_of(job) and are_fullest(grids, most_seats, spacing, 0, job, entry)
    invariant need_fewest(grids, fewest_singles, most_seats, spacing, 0, job, entry)

    if spacing < job.design.depth + job.legroom_under(entry) { continue }

    for offset in 0..spacing by job.spacing.step {
      invariant cache.is_true_of(job)
        and are_fullest(grids, most_seats, spacing, offset, job, entry)
      invariant need_fewest(grids, fewest_singles, most_seats, spacing, offset, job, entry)

      grid = Grid { first: first_front(job) + offset, spacing }
      seats = cache.count_seats(job, grid)
      proof next_steps_skip_nothing(spacing, offset, job)
      if seats < most_seats { continue }

      singles = cache.count_singles(job, grid)
      if grids.is_empty() or seats > most_seats or singles < fewest_singles {
        most_seats = seats
        fewest_singles = singles
        grids.clear()
      }

      if singles == fewest_singles { grids.push(grid) }
    }
  }

  grids.sort_by_int(grid => -grid.spacing)
  grids
}

// The first of the grids whose pews are cheapest to divide into sections.
fn simplest(grids: [Grid], job: Job, cache: RowCache) -> (Grid, Choice)? {
  claim if result is some((_, choice)) { choice.catalogue.is_within(job.max_section_seats()) }
  claim if result is some((grid, _)) { grids.has(grid) } else { grids.is_empty() }

  var candidates = List<(Grid, Choice)>(), seen = Set<List<Int>>()
  for at, grid in grids {
    invariant candidates.is_empty() == (at == 0) and (at > 0 or seen.is_empty())

    demand = cache.demand(job, grid)
    if seen.has(demand.pews) { continue }

    seen.add(demand.pews)
    choice = catalogue.choose(demand, job.max_section_seats(), job.sections.setup_cost)
    candidates.push((grid, choice))
  }

  candidates.min_by(((_, choice)) => choice.rank)
}
