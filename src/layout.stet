// Tries row spacings and offsets, and keeps the layout with the most seats and the simplest parts.
import ./catalogue { Catalogue, Choice, Demand }
import ./job { Job }
import ./rows { Pew }

// Rows have their front edges at `first`, and every `spacing` behind it.
pub data Grid { first: Int, spacing: Int }

pub data Layout {
  grid: Grid,
  pews: List<Pew>,  // row by row from the front, and left to right
  catalogue: Catalogue,
}

// Returns none if no grid has room for a pew.
pub fn best(job: Job) -> Layout? {
  claim if result is some(layout) {
    every pew in layout.pews { pew.is_made_to(job.design) }
  }

  claim if result is some(layout) { layout.catalogue.is_within(job.max_section_seats()) }

  var cache = RowCache(job)
  grids = fullest_grids(job, edit cache)
  (grid, choice) = try simplest(grids, job, edit cache)

  var pews = List<Pew>()
  for front in grid.first..=last_front(job) by grid.spacing {
    pews += rows.fill(job.room, job.design, front)
  }

  Layout { grid, pews, catalogue: choice.catalogue }
}

fn first_front(job: Job) -> Int {
  job.room.outline.bounds.front + max(job.room.legroom, job.room.wall_clearance)
}

fn last_front(job: Job) -> Int { job.room.outline.bounds.back - job.design.depth }

// The grids that tie for the most seats, widest spacing first, and then smallest offset.
fn fullest_grids(job: Job, edit cache: RowCache) -> List<Grid> {
  var grids = List<Grid>(), most_seats = 1
  for spacing in job.spacing.min..=job.spacing.max by job.spacing.step {
    for offset in 0..spacing by job.spacing.step {
      grid = Grid { first: first_front(job) + offset, spacing }
      var seats = 0
      cache.each_row(job, grid, row => seats += row.seats)
      if seats > most_seats {
        most_seats = seats
        grids.clear()
      }

      if seats == most_seats { grids.push(grid) }
    }
  }

  grids.sort_by_int(grid => -grid.spacing)
  grids
}

// The first of the grids whose pews are cheapest to divide into sections.
fn simplest(grids: [Grid], job: Job, edit cache: RowCache) -> (Grid, Choice)? {
  claim if result is some((_, choice)) { choice.catalogue.is_within(job.max_section_seats()) }

  var candidates = List<(Grid, Choice)>(), seen = Set<List<Int>>()
  for grid in grids {
    var demand = Demand {}
    cache.each_row(job, grid, row => demand.add(row.pew_sizes))
    if seen.has(demand.pews) { continue }

    seen.add(demand.pews)
    choice = catalogue.choose(demand, job.max_section_seats(), job.sections.setup_cost)
    candidates.push((grid, choice))
  }

  candidates.min_by(((_, choice)) => choice.rank)
}

// Many grids have a row at the same place, so each place is trimmed only once.
type RowCache { rows: List<RowSummary?> }
type RowSummary { seats: Int, pew_sizes: List<Int> }

fn RowCache.new(job: Job) -> RowCache {
  RowCache { rows: List.filled(job.room.outline.bounds.depth(), none) }
}

fn RowCache.each_row(edit self, job: Job, grid: Grid, visit: fn(RowSummary)) {
  for front in grid.first..=last_front(job) by grid.spacing {
    edit slot = @rows[front - job.room.outline.bounds.front]
    if slot is none {
      pew_sizes = rows.fill(job.room, job.design, front).map(pew => pew.seats)
      slot = RowSummary { seats: pew_sizes.sum(), pew_sizes }
    }

    if slot is some(row) { visit(row) }
  }
}
