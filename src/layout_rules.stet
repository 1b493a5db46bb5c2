// Which grids are tried, what each one holds, and what it means for a layout to be the best.
part of layout

// The layout is made to the job's design, and has the seats and singles of a grid that's tried.
pub spec fn Layout.is_on_its_grid(self, job: Job) -> Bool {
  every pew in @pews { pew.is_made_to(job.design) }
    and @catalogue.is_within(job.max_section_seats())
    and is_on_the_steps(@grid, job, @entry)
    and seats_in(@pews) == seats_on(@grid, job, @entry) > 0
    and singles_for(@pews, job) == singles_on(@grid, job, @entry)
}

pub spec fn no_layout_has_more(seats: Int, job: Job) -> Bool {
  every entry: Entry? {
    if job.may_use(entry) { no_grid_has_more(seats, job, entry) }
  }
}

pub spec fn no_layout_needs_fewer(singles: Int, seats: Int, job: Job) -> Bool {
  every entry: Entry? {
    if job.may_use(entry) { no_grid_needs_fewer(singles, seats, job, entry) }
  }
}

pub spec fn is_most_without_table(seats: Int, job: Job) -> Bool {
  no_grid_has_more(seats, job, none)
    and (seats == 0 or any grid: Grid {
      is_on_the_steps(grid, job, none) and seats_on(grid, job, none) == seats
    })
}

pub spec fn no_grid_has_more(seats: Int, job: Job, entry: Entry?) -> Bool {
  every grid: Grid {
    if is_on_the_steps(grid, job, entry) { seats_on(grid, job, entry) <= seats }
  }
}

spec fn no_grid_needs_fewer(singles: Int, seats: Int, job: Job, entry: Entry?) -> Bool {
  every grid: Grid {
    if is_on_the_steps(grid, job, entry) and seats_on(grid, job, entry) == seats {
      singles_on(grid, job, entry) >= singles
    }
  }
}

// Offsets begin where a row first has both the survey's legroom and its clearance from the very
// front. That's the same under every entry, so a table never adds a grid.
pub spec fn is_on_the_steps(grid: Grid, job: Job, entry: Entry?) -> Bool {
  offset = offset_of(grid, job)
  job.spacing.min <= grid.spacing <= job.spacing.max
    and (grid.spacing - job.spacing.min) % job.spacing.step == 0
    and (if entry is some(chosen) { grid.spacing >= job.design.depth + chosen.legroom })
    and 0 <= offset < grid.spacing
    and offset % job.spacing.step == 0
}

spec fn offset_of(grid: Grid, job: Job) -> Int {
  from_front = grid.first - job.room.outline.bounds.front
  min(from_front - job.room.legroom, from_front - job.room.wall_clearance)
}

pub spec fn seats_on(grid: Grid, job: Job, entry: Entry?) -> Int {
  seats_from(grid.first, grid.spacing, job, entry)
}

// The seats that `fill_row` finds in this row, and in those behind it that end within the room.
spec fn seats_from(front: Int, spacing: Int, job: Job, entry: Entry?) -> Int {
  decreases job.room.outline.bounds.back - front

  bounds = job.room.outline.bounds
  if spacing <= 0 or front < bounds.front or front + job.design.depth > bounds.back { return 0 }
  seats_in(pews_in_row(front, job, entry) else [])
    + seats_from(front + spacing, spacing, job, entry)
}

// This is only for claims. To them it's none if `fill_row` doesn't return.
fn pews_in_row(front: Int, job: Job, entry: Entry?) -> List<Pew>? { fill_row(front, job, entry) }

spec fn seats_in(pews: [Pew]) -> Int { pews.sum(pew => pew.seats) }

spec fn singles_on(grid: Grid, job: Job, entry: Entry?) -> Int {
  singles_from(grid.first, grid.spacing, job, entry)
}

// The singles that are needed by the pews that `seats_from` counts.
spec fn singles_from(front: Int, spacing: Int, job: Job, entry: Entry?) -> Int {
  decreases job.room.outline.bounds.back - front

  bounds = job.room.outline.bounds
  if spacing <= 0 or front < bounds.front or front + job.design.depth > bounds.back { return 0 }
  singles_for(pews_in_row(front, job, entry) else [], job)
    + singles_from(front + spacing, spacing, job, entry)
}

// The search calls `singles_needed` too, but its own claim is that no division has fewer.
pub spec fn singles_for(pews: [Pew], job: Job) -> Int {
  pews.sum(pew => catalogue.singles_needed(pew.seats, job.max_section_seats()))
}
