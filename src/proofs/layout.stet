part of layout

// These grids have `seats` seats, and none that comes before this spacing and offset has more.
spec fn are_fullest(
  grids: [Grid],
  seats: Int,
  spacing: Int,
  offset: Int,
  job: Job,
  entry: Entry?,
) -> Bool {
  (if grids.is_empty() { seats == 1 } else { seats > 0 })
    and every grid in grids {
      is_on_the_steps(grid, job, entry) and seats_on(grid, job, entry) == seats
    }
    and every grid: Grid {
      if was_tried(grid, spacing, offset, job, entry) {
        seats_on(grid, job, entry) <= if grids.is_empty() { 0 } else { seats }
      }
    }
}

// These grids need `singles` singles, and none that was tried with `seats` seats needs fewer.
spec fn need_fewest(
  grids: [Grid],
  singles: Int,
  seats: Int,
  spacing: Int,
  offset: Int,
  job: Job,
  entry: Entry?,
) -> Bool {
  every grid in grids { singles_on(grid, job, entry) == singles } and every grid: Grid {
    if was_tried(grid, spacing, offset, job, entry) and seats_on(grid, job, entry) == seats {
      singles_on(grid, job, entry) >= singles
    }
  }
}

spec fn was_tried(grid: Grid, spacing: Int, offset: Int, job: Job, entry: Entry?) -> Bool {
  is_on_the_steps(grid, job, entry)
    and (grid.spacing < spacing or (grid.spacing == spacing and offset_of(grid, job) < offset))
}

// Each row that has been trimmed has the seats and singles that trimming it again would give.
spec fn RowCache.is_true_of(self, job: Job) -> Bool {
  bounds = job.room.outline.bounds
  @rows.size == bounds.back - bounds.front and every at, slot in @rows {
    if slot is some(row) {
      pews = pews_in_row(bounds.front + at, job, @entry) else []
      row.seats == seats_in(pews) and row.singles == singles_for(pews, job)
    }
  }
}

// No grid lies between a spacing or an offset that's tried and the next one.
proof fn next_steps_skip_nothing(spacing: Int, offset: Int, job: Job) {
  require spacing >= job.spacing.min, (spacing - job.spacing.min) % job.spacing.step == 0
  require offset >= 0, offset % job.spacing.step == 0
  claim every grid: Grid {
    if is_on_the_steps(grid, job, none) {
      not (spacing < grid.spacing < spacing + job.spacing.step)
        and not (offset < offset_of(grid, job) < offset + job.spacing.step)
    }
  }
}

// No grid under this entry has more seats than the layout, or as many with fewer singles.
spec fn is_best_under(winner: Layout?, job: Job, entry: Entry?) -> Bool {
  layout = winner else return no_grid_has_more(0, job, entry)
  no_grid_has_more(seats_in(layout.pews), job, entry)
    and no_grid_needs_fewer(singles_for(layout.pews, job), seats_in(layout.pews), job, entry)
}
