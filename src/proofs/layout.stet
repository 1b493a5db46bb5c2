part of layout

// These grids have `seats` seats, and none that comes before this spacing and offset has more.
spec fn are_fullest(grids: [Grid], seats: Int, spacing: Int, offset: Int, job: Job) -> Bool {
  (if grids.is_empty() { seats == 1 } else { seats > 0 })
    and every grid in grids { is_on_the_steps(grid, job) and seats_on(grid, job) == seats }
    and every grid: Grid {
      was_tried =
        grid.spacing < spacing or (grid.spacing == spacing and offset_of(grid, job) < offset)
      if was_tried and is_on_the_steps(grid, job) {
        seats_on(grid, job) <= if grids.is_empty() { 0 } else { seats }
      }
    }
}

// Each row that has been trimmed has the seats that trimming it again would give.
spec fn RowCache.is_true_of(self, job: Job) -> Bool {
  bounds = job.room.outline.bounds
  @rows.size == bounds.back - bounds.front and every at, slot in @rows {
    if slot is some(row) {
      row.seats == seats_in(pews_in_row(bounds.front + at, job) else [])
    }
  }
}

// No grid lies between a spacing or an offset that's tried and the next one.
proof fn next_steps_skip_nothing(spacing: Int, offset: Int, job: Job) {
  require spacing >= job.spacing.min, (spacing - job.spacing.min) % job.spacing.step == 0
  require offset >= 0, offset % job.spacing.step == 0
  claim every grid: Grid {
    if is_on_the_steps(grid, job) {
      not (spacing < grid.spacing < spacing + job.spacing.step)
        and not (offset < offset_of(grid, job) < offset + job.spacing.step)
    }
  }
}
