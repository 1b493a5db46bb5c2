// Many grids have a row at the same place, so each place is trimmed only once.
part of layout

type RowCache { entry: Entry?, rows: List<RowSummary?> }
type RowSummary { seats: Int, singles: Int, pew_sizes: List<Int> }

fn RowCache.new(job: Job, entry: Entry?) -> RowCache {
  RowCache { entry, rows: List.filled(job.room.outline.bounds.depth(), none) }
}

fn RowCache.count_seats(edit self, job: Job, grid: Grid) -> Int {
  proved require @is_true_of(job), grid.spacing > 0, grid.first >= job.room.outline.bounds.front
  claim @is_true_of(job)
  claim result == seats_on(grid, job, @entry)

  var seats = 0
  for front in grid.first..=last_front(job) by grid.spacing { seats += @seats_in_row(job, front) }

  seats
}

fn RowCache.seats_in_row(edit self, job: Job, front: Int) -> Int {
  proved require @is_true_of(job)
  claim @is_true_of(job)
  claim result == seats_in(pews_in_row(front, job, @entry) else [])

  at = front - job.room.outline.bounds.front
  if @rows[at] is some(row) { return row.seats }

  pews = fill_row(front, job, @entry)
  seats = pews.sum(pew => pew.seats)
  singles = total_singles(pews, job)
  @rows[at] = RowSummary { seats, singles, pew_sizes: pews.map(pew => pew.seats) }
  seats
}

fn RowCache.count_singles(self, job: Job, grid: Grid) -> Int {
  proved require @is_true_of(job), grid.spacing > 0, grid.first >= job.room.outline.bounds.front
  claim result == singles_on(grid, job, @entry)

  var singles = 0
  for front in grid.first..=last_front(job) by grid.spacing {
    singles += @counted_row(job, front).singles
  }

  singles
}

fn RowCache.demand(self, job: Job, grid: Grid) -> Demand {
  var demand = Demand {}
  for front in grid.first..=last_front(job) by grid.spacing {
    demand.add(@counted_row(job, front).pew_sizes)
  }

  demand
}

fn RowCache.counted_row(self, job: Job, front: Int) -> read RowSummary {
  @rows[front - job.room.outline.bounds.front] else panic("this row's seats were counted")
}
