// What a finished plan promises: how its pews are made, and where they stand.
part of plan

pub spec fn can_be_built(pew: Pew, job: Job) -> Bool {
  bench = pew.footprint.right - pew.footprint.left - 2 * job.design.end_width
  bench == pew.seats * job.design.seat_width
    and pew.footprint.back - pew.footprint.front == job.design.depth
    and pew.seats >= job.design.min_seats
    and pew.sections.sum() == bench
    and every length in pew.sections { can_be_delivered(length, job) }
    and every length in pew.sections { length % job.design.seat_width == 0 }
    and supports.holds_every_joint(pew.supports, pew.sections)
    and supports.limits_spans(pew.supports, bench, job.design.max_span)
    and pew.supports == supports.assembled(pew.sections, job.design.max_span)
}

// A section that will be cut to this length fits through the door before it's cut.
spec fn can_be_delivered(length: Int, job: Job) -> Bool {
  length > 0 and length + job.sections.overlength <= job.sections.max_length
}

// No sections that fit the delivery limit can make this pew with fewer of one seat.
pub spec fn has_fewest_singles(pew: Pew, job: Job) -> Bool {
  every sizes: [Int] {
    if is_division(sizes, pew.seats, job) { sizes.count(size => size == 1) >= singles_in(pew, job) }
  }
}

spec fn is_division(sizes: [Int], seats: Int, job: Job) -> Bool {
  sizes.sum() == seats
    and every size in sizes { can_be_delivered(size * job.design.seat_width, job) }
}

spec fn singles_in(pew: Pew, job: Job) -> Int {
  pew.sections.count(length => length == job.design.seat_width)
}

pub spec fn has_at_most_three_sizes(pews: [Pew]) -> Bool {
  any sizes: ThreeLengths {
    every pew in pews { sizes.can_make(pew) }
  }
}

spec data ThreeLengths { a: Int, b: Int, c: Int }

spec fn ThreeLengths.can_make(self, pew: Pew) -> Bool {
  every length in pew.sections { length == @a or length == @b or length == @c }
}

spec fn lengths_in(catalogue: Catalogue, seat_width: Int) -> ThreeLengths {
  ThreeLengths {
    a: (catalogue.sizes.get(0) else 0) * seat_width,
    b: (catalogue.sizes.get(1) else 0) * seat_width,
    c: (catalogue.sizes.get(2) else 0) * seat_width,
  }
}

// No pew overlaps another, or another's legroom.
pub spec fn are_clear_of_each_other(pews: [Pew], legroom: Int) -> Bool {
  every later in 0..pews.size {
    every earlier in 0..later {
      (a, b) = (pews[earlier].footprint, pews[later].footprint)
      a.right <= b.left or a.back <= b.front - legroom
    }
  }
}

spec fn has_area(rect: Rect) -> Bool { rect.left < rect.right and rect.front < rect.back }

// Rule 12 of NOTES.md, for the pews as they finally stand.
pub spec fn are_within_limits(pews: [Pew], entry: Entry, room: Room) -> Bool {
  every last in 0..pews.size {
    every first in 0..=last {
      if is_run(pews, first, last, room) { is_within_limit(pews, first, last, entry, room) }
    }
  }
}

spec fn is_run(pews: [Pew], first: Int, last: Int, room: Room) -> Bool {
  not is_joined_to_next(pews, first - 1, room)
    and every at in first..last { is_joined_to_next(pews, at, room) }
    and not is_joined_to_next(pews, last, room)
}

spec fn is_joined_to_next(pews: [Pew], at: Int, room: Room) -> Bool {
  0 <= at < pews.size - 1 and runs.are_in_one_run(pews[at].footprint, pews[at + 1].footprint, room)
}

spec fn is_within_limit(pews: [Pew], first: Int, last: Int, entry: Entry, room: Room) -> Bool {
  if not (0 <= first <= last < pews.size) { return false }

  seats = pews[first..=last].sum(pew => pew.seats)
  on_left = runs.is_open_on_left(pews[first].footprint, pews[last].footprint, room)
  on_right = runs.is_open_on_right(pews[first].footprint, pews[last].footprint, room)
  ((on_left or on_right) and seats <= entry.one_aisle)
    or (on_left and on_right and seats <= entry.two_aisles)
}

// However the runs are drawn, whoever sits here can get to an aisle over open floor.
pub spec fn is_not_shut_in(pew: Rect, room: Room) -> Bool {
  runs.is_open_on_left(pew, pew, room) or runs.is_open_on_right(pew, pew, room)
}
