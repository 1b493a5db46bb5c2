// Cuts a row down to the seats that the `way_out` table allows. A run is a line of pews that people
// leave along the same legroom, and the table limits its seats by how many of its ends are open. An
// end is open if it has a path to an aisle, which is a straight stretch of that legroom.
part runs_rules

import ./bisect
import ./design { Design, Dimension, SeatCount }
import ./geometry { Rect }
import ./room { Room }
import ./rows { Pew }

// One line of the survey's `way_out` table.
pub data Entry { legroom: Dimension, one_aisle: SeatCount, two_aisles: SeatCount }
  where two_aisles >= one_aisle, "two_aisles is less than one_aisle"

// The pews that are left of a filled row, from left to right. The room has the entry's legroom.
pub fn cut_row(row: [Pew], entry: Entry, design: Design, room: Room) -> List<Pew> {
  proved require every pew in row { pew.is_made_to(design) }
  claim every pew in result { pew.is_made_to(design) }

  var kept = List<Pew>(), first = 0
  for last, pew in row {
    if row.get(last + 1) is some(next) and are_joined(pew.footprint, next.footprint, room) {
      continue
    }

    run = row[first..=last]
    ends = open_ends(row[first].footprint, pew.footprint, room)
    for at, seats in seats_kept(run.map(member => member.seats), ends, entry, design.min_seats) {
      if run[at].shortened(seats, design, room) is some(shorter) { kept.push(shorter) }
    }

    first = last + 1
  }

  kept
}

// Whether a pew is in the same run as the next one.
pub fn are_joined(pew: Rect, next: Rect, room: Room) -> Bool {
  claim result == are_in_one_run(pew, next, room)

  legroom = room.legroom_of(pew)
  next.front == pew.front
    and not room.has_aisle_in(Rect { ..legroom, left: pew.right, right: next.left })
    and room.is_open_floor(Rect { ..legroom, right: next.right })
}

// Whether the run from `first` to `last` is open at its left end, and at its right. Each end's last
// millimetre of legroom is carried on until it's in an aisle, and then has to be on open floor.
// So unlike `rows.has_path_to_aisle`, this doesn't count an aisle that's only between the ends.
pub fn open_ends(first: Rect, last: Rect, room: Room) -> (Bool, Bool) {
  claim if result.0 { is_open_on_left(first, last, room) }
  claim if result.1 { is_open_on_right(first, last, room) }

  legroom = Rect { ..room.legroom_of(first), right: last.right }
  (left, right) = (legroom.left + 1, legroom.right - 1)
  to_left = shortest_path(room, length => Rect { ..legroom, left: left - length, right: left })
  to_right = shortest_path(room, length => Rect { ..legroom, left: right, right: right + length })
  (
    to_left is some(path) and room.is_open_floor(Rect { ..legroom, left: path.left }),
    to_right is some(path) and room.is_open_floor(Rect { ..legroom, right: path.right }),
  )
}

// The shortest of these paths that has an aisle in it.
fn shortest_path(room: Room, path_of_length: fn(Int) -> Rect) -> Rect? {
  too_short = bisect.greatest(
    room.outline.bounds.width(),
    length => not room.has_aisle_in(path_of_length(length)),
  )
  path = path_of_length(too_short + 1)
  if room.has_aisle_in(path) { path } else { none }
}

// How many seats each pew of a run keeps. One that keeps fewer than `min_seats` has to go.
fn seats_kept(sizes: [Int], open_ends: (Bool, Bool), entry: Entry, min_seats: Int) -> List<Int> {
  match open_ends {
    (false, false) => List.filled(sizes.size, 0)
    (true, false) => cut_from_last(sizes, entry.one_aisle)
    (false, true) => cut_from_last(sizes.reversed(), entry.one_aisle).reversed()
    (true, true) => cut_from_longest(sizes, entry.two_aisles, min_seats)
  }
}

fn cut_from_last(sizes: [Int], limit: Int) -> List<Int> {
  var kept = List<Int>(), spare = limit
  for size in sizes {
    seats = min(size, spare)
    kept.push(seats)
    spare -= seats
  }

  kept
}

// Taking one seat at a time from the longest pew levels the pews off. A row may have thousands, so
// this skips to the last level, where each of the longest gives up a seat in turn, from the left.
fn cut_from_longest(sizes: [Int], limit: Int, min_seats: Int) -> List<Int> {
  low_enough = bisect.greatest(limit + 1, level => sizes.sum(size => min(size, level)) <= limit)
  level = max(low_enough + 1, min_seats)
  loss = if level == min_seats { level } else { 1 }

  var kept = sizes.map(size => min(size, level))
  var excess = kept.sum() - limit
  for edit seats in kept {
    if excess > 0 and seats == level {
      seats -= loss
      excess -= loss
    }
  }

  kept
}
