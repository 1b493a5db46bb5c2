// What a run is, and what it means for its ends to be open.
part of runs

// These neighbours are in one row, with no aisle and no blockage between their legrooms.
pub spec fn are_in_one_run(pew: Rect, next: Rect, room: Room) -> Bool {
  next.front == pew.front
    and any between: Rect {
      is_strip(between, pew.right, next.left, pew, room) and not room.has_aisle_in(between)
    }
    and any both: Rect {
      is_strip(both, pew.left, next.right, pew, room) and room.is_open_floor(both)
    }
}

// The legroom of the pews from `first` to `last` can be carried left over open floor, and then has
// an aisle in it, at that end or beyond it.
pub spec fn is_open_on_left(first: Rect, last: Rect, room: Room) -> Bool {
  any path: Rect {
    path.left <= first.left
      and is_strip(path, path.left, last.right, first, room)
      and room.leaves_open(path)
      and any end: Rect {
        is_strip(end, path.left, first.left + 1, first, room) and room.has_aisle_in(end)
      }
  }
}

pub spec fn is_open_on_right(first: Rect, last: Rect, room: Room) -> Bool {
  any path: Rect {
    path.right >= last.right
      and is_strip(path, first.left, path.right, first, room)
      and room.leaves_open(path)
      and any end: Rect {
        is_strip(end, last.right - 1, path.right, first, room) and room.has_aisle_in(end)
      }
  }
}

// The strip goes from `left` to `right`, along the legroom of this pew's row.
spec fn is_strip(strip: Rect, left: Int, right: Int, pew: Rect, room: Room) -> Bool {
  strip.left == left
    and strip.right == right
    and strip.back == pew.front
    and strip.back - strip.front == room.legroom
}
