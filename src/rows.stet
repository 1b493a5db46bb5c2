// Trims one row around the walls and features, and fills what's left with pews.
import ./bisect
import ./design { Design }
import ./geometry { Edge, Rect }
import ./room { Room }
import ./shape { Shape }

pub data Pew {
  footprint: Rect,
  seats: Int,
  gap: Rect,  // the free stretch of the row that it stands in
}

pub spec fn Pew.is_made_to(self, design: Design) -> Bool {
  @seats >= design.min_seats
    and @footprint.right - @footprint.left == @seats * design.seat_width + 2 * design.end_width
    and @footprint.back - @footprint.front == design.depth
}

// The pews, from left to right, of the row whose front edge is at `front`.
pub fn fill(room: Room, design: Design, front: Int) -> List<Pew> {
  claim every pew in result { pew.is_made_to(design) }

  row = Rect { ..room.outline.bounds, front, back: front + design.depth }
  gaps_in(row, room).filter_map(gap => {
    seats = try design.seats_within(gap.width())
    if not room.has_space_for(gap) { return none }
    Pew { footprint: place(design.length_of(seats), gap, room), seats, gap }
  })
}

// What's left of the pew if it keeps only `seats`, or none if that's too few to be worth making.
pub fn Pew.shortened(self, seats: Int, design: Design, room: Room) -> Pew? {
  claim if result is some(pew) and @is_made_to(design) { pew.is_made_to(design) }

  if seats < design.min_seats { return none }
  Rect { left, right, .. } = place(design.length_of(seats), @gap, room)
  Pew { footprint: Rect { ..@footprint, left, right }, seats, gap: @gap }
}

// Whether someone can walk from this pew to an aisle, straight along the row's legroom. This is
// for the report's warning, and asks less than `runs.open_ends`: an aisle that's only in the middle
// of the pew's legroom counts here, but opens neither end of a run.
pub fn has_path_to_aisle(room: Room, pew: Rect) -> Bool {
  (path, limit) = (room.legroom_of(pew), room.outline.bounds.width())
  to_left =
    bisect.greatest(limit, length => room.is_open_floor(Rect { ..path, left: path.left - length }))
  to_right = bisect.greatest(limit, length => room.is_open_floor(Rect {
    ..path,
    right: path.right + length,
  }))

  room.has_aisle_in(Rect { ..path, left: path.left - to_left, right: path.right + to_right })
}

// Keeps the ends of pews in line. A pew stands against its aisle if it has just one, and otherwise
// as near the middle of the room as it can.
fn place(length: Int, gap: Rect, room: Room) -> Rect {
  has_aisle_on_left = room.has_aisle_in(Rect { ..gap, left: gap.left - 1 })
  has_aisle_on_right = room.has_aisle_in(Rect { ..gap, right: gap.right + 1 })
  centred = room.outline.bounds.left + (room.outline.bounds.width() - length) / 2
  left = match (has_aisle_on_left, has_aisle_on_right) {
    (true, false) => gap.left
    (false, true) => gap.right - length
    else => centred.clamp(gap.left, gap.right - length)
  }

  Rect { ..gap, left, right: left + length }
}

// The stretches of the row that no edge comes too near. Since none crosses a boundary, each is
// either all free, or all outside the room or inside a feature.
fn gaps_in(row: Rect, room: Room) -> List<Rect> {
  claim every gap in result { gap.front == row.front and gap.back == row.back }

  legroom = room.legroom_of(row)
  var cuts = cuts_by(room.outline, row, room.wall_clearance) + cuts_by(room.outline, legroom, 0)
  for feature in room.features {
    cuts += cuts_by(feature.shape, row, feature.clearance)
    if feature.kind.blocks_legroom { cuts += cuts_by(feature.shape, legroom, 0) }
  }

  cuts.sort_by_int(cut => cut.left)
  var gaps = List<Rect>(), left = row.left
  for cut in cuts {
    if left < cut.left { gaps.push(Rect { ..row, left, right: cut.left }) }
    left = max(left, cut.right)
  }

  if left < row.right { gaps.push(Rect { ..row, left }) }
  gaps
}

fn cuts_by(shape: Shape, strip: Rect, clearance: Int) -> List<Rect> {
  if not shape.bounds.grown(clearance).overlaps(strip) { return [] }
  shape.edges.filter_map(edge => cut_by(edge, strip, shape.radius + clearance))
}

// The part of the strip that's too near the edge. It's one piece, since both figures are convex.
fn cut_by(edge: Edge, strip: Rect, distance: Int) -> Rect? {
  if edge.is_clear_of(strip, distance) { return none }

  from_left = bisect.greatest(
    strip.width(),
    length => edge.is_clear_of(Rect { ..strip, right: strip.left + length }, distance),
  )
  from_right = bisect.greatest(
    strip.width(),
    length => edge.is_clear_of(Rect { ..strip, left: strip.right - length }, distance),
  )
  Rect { ..strip, left: strip.left + from_left, right: strip.right - from_right }
}
