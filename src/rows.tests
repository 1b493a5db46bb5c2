import ./fixtures { block, hall, plain_design, random_room, round_pillar }
import ./geometry { Point }
import ./measure

// Each pew's left end and seats.
fn row(room: Room, front: Int) -> List<(Int, Int)> {
  fill(room, plain_design, front).map(pew => (pew.footprint.left, pew.seats))
}

test "only whole seats are counted, after room is left for the ends" {
  expect row(hall(2100, 3000), 400) == [(0, 4)]
  expect row(hall(2099, 3000), 400) == [(249, 3)]
  expect row(hall(1100, 3000), 400) == [(0, 2)]
  expect row(hall(1099, 3000), 400) == []
}

test "pews stand against their aisle, and their spare width isn't pooled" {
  expect row(hall(6000, 3000, [block(:aisle, 2500, 0, 3500, 3000)]), 400) == [(400, 4), (3500, 4)]
  expect row(hall(3500, 3000, [block(:aisle, 2500, 0, 3500, 3000)]), 400) == [(400, 4)]
}

test "a pillar cuts the rows that it's in or near, and the one whose legroom it's in" {
  room = hall(6000, 6000, [round_pillar(3000, 3000, 300, 200)])
  expect row(room, 2000) == [(200, 11)]
  expect row(room, 2100) == [(100, 5), (3300, 5)]
  expect row(room, 2750) == [(400, 4), (3500, 4)]
  expect row(room, 3699).size == 2
  expect row(room, 3700) == [(200, 11)]
}

test "an angled wall trims a row where the row and its legroom are narrowest" {
  corners = [(0, 0), (1100, 0), (7100, 6000), (0, 6000)].map(((x, y)) => Point { x, y })
  room = Room { ..hall(1, 1), outline: Shape(corners) }
  expect row(room, 2400) == [(0, 6)]
  expect row(room, 2399) == [(499, 5)]
}

test "a pillar cuts a pew off from the aisle only if it's in the legroom" {
  aisle = each(block(:aisle, 0, 0, 1000, 6000), block(:aisle, 5000, 0, 6000, 6000))
  room = hall(6000, 6000, [aisle, round_pillar(3000, 3000, 300, 0)])
  expect fill(room, plain_design, 2700).count(pew => has_path_to_aisle(room, pew.footprint)) == 2
  expect fill(room, plain_design, 2701).count(pew => has_path_to_aisle(room, pew.footprint)) == 1
}

type Decimetres = Int where 0 <= it <= 85

test "a row's pews are allowed, and no longer or further pew would be" (seed: u32, at: Decimetres) {
  check_row(random_room(seed), at * 100)
}

test "a row is trimmed in a room with many bays" (seed: u32, bays: [Decimetres; 7]) {
  // The back wall steps in and out at each metre, so a row may leave the room and come back.
  var corners: List<Point> = [Point { x: 3500, y: 0 }, Point { x: -3500, y: 0 }]
  for at, bay in bays {
    (x, y) = (1000 * at - 3500, 1000 + 100 * bay)
    corners += [Point { x, y }, Point { x: x + 1000, y }]
  }

  corners.dedup()
  check_row(Room { ..random_room(seed), outline: Shape(corners) }, each(1000, 3000, 5000))
}

fn check_row(room: Room, front: Int) {
  pews = fill(room, plain_design, front)
  for pew in pews {
    expect measure.is_allowed(pew.footprint, room)
    expect pew.footprint.width() == pew.seats * 500 + 100
  }

  for left in -4000..4000 by 50 {
    for seats in 2..20 {
      trial = Rect { left, right: left + seats * 500 + 100, front, back: front + 500 }
      if not measure.is_allowed(trial, room) { break }
      expect pews.any(pew => pew.footprint.overlaps(trial) and pew.seats >= seats)
    }
  }
}
