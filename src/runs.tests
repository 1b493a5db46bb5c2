import ./fixtures { block, hall, plain_design }
import ./job { Job }
import ./model
import ./room { Feature }
import ./sketch
import ./survey

// Each pew's left end and seats, in a row from 1000 to 1500 whose legroom begins at 600.
fn row(width: Int, features: [Feature], one_aisle: Int, two_aisles: Int) -> List<(Int, Int)> {
  room = hall(width, 3000, features)
  entry = Entry { legroom: 400, one_aisle, two_aisles }
  cut_row(rows.fill(room, plain_design, 1000), entry, plain_design, room)
    .map(pew => (pew.footprint.left, pew.seats))
}

fn aisle_at(left: Int) -> Feature { block(:aisle, left, 0, left + 1000, 3000) }

// This parts two pews, and leaves their legroom open.
fn post_at(left: Int) -> Feature { block(:pillar, left, 1000, left + 200, 1500) }

test "a run with no open end is left out" {
  expect row(5000, [], 9, 18) == []

  blockage = block(each(:pillar, :obstacle, :wheelchair_space), 3100, 500, 3300, 1500)
  expect row(5400, [aisle_at(0), blockage], 9, 18) == [(1000, 4)]
}

test "a millimetre of blockage in the legroom parts two runs, and one that touches it doesn't" {
  expect row(5400, [aisle_at(0), block(:pillar, 3100, 999, 3300, 1500)], 9, 18) == [(1000, 4)]
  expect row(5400, [aisle_at(0), block(:pillar, 3100, 0, 3300, 601)], 9, 18) == [(1000, 4)]
  expect row(5400, [aisle_at(0), post_at(3100)], 9, 18) == [(1000, 4), (3300, 4)]
}

test "an aisle parts two runs, and each has its own limit" {
  expect row(7200, [aisle_at(3100)], 4, 18) == [(1000, 4), (4100, 4)]
}

test "an end is open only if the aisle comes before any blockage" {
  expect row(5000, [aisle_at(0), block(:pillar, 999, 700, 1100, 800)], 9, 18) == []
  expect row(5000, [aisle_at(0), block(:pillar, 1, 700, 1000, 800)], 9, 18) == []
  expect row(5000, [aisle_at(0), block(:pillar, 1, 700, 999, 800)], 9, 18) == [(1000, 7)]
}

test "an aisle in the legroom opens a run only at an end" {
  expect row(4100, [block(:aisle, 0, 0, 4100, 601)], 3, 6) == [(500, 6)]
  expect row(4100, [block(:aisle, 0, 0, 4099, 601)], 3, 6) == [(1250, 3)]
  expect row(4100, [block(:aisle, 1, 0, 4100, 601)], 3, 6) == [(1250, 3)]
  expect row(4100, [block(:aisle, 1, 0, 4099, 601)], 3, 6) == []
  expect row(4100, [block(:aisle, 0, 0, 4100, 600)], 3, 6) == []
}

test "an aisle in the middle of a pew's legroom gives it a path, but opens neither end" {
  room = hall(4100, 3000, [block(:aisle, 1, 0, 4099, 601)])
  pew = Rect { left: 0, right: 4100, front: 1000, back: 1500 }
  expect rows.has_path_to_aisle(room, pew)
  expect open_ends(pew, pew, room) == (false, false)
}

test "with one open end, the farthest pew is cut first" {
  on_left = [aisle_at(0), post_at(3100)]
  expect row(5400, on_left, 6, 18) == [(1000, 4), (3300, 2)]
  expect row(5400, on_left, 5, 18) == [(1000, 4)]
  expect row(5400, on_left, 3, 18) == [(1000, 3)]
  expect row(5400, on_left, 1, 18) == []
  expect row(5400, [post_at(2100), aisle_at(4400)], 6, 18) == [(1000, 2), (2300, 4)]
}

test "with two open ends, the longest pew is cut first, or the leftmost of those" {
  features = [aisle_at(0), post_at(3100), aisle_at(6400)]
  expect row(7400, features, 1, 10) == [(1000, 4), (3300, 6)]
  expect row(7400, features, 1, 8) == [(1000, 4), (4300, 4)]
  expect row(7400, features, 1, 7) == [(1000, 3), (4300, 4)]
  expect row(7400, features, 1, 3) == [(5300, 2)]
}

test "a pew that goes takes all its seats off the run" {
  expect cut_from_longest([2, 2, 2], 4, 2) == [0, 2, 2]
}

test "every small run is cut as if its seats came off one at a time" {
  min_seats = each(1..=3)
  ends = (each(true, false), each(true, false))
  choices = [0, 1, 2, 5].map(extra => min_seats + extra)
  var runs = choices.map(size => List.filled(1, size))
  for _ in 0..3 {
    runs += runs.flat_map(run => choices.map(size => run + [size]))
  }

  for sizes in Set.of(runs) {
    for limit in 1..=sizes.sum() {
      entry = Entry { legroom: 400, one_aisle: limit, two_aisles: limit + 1 }
      kept = seats_kept(sizes, ends, entry, min_seats)
      expect kept.map(seats => if seats < min_seats { 0 } else { seats })
        == model.cut_run(sizes, ends, limit, limit + 1, min_seats)
    }
  }
}

// The best layout seldom has a run of several pews, so this tries the rows that lose too.
test "every row of a random room is cut as the plain search cuts it" (seed: u32, spare: u8) {
  drawn = sketch.draw_with_table(seed)
  Job { room, design, .. } = survey.parse(drawn.text())
  (one_aisle, two_aisles) = (1 + spare % 8, 1 + spare % 8 + spare / 8 % 8)
  entry = Entry { legroom: room.legroom, one_aisle, two_aisles }
  limits = sketch.Entry { legroom: room.legroom, one_aisle, two_aisles }
  for front in room.outline.bounds.front..room.outline.bounds.back by design.depth / 2 {
    expect cut_row(rows.fill(room, design, front), entry, design, room)
        .map(pew => model.Pew { x: pew.footprint.left, y: front, seats: pew.seats })
      == model.row(drawn, drawn.floor(), limits, front)
  }
}
