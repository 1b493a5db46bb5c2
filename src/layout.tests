import ./fixtures { block, hall, plain_job, random_room }
import ./job { Sections }
import ./room { Room }

fn layout_of(job: Job) -> Layout { best(job) else panic("no pew fits") }

test "rows close up to gain a row, and spread out when that loses no seat" {
  expect layout_of(plain_job(hall(2100, 3600))).grid == Grid { first: 400, spacing: 900 }
  expect layout_of(plain_job(hall(2100, 3600))).pews.size == 4
  expect layout_of(plain_job(hall(2100, 3599))).grid == Grid { first: 400, spacing: 1000 }
  expect layout_of(plain_job(hall(2100, 3599))).pews.size == 3
}

test "the rows move back to clear a chancel" {
  layout = layout_of(plain_job(hall(2100, 2050, [block(:obstacle, 0, 0, 2100, 250)])))
  expect layout.pews.map(pew => pew.footprint.front) == [650, 1550]
}

test "offsets begin at the legroom or the wall clearance, whichever is larger" {
  // Each room is just deep enough for one row, at a place that's off the other number's steps.
  far_from_walls = Room { ..hall(4000, 1746), wall_clearance: 623 }
  expect layout_of(plain_job(far_from_walls)).grid.first == 623

  long_legs = Room { ..hall(4000, 1223), wall_clearance: 100, legroom: 623 }
  expect layout_of(plain_job(long_legs)).grid.first == 623
}

test "of two layouts with the same seats, the one with fewer different parts wins" {
  // At the front the two rows have 3 and 5 seats, and a little further back both have 4.
  obstacles = [
    block(:obstacle, 1600, 0, 2600, 100),
    block(:obstacle, 2100, 0, 2600, 500),
    block(:obstacle, 2100, 1850, 2600, 1900),
  ]

  layout = layout_of(plain_job(hall(2600, 1900, obstacles)))
  expect layout.pews.map(pew => pew.seats) == [4, 4]
  expect layout.catalogue.sizes == [4]
}

test "a layout doesn't win by needing one-seat sections" {
  // At the front the two rows have 1 and 4 seats, and a little further back they have 2 and 3.
  obstacles = [
    block(:obstacle, 600, 0, 2100, 100),
    block(:obstacle, 1100, 0, 2100, 500),
    block(:obstacle, 1600, 1850, 2100, 1900),
  ]

  var job = plain_job(hall(2100, 1900, obstacles))
  job.design.min_seats = 1
  expect layout_of(job).catalogue.sizes == [3, 2]
}

test "of two layouts that need one-seat sections, the one with fewer wins, whatever it costs" {
  // At the front the rows have 1, 1 and 4 seats, and a little further back they have 1, 2 and 3.
  obstacles = [
    block(:obstacle, 600, 0, 2100, 1000),
    block(:obstacle, 1100, 0, 2100, 1400),
    block(:obstacle, 1600, 2750, 2100, 2800),
  ]

  var job = plain_job(hall(2100, 2800, obstacles))
  job.design.min_seats = 1
  job.sections.setup_cost = each(0, 10, 1_000_000)
  expect layout_of(job).pews.map(pew => pew.seats) == [1, 2, 3]
}

test "allowing one-seat pews brings in one-seat sections only to gain a seat" {
  // The room narrows at these places, so that its two rows often trade seats as they move back.
  obstacles = [0, 400, 1800].map(y => block(:obstacle, 100 + 500 * each(1..=3), y, 2600, y + 50))
  var job = plain_job(hall(each(1600, 2100, 2600), 1900, obstacles))
  job.sections = Sections { max_length: each(1000, 1500, 2500), setup_cost: each(0, 3, 100) }
  without = best(job) else return

  job.design.min_seats = 1
  layout = layout_of(job)
  if layout.catalogue.sizes.has(1) and not without.catalogue.sizes.has(1) {
    expect layout.pews.sum(pew => pew.seats) > without.pews.sum(pew => pew.seats)
  }
}

test "there's no layout if no pew fits, even if one would in a wheelchair space" {
  expect best(plain_job(hall(2100, 899))) is none
  expect best(plain_job(hall(1500, 1400, [block(:wheelchair_space, 0, 0, 900, 1400)]))) is none
}

test "no spacing and offset has more seats" (seed: u32) {
  job = plain_job(random_room(seed))
  var most_seats = 0
  for spacing in [500, 550, 600].map(rest => job.room.legroom + rest) {
    for offset in 0..spacing by 50 {
      var seats = 0
      for front in job.room.outline.bounds.front + offset..9000 by spacing {
        seats += rows.fill(job.room, job.design, front).sum(pew => pew.seats)
      }

      most_seats = max(most_seats, seats)
    }
  }

  expect layout_of(job).pews.sum(pew => pew.seats) == most_seats
}

// A hall with room for ten seats beside its aisle, and spacings of 900, 950 and 1000 mm.
fn job_with_table(length: Int, table: [(Int, Int)]) -> Job {
  Job {
    ..plain_job(hall(6100, length, [block(:aisle, 0, 0, 1000, length)])),
    way_out: table.map(((legroom, seats)) => Entry {
      legroom,
      one_aisle: seats,
      two_aisles: seats,
    }),
  }
}

test "the entry that leaves the most seats wins, whether by more rows or longer ones" {
  table = each([(400, 7), (500, 9)], [(500, 9), (400, 7)])
  expect layout_of(job_with_table(3600, table)).pews.map(pew => pew.seats) == [7, 7, 7, 7]
  expect layout_of(job_with_table(3599, table)).pews.map(pew => pew.seats) == [9, 9, 9]
}

test "an entry isn't tried on a spacing that's too tight for it" {
  // A third row fits at a spacing of 950 mm.
  expect layout_of(job_with_table(2950, [(450, 9)])).pews.size == 3
  expect layout_of(job_with_table(2950, [(451, 9)])).pews.size == 2
  expect layout_of(job_with_table(3000, [(400, 2), (501, 9)])).entry?.legroom == 400
}

test "offsets stay on the survey's own steps, whatever an entry's legroom" {
  expect layout_of(job_with_table(950, [(423, 9)])).grid.first == 450
  expect best(job_with_table(949, [(423, 9)])) is none
}

test "an entry with more legroom wins only if all else ties" {
  // The clearance is 400 mm, so both of these give the same legroom.
  same_legroom = each([(300, 8), (350, 8)], [(350, 8), (300, 8)])
  expect layout_of(job_with_table(3000, same_legroom)).entry?.legroom == 350

  // Here the second needs a greater offset.
  expect layout_of(job_with_table(3000, [(400, 8), (450, 8)])).entry?.legroom == 400
}

test "of two entries that leave the same seats, the one with fewer one-seat sections wins" {
  // These leave four rows of three, and three rows of four.
  var job = job_with_table(3600, [(400, 3), (500, 4)])
  job.sections = Sections { max_length: 1000, setup_cost: 0 }
  expect layout_of(job).entry?.legroom == 500
}

test "of two entries that leave the same seats, the one that's less work wins" {
  // These leave four rows of three, and three rows of four that take two sections each.
  var job = job_with_table(3600, [(400, 3), (500, 4)])
  job.sections.max_length = 1500
  expect layout_of(job).entry?.legroom == 400
}
