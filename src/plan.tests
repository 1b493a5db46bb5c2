import ./design { Design }
import ./fixtures { block, hall, plain_job, random_room }
import ./job { Sections, Spacing }
import ./measure

test "a long pew is made of sections, with a support at each joint" {
  plan = make(plain_job(hall(3600, 900))) else panic("no pew fits")
  expect plan.pews == [
    Pew {
      footprint: Rect { left: 0, right: 3600, front: 400, back: 900 },
      seats: 7,
      sections: [2000, 1500],
      supports: [1000, 2000, 2750],
    },
  ]
}

test "a section may be exactly as long as the delivery limit" {
  (max_length, sections): (Int, List<Int>) = each((2000, [2000]), (1999, [1000, 1000]))
  job = Job { ..plain_job(hall(2100, 900)), sections: Sections { max_length } }
  expect (make(job) else panic("no pew fits")).pews[0].sections == sections
}

test "a section has to fit the delivery limit before its overlength is cut off" {
  (max_length, sections): (Int, List<Int>) = each(
    (2040, [2000]),
    (2039, [1000, 1000]),
    (1040, [1000, 1000]),
    (1039, [500, 500, 500, 500]),
    (540, [500, 500, 500, 500]),
  )

  job = Job { ..plain_job(hall(2100, 900)), sections: Sections { max_length, overlength: 40 } }
  expect (make(job) else panic("no pew fits")).pews[0].sections == sections
}

fn pew_at(left: Int, front: Int) -> Pew {
  footprint = Rect { left, right: left + 1100, front, back: front + 500 }
  Pew { footprint, seats: 2, sections: [1000], supports: [] }
}

test "the final check refuses pews that are in a wheelchair space or too near each other" {
  room = hall(5000, 5000, [block(:wheelchair_space, 2200, 0, 3100, 1400)])
  expect stand_clear([pew_at(0, 400), pew_at(1100, 400), pew_at(0, 1300)], room)
  expect not stand_clear([pew_at(0, 400), pew_at(1101, 400)], room)
  expect not stand_clear([pew_at(0, 400), pew_at(1099, 400)], room)
  expect not stand_clear([pew_at(0, 400), pew_at(1100, 400), pew_at(0, 1299)], room)
}

test "the final check asks for the room's own legroom" {
  legroom = each(250, 700)
  room = Room { ..hall(5000, 5000), legroom }
  expect stand_clear([pew_at(0, legroom), pew_at(0, 2 * legroom + 500)], room)
  expect not stand_clear([pew_at(0, legroom - 1)], room)
  expect not stand_clear([pew_at(0, legroom), pew_at(0, 2 * legroom + 499)], room)
}

fn limits(one_aisle: Int, two_aisles: Int) -> Entry {
  Entry { legroom: 400, one_aisle, two_aisles }
}

test "the final check refuses a run that's shut in, or is over its limit" {
  (left, right) = (block(:aisle, 0, 0, 1000, 5000), block(:aisle, 4000, 0, 5000, 5000))
  pews = [pew_at(1000, 400), pew_at(2900, 400), pew_at(1000, 1300)]
  expect keep_run_limits(pews, limits(4, 4), hall(5000, 5000, [each(left, right)]))
  expect not keep_run_limits(pews, limits(3, 9), hall(5000, 5000, [each(left, right)]))
  expect keep_run_limits(pews, limits(1, 4), hall(5000, 5000, [left, right]))
  expect not keep_run_limits(pews, limits(3, 3), hall(5000, 5000, [left, right]))

  pillar = block(:pillar, 2200, 0, 2800, 1)
  expect not keep_run_limits(pews, limits(9, 9), hall(5000, 5000, [each(left, right), pillar]))
}

type Short = Int where 200 <= it <= 600
type Long = Int where 600 <= it <= 3000

test "every plan keeps the rules" (
  seed: u32,
  seat_width: Short,
  depth: Short,
  end_width: u8,
  max_span: Long,
  max_length: Long,
) {
  room = random_room(seed)
  plan = make(Job {
    room,
    design: Design { seat_width, depth, end_width, max_span },
    spacing: Spacing { min: depth + room.legroom, max: depth + room.legroom + 200, step: 70 },
    sections: Sections { max_length },
  }) else panic("no pew fits")

  for pew in plan.pews {
    expect measure.is_allowed(pew.footprint, room)
    with_legroom = Rect { ..pew.footprint, front: pew.footprint.back - depth - room.legroom }
    expect plan.pews.count(other => other.footprint.overlaps(with_legroom)) == 1

    expect pew.footprint.width() == pew.sections.sum() + 2 * Int(end_width)
    expect pew.sections.sum() == pew.seats * seat_width
    for at, length in pew.sections {
      expect length <= max_length
      expect at == 0 or pew.supports.has(pew.sections[..at].sum())
    }
  }

  expect Set.of(plan.pews.flat_map(pew => pew.sections)).size <= 3
}
