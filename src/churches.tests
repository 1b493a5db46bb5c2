// The surveys that tests start from. For a Room that needs no survey, see fixtures.tests.
import ./sketch { Area, Entry, Exit, Sketch }

// A room of 6 m by 4 m, with a door at the back of its aisle, and no `way_out` table.
pub const nave = Sketch {
  outline: [(0, 0), (6000, 0), (6000, 4000), (0, 4000)],
  aisles: [:rectangle((2600, 0), (3800, 4000))],
  exits: [Exit { line: ((2700, 4000), (3700, 4000)) }],
  wheelchair_spaces: [],
  pillars: [],
  obstacles: [],
  clearances: sketch.Clearances {
    legroom: 400,
    wall: 0,
    pillar: 0,
    obstacle: 0,
    exit: 900,
    wheelchair_space: 0,
  },
  pew: sketch.Pew { seat_width: 500, depth: 500, end_width: 50, max_span: 1500, min_seats: 2 },
  row_spacing: sketch.Spacing { min: 900, max: 900, step: 100 },
  sections: sketch.Sections { max_length: 2500, setup_cost: 10 },
}

// A rectangular room with a `way_out` table of one entry. Its door is in the back wall, and goes
// from one x to the other.
pub fn church(width: Int, length: Int, aisles: [Area], door: (Int, Int)) -> Sketch {
  Sketch {
    ..nave,
    outline: [(0, 0), (width, 0), (width, length), (0, length)],
    aisles,
    exits: [Exit { line: ((door.0, length), (door.1, length)) }],
    clearances: sketch.Clearances { ..nave.clearances, exit: 200 },
    way_out: some([Entry { legroom: 400, one_aisle: 7, two_aisles: 14 }]),
  }
}

// A room of 7.4 m by 3.6 m, with a table and a middle aisle.
pub const small_church =
  church(7400, 3600, [:rectangle((3100, 0), (4300, 3600))], door: (3300, 4100))

// A room of 8 m square, with a table, and a door at the back of its aisle. It has 96 seats.
pub const square = Sketch {
  ..church(8000, 8000, [:rectangle((3400, 0), (4600, 8000))], door: (3500, 4500)),
  pew: sketch.Pew { ..nave.pew, max_span: 1200 },
  sections: sketch.Sections { max_length: 2000, setup_cost: 10 },
  way_out: some([Entry { legroom: 400, one_aisle: 9, two_aisles: 18 }]),
}

// A room with no table, whose pews are made of sections with two and three seats.
pub fn church_with_overlength(overlength: Int) -> Sketch {
  Sketch {
    ..church(7400, 4000, [:rectangle((3600, 0), (4800, 4000))], door: (3700, 4700)),
    pew: sketch.Pew { ..nave.pew, max_span: 1200 },
    sections: sketch.Sections { max_length: 1900, setup_cost: 10, overlength },
    way_out: none,
  }
}
