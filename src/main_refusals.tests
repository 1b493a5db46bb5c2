// Surveys that the command refuses, and the item that it names. survey.tests has the wording of
// each refusal, and ways.tests tries the ways more thoroughly.
import server/scenarios { run_command }
import ./churches { church_with_overlength, nave, small_church, square }
import ./main { with_tool }
import ./sketch { Entry, Exit, Sketch }

fn check_refused(drawn: Sketch, item: Str) { check_text_refused(drawn.text(), item) }

fn check_text_refused(source: Str, item: Str) {
  with_tool(() => {
    run = run_command("-", input: source)
    expect (run.exit_code, run.stdout) == (2, "")
    expect run.stderr.starts_with("pews: {item}: ")
  })
}

// Numbers

test "an overlength that's out of range or isn't whole is refused" with scenarios {
  source = church_with_overlength(299).text().replace("299", each("-1", "301", "12.5"))
  check_text_refused(source, "sections.overlength")
}

test "a delivery limit that takes a seat but not its overlength is refused" with scenarios {
  sections = sketch.Sections { max_length: 539, setup_cost: 10, overlength: 40 }
  check_refused(Sketch { ..square, sections }, "sections.max_length")
}

test "a table is refused if it only fits a spacing that's off the steps" with scenarios {
  var drawn = small_church
  drawn.row_spacing.max = 950
  drawn.way_out = some([Entry { legroom: 401, one_aisle: 7, two_aisles: 14 }])
  check_refused(drawn, "way_out")
}

// Places

test "a doorway that's outside the room is refused" with scenarios {
  on_outer_face = Exit { line: ((-900, 1500), (-900, 2500)) }
  check_refused(Sketch { ..nave, exits: nave.exits + [on_outer_face] }, "exits[1]")
}

test "a doorway with one end just too far out is refused" with scenarios {
  check_refused(Sketch { ..nave, exits: [Exit { line: ((2700, 4000), (3700, 4026)) }] }, "exits[0]")
}

test "a wheelchair space that overlaps an aisle is refused" with scenarios {
  var drawn = nave
  drawn.wheelchair_spaces = [
    :rectangle((1700, 0), (2600, 1400)),
    :rectangle((3799, 0), (4699, 1400)),
  ]
  check_refused(drawn, "wheelchair_spaces[1]")
}

test "a wheelchair space in an exit's clearance is refused" with scenarios {
  drawn = Sketch { ..nave, wheelchair_spaces: [:rectangle((3800, 2600), (4700, 4000))] }
  check_refused(drawn, "wheelchair_spaces[0]")
}

// Sizes

test "a doorway that's too narrow is refused" with scenarios {
  narrow = Exit { line: ((0, 1500), (0, each(1500, 1699))) }
  check_refused(Sketch { ..nave, exits: nave.exits + [narrow] }, "exits[1]")
}

test "an aisle that's typed in centimetres is refused" with scenarios {
  var drawn = Sketch { ..square, aisles: [:rectangle((3940, 0), (4060, 8000))] }
  if each(false, true) { drawn.way_out = none }
  check_refused(drawn, "aisles[0]")
}

test "a wheelchair space that's typed in centimetres is refused" with scenarios {
  var drawn = Sketch { ..square, wheelchair_spaces: [:rectangle((3310, 1800), (3400, 1940))] }
  if each(false, true) { drawn.way_out = none }
  check_refused(drawn, "wheelchair_spaces[0]")
}

// What isn't joined up

test "an aisle that's 26 mm from the others is refused" with scenarios {
  var drawn = small_church
  drawn.aisles.push(:rectangle((4326, 1800), (7400, 2700)))
  check_refused(drawn, "aisles[1]")
}

test "a wheelchair space that's 26 mm from an aisle is refused" with scenarios {
  var drawn = small_church
  drawn.wheelchair_spaces = [
    :rectangle((4300, 0), (5200, 1300)),
    :rectangle((2174, 0), (3074, 1300)),
  ]
  check_refused(drawn, "wheelchair_spaces[1]")
}

test "an exit that meets no aisle is refused" with scenarios {
  var drawn = small_church
  drawn.exits.push(Exit { line: ((0, 1000), (0, 2000)) })
  check_refused(drawn, "exits[1]")
}

// What has no way

test "an aisle that's cut by a screen or a wall is refused" with scenarios {
  check_refused(Sketch { ..square, obstacles: [:rectangle((0, 4500), (8000, 4600))] }, "aisles[0]")

  partition: List<sketch.Position> = [(0, 4600), (7000, 4600), (7000, 4500), (0, 4500)]
  check_refused(Sketch { ..square, outline: square.outline + partition }, "aisles[0]")
}

test "an aisle whose pillar leaves no room to pass is refused" with scenarios {
  pillar = sketch.Circle { at: (4380, 4000), diameter: 800 }
  check_refused(Sketch { ..square, pillars: [:circle(pillar)] }, "aisles[0]")
}

test "an aisle that only touches the next at a corner is refused" with scenarios {
  var drawn = square
  drawn.aisles = [:rectangle((3400, 4200), (4600, 8000)), :rectangle((2200, 0), (3400, 4200))]
  check_refused(drawn, "aisles[1]")
}

test "an aisle that only touches one end of its doorway is refused" with scenarios {
  drawn = Sketch { ..square, exits: [Exit { line: ((4600, 8000), (5600, 8000)) }] }
  check_refused(drawn, "aisles[0]")
}

test "a wheelchair space that only touches its aisle at a corner is refused" with scenarios {
  var drawn = Sketch { ..square, wheelchair_spaces: [:rectangle((2500, 1600), (3400, 3000))] }
  drawn.aisles = [
    :rectangle((3400, 3000), (4600, 8000)),
    :rectangle((7000, 0), (8000, 8000)),
    :rectangle((3400, 7200), (8000, 8000)),
  ]

  check_refused(drawn, "wheelchair_spaces[0]")
}

test "a wheelchair space that's behind a thin screen is refused" with scenarios {
  var drawn = Sketch { ..square, wheelchair_spaces: [:rectangle((2480, 1600), (3380, 3000))] }
  drawn.obstacles = [:rectangle((3380, 1000), (3400, 4000))]
  check_refused(drawn, "wheelchair_spaces[0]")
}

// Two faults at once

test "an exit that meets no aisle is refused before an aisle that's too narrow" with scenarios {
  var drawn = Sketch { ..square, aisles: [:rectangle((3940, 0), (4060, 8000))] }
  drawn.exits.push(Exit { line: ((0, 1000), (0, 2000)) })
  check_refused(drawn, "exits[1]")
}

test "a small wheelchair space is refused before an aisle that has no way" with scenarios {
  var drawn = Sketch { ..square, wheelchair_spaces: [:rectangle((2651, 1600), (3400, 3000))] }
  drawn.obstacles = [:rectangle((0, 4500), (8000, 4600))]
  check_refused(drawn, "wheelchair_spaces[0]")
}
