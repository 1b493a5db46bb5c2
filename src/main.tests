// These tests run the real main on a simulated machine.
import server/scenarios { CommandResult, run_command }
import ./churches { church, church_with_overlength, nave, small_church, square }
import ./geometry { Rect }
import ./model
import ./printout { Printout }
import ./sketch { Entry, Exit, Sketch }

const chapel: Str = embed "../examples/chapel.json"
const readme: Str = embed "../README.md"

// This room is small enough to lay out by hand.
const oratory: Str = embed "../examples/oratory.json"

const oratory_report = """
  FLOOR PLAN
  The front is at the top. A character is about 178 mm wide and 450 mm deep.

  ######################################
  # [====|====]WWWWWW......[=====|====]#
  #            WWWWWW......            #
  #[====|=====|====].......[====]  OOO #
  ###################EEEEEE#############

  [==|==] pew, with a joint   . aisle   W wheelchair space   E exit
  O pillar   X obstacle   # wall

  SEAT COUNT
  16 seats in 4 pews, and 1 wheelchair space
  2 rows at a spacing of 900 mm
  Check the way in to 4 seats. These pews have no straight path to an aisle:
    1.1

  WORKSHOP LIST
  Make  Part
     8  2-seat section, 1000 mm long, supported at 500
    12  support
     4  left end
     4  right end

  PEWS
  x and y are the front left corner. Supports are measured from inside the left end.
  Pew     x     y  Length  Seats  Sections            Supports at
  1.1   200   400    2100      4  1000 + 1000         500, 1000, 1500
  1.2  4400   400    2100      4  1000 + 1000         500, 1000, 1500
  2.1   100  1300    3100      6  1000 + 1000 + 1000  500, 1000, 1500, 2000, 2500
  2.2  4400  1300    1100      2  1000                500

  """

fn with_tool(scene: fn()) {
  scenarios.run(main, autostart: false, files: [("oratory.json", oratory)], scene)
}

test "prints the report for a file, or for standard input" with scenarios {
  with_tool(() => {
    expect run_command("oratory.json") == CommandResult { stdout: oratory_report }
    expect run_command("-", input: oratory) == CommandResult { stdout: oratory_report }
  })
}

test "the chapel's report begins as README.md shows" with scenarios {
  sample = (readme.cut_text("```text\n").1 else panic("no sample")).cut_text("```").0
  with_tool(() => {
    expect run_command("-", input: chapel).stdout.cut_text("\nPEWS\n").0 == sample
  })
}

test "the chapel's way out is as README.md shows" with scenarios {
  entries = (readme.cut_text("```json\n").1 else panic("no table")).cut_text("```").0
  with_tool(() => {
    report = run_command("-", input: chapel.replace(`"pew":`, "{entries}, \"pew\":")).stdout
    lines = report.lines().filter(line => line.contains("ay out"))
    expect lines.size == 2 and lines.all(line => readme.contains("    {line}\n"))
  })
}

test "names the pews that a pillar or a wheelchair cuts off from the aisle" with scenarios {
  with_tool(() => {
    expect run_command("-", input: chapel).stdout.contains("""
      Check the way in to 21 seats. These pews have no straight path to an aisle:
        1.1  2.1  6.1  6.4  9.2

      """)
  })
}

test "exits with 1 if no pew fits" with scenarios {
  with_tool(() => {
    expect run_command("-", input: oratory.replace(`"wall": 0`, `"wall": 900`)) == CommandResult {
      exit_code: 1,
      stderr: "pews: no pew fits in this room. Are its lengths in millimetres?\n",
    }
  })
}

test "exits with 2 if the survey is missing or wrong" with scenarios {
  with_tool(() => {
    expect run_command("").exit_code == 2
    expect run_command("x")
      == CommandResult { exit_code: 2, stderr: "pews: \"x\": no such file or folder\n" }
    expect run_command("-", input: `{}`)
      == CommandResult { exit_code: 2, stderr: "pews: outline: is needed\n" }
  })
}

fn check_refused(drawn: Sketch, item: Str) { check_text_refused(drawn.text(), item) }

fn check_text_refused(source: Str, item: Str) {
  with_tool(() => {
    run = run_command("-", input: source)
    expect (run.exit_code, run.stdout) == (2, "")
    expect run.stderr.starts_with("pews: {item}: ")
  })
}

fn check_prints(drawn: Sketch, stdout: Str) {
  with_tool(() => {
    expect run_command("-", input: drawn.text()) == CommandResult { stdout }
  })
}

test "a doorway that's outside the room is refused" with scenarios {
  on_outer_face = Exit { line: ((-900, 1500), (-900, 2500)) }
  check_refused(Sketch { ..nave, exits: nave.exits + [on_outer_face] }, "exits[1]")
}

test "a doorway with one end just too far out is refused" with scenarios {
  check_refused(Sketch { ..nave, exits: [Exit { line: ((2700, 4000), (3700, 4026)) }] }, "exits[0]")
}

test "a doorway that's too narrow is refused" with scenarios {
  narrow = Exit { line: ((0, 1500), (0, each(1500, 1699))) }
  check_refused(Sketch { ..nave, exits: nave.exits + [narrow] }, "exits[1]")
}

test "a doorway may be 25 mm out, 200 mm wide or inside the room" with scenarios {
  drawn = Sketch {
    ..nave,
    exits: [Exit { line: ((2700, 4025), (3700, 4025)) }, Exit { line: ((5600, 600), (5600, 800)) }],
    wheelchair_spaces: [:rectangle((3800, 0), (4700, 1400))],
    obstacles: [:rectangle((5600, 0), (6000, 1400))],
  }

  check_prints(drawn, """
    FLOOR PLAN
    The front is at the top. A character is about 176 mm wide and 450 mm deep.

    ###################################
    #[=======|====].......WWWWW     EX#
    #              .......WWWWW     XX#
    #[=======|====].......          XX#
    #              .......            #
    #[=======|====].......[====|=====]#
    #              .......            #
    # [=======]    .......    [====]  #
    #              .......            #
    ###############EEEEEEE#############

    [==|==] pew, with a joint   . aisle   W wheelchair space   E exit
    O pillar   X obstacle   # wall

    SEAT COUNT
    24 seats in 6 pews, and 1 wheelchair space
    4 rows at a spacing of 900 mm

    WORKSHOP LIST
    Make  Part
       4  3-seat section, 1500 mm long
       6  2-seat section, 1000 mm long
       4  support
       6  left end
       6  right end

    PEWS
    x and y are the front left corner. Supports are measured from inside the left end.
    Pew     x     y  Length  Seats  Sections     Supports at
    1.1     0   400    2600      5  1500 + 1000  1500
    2.1     0  1300    2600      5  1500 + 1000  1500
    3.1     0  2200    2600      5  1500 + 1000  1500
    3.2  3800  2200    2100      4  1000 + 1000  1000
    4.1   306  3100    1600      3  1500         -
    4.2  4494  3100    1100      2  1000         -

    """)
}

test "a wheelchair space that overlaps an aisle is refused" with scenarios {
  var drawn = nave
  drawn.wheelchair_spaces = [
    :rectangle((1700, 0), (2600, 1400)),
    :rectangle((3799, 0), (4699, 1400)),
  ]
  check_refused(drawn, "wheelchair_spaces[1]")
}

test "a wheelchair space in an exit's clearance is refused" with scenarios {
  drawn = Sketch { ..nave, wheelchair_spaces: [:rectangle((3800, 2600), (4700, 4000))] }
  check_refused(drawn, "wheelchair_spaces[0]")
}

test "one pew of a single seat takes just one one-seat section" with scenarios {
  var drawn = Sketch { ..nave, pillars: [:rectangle((4500, 0), (6000, 900))] }
  drawn.pew.min_seats = 1
  drawn.sections.setup_cost = 20
  check_prints(drawn, """
    FLOOR PLAN
    The front is at the top. A character is about 176 mm wide and 450 mm deep.

    ###################################
    #[=======|====].......[=] OOOOOOOO#
    #              .......    OOOOOOOO#
    #[=======|====].......[====|=====]#
    #              .......            #
    #[=======|====].......[====|=====]#
    #              .......            #
    # [=======]    .......    [====]  #
    #              .......            #
    ###############EEEEEEE#############

    [==|==] pew, with a joint   . aisle   W wheelchair space   E exit
    O pillar   X obstacle   # wall

    SEAT COUNT
    29 seats in 8 pews, and 0 wheelchair spaces
    4 rows at a spacing of 900 mm

    WORKSHOP LIST
    Make  Part
       4  3-seat section, 1500 mm long
       8  2-seat section, 1000 mm long
       1  1-seat section, 500 mm long
       5  support
       8  left end
       8  right end

    PEWS
    x and y are the front left corner. Supports are measured from inside the left end.
    Pew     x     y  Length  Seats  Sections     Supports at
    1.1     0   400    2600      5  1500 + 1000  1500
    1.2  3800   400     600      1  500          -
    2.1     0  1300    2600      5  1500 + 1000  1500
    2.2  3800  1300    2100      4  1000 + 1000  1000
    3.1     0  2200    2600      5  1500 + 1000  1500
    3.2  3800  2200    2100      4  1000 + 1000  1000
    4.1   293  3100    1600      3  1500         -
    4.2  4507  3100    1100      2  1000         -

    """)
}

test "if only two seats fit the door, each odd pew ends in one one-seat section" with scenarios {
  drawn = Sketch { ..nave, sections: sketch.Sections { max_length: 1400, setup_cost: 500 } }
  check_prints(drawn, """
    FLOOR PLAN
    The front is at the top. A character is about 176 mm wide and 450 mm deep.

    ###################################
    #[====|=====|=].......[====|=====]#
    #              .......            #
    #[====|=====|=].......[====|=====]#
    #              .......            #
    #[====|=====|=].......[====|=====]#
    #              .......            #
    # [=====|=]    .......    [====]  #
    #              .......            #
    ###############EEEEEEE#############

    [==|==] pew, with a joint   . aisle   W wheelchair space   E exit
    O pillar   X obstacle   # wall

    SEAT COUNT
    32 seats in 8 pews, and 0 wheelchair spaces
    4 rows at a spacing of 900 mm

    WORKSHOP LIST
    Make  Part
      14  2-seat section, 1000 mm long
       4  1-seat section, 500 mm long
      10  support
       8  left end
       8  right end

    PEWS
    x and y are the front left corner. Supports are measured from inside the left end.
    Pew     x     y  Length  Seats  Sections           Supports at
    1.1     0   400    2600      5  1000 + 1000 + 500  1000, 2000
    1.2  3800   400    2100      4  1000 + 1000        1000
    2.1     0  1300    2600      5  1000 + 1000 + 500  1000, 2000
    2.2  3800  1300    2100      4  1000 + 1000        1000
    3.1     0  2200    2600      5  1000 + 1000 + 500  1000, 2000
    3.2  3800  2200    2100      4  1000 + 1000        1000
    4.1   293  3100    1600      3  1000 + 500         1000
    4.2  4507  3100    1100      2  1000               -

    """)
}

test "a run with one aisle is cut from its far end, and one with none is left out" with scenarios {
  var drawn = church(11_600, 3600, [:rectangle((5200, 0), (6400, 3600))], door: (5400, 6200))
  drawn.pillars = [
    :rectangle((2900, 1300), (3100, 1800)),
    :rectangle((9500, 1300), (9700, 1800)),
    :rectangle((2900, 1900), (3100, 2700)),
  ]

  check_prints(drawn, """
    FLOOR PLAN
    The front is at the top. A character is about 178 mm wide and 450 mm deep.

    ##################################################################
    #        [==========|========]......[==========|========]        #
    #                             ......                             #
    #       [======]OO[==========]......[========|======]OO          #
    #               OO            ......                 OO          #
    #               OO[==========]......[==========|========]        #
    #               OO            ......                             #
    #        [==========|========]......[==========|========]        #
    ##############################EEEEEE##############################

    [==|==] pew, with a joint   . aisle   W wheelchair space   E exit
    O pillar   X obstacle   # wall

    SEAT COUNT
    52 seats in 9 pews, and 0 wheelchair spaces
    4 rows at a spacing of 900 mm
    Way out: 400 mm legroom, at most 7 seats to one aisle or 14 between two
    25 seats given up for the way out

    WORKSHOP LIST
    Make  Part
       7  4-seat section, 2000 mm long, supported at 1000
       8  3-seat section, 1500 mm long
      13  support
       9  left end
       9  right end

    PEWS
    x and y are the front left corner. Supports are measured from inside the left end.
    Pew     x     y  Length  Seats  Sections     Supports at
    1.1  1600   400    3600      7  2000 + 1500  1000, 2000
    1.2  6400   400    3600      7  2000 + 1500  1000, 2000
    2.1  1300  1300    1600      3  1500         -
    2.2  3100  1300    2100      4  2000         1000
    2.3  6400  1300    3100      6  1500 + 1500  1500
    3.1  3100  2200    2100      4  2000         1000
    3.2  6400  2200    3600      7  2000 + 1500  1000, 2000
    4.1  1600  3100    3600      7  2000 + 1500  1000, 2000
    4.2  6400  3100    3600      7  2000 + 1500  1000, 2000

    """)
}

test "a run between two aisles is cut from its longest pew" with scenarios {
  aisles: List<sketch.Area> = [
    :rectangle((0, 0), (1000, 3700)),
    :rectangle((8400, 0), (9400, 3700)),
    :rectangle((0, 2700), (9400, 3700)),
  ]

  var drawn = church(9400, 3700, aisles, door: (4200, 5200))
  drawn.pillars = [:rectangle((4600, 1300), (4800, 1800)), :rectangle((3100, 1900), (3300, 2700))]
  drawn.way_out = some([Entry { legroom: 300, one_aisle: 5, two_aisles: 11 }])
  check_prints(drawn, """
    FLOOR PLAN
    The front is at the top. A character is about 177 mm wide and 450 mm deep.

    ######################################################
    #.....     [=====|====|=============|=====]     .....#
    #.....                                          .....#
    #.....[=============]     OO  [=====|====|=====].....#
    #.....           OOO      OO                    .....#
    #.....[=====|===]OOO             [=============].....#
    #................OOO.................................#
    #....................................................#
    ########################EEEEEE########################

    [==|==] pew, with a joint   . aisle   W wheelchair space   E exit
    O pillar   X obstacle   # wall

    SEAT COUNT
    31 seats in 5 pews, and 0 wheelchair spaces
    3 rows at a spacing of 900 mm
    Way out: 400 mm legroom, at most 5 seats to one aisle or 11 between two
    11 seats given up for the way out

    WORKSHOP LIST
    Make  Part
       3  5-seat section, 2500 mm long, supported at 1250
       8  2-seat section, 1000 mm long
       9  support
       5  left end
       5  right end

    PEWS
    x and y are the front left corner. Supports are measured from inside the left end.
    Pew     x     y  Length  Seats  Sections                   Supports at
    1.1  1900   400    5600     11  1000 + 1000 + 2500 + 1000  1000, 2000, 3250, 4500
    2.1  1000  1300    2600      5  2500                       1250
    2.2  5300  1300    3100      6  1000 + 1000 + 1000         1000, 2000
    3.1  1000  2200    2100      4  1000 + 1000                1000
    3.2  5800  2200    2600      5  2500                       1250

    """)
}

test "the entry that leaves the most seats governs the plan" with scenarios {
  var drawn = church(6300, 3000, [:rectangle((0, 0), (1200, 3000))], door: (200, 1000))
  drawn.row_spacing = sketch.Spacing { min: 900, max: 1000, step: 50 }
  drawn.way_out = some([
    Entry { legroom: 500, one_aisle: 9, two_aisles: 18 },
    Entry { legroom: 300, one_aisle: 7, two_aisles: 14 },
    Entry { legroom: 600, one_aisle: 12, two_aisles: 24 },
    Entry { legroom: 450, one_aisle: 8, two_aisles: 16 },
  ])

  check_prints(drawn, """
    FLOOR PLAN
    The front is at the top. A character is about 196 mm wide and 500 mm deep.

    #################################
    #......[======|=======|======]  #
    #......                         #
    #......[======|=======|======]  #
    #......                         #
    #......[======|=======|======]  #
    #EEEEE###########################

    [==|==] pew, with a joint   . aisle   W wheelchair space   E exit
    O pillar   X obstacle   # wall

    SEAT COUNT
    27 seats in 3 pews, and 0 wheelchair spaces
    3 rows at a spacing of 1000 mm
    Way out: 500 mm legroom, at most 9 seats to one aisle or 18 between two
    3 seats given up for the way out

    WORKSHOP LIST
    Make  Part
       9  3-seat section, 1500 mm long
       6  support
       3  left end
       3  right end

    PEWS
    x and y are the front left corner. Supports are measured from inside the left end.
    Pew     x     y  Length  Seats  Sections            Supports at
    1.1  1200   500    4600      9  1500 + 1500 + 1500  1500, 3000
    2.1  1200  1500    4600      9  1500 + 1500 + 1500  1500, 3000
    3.1  1200  2500    4600      9  1500 + 1500 + 1500  1500, 3000

    """)
}

test "a cross aisle opens both ends of a run, and things that are 25 mm apart meet" with scenarios {
  aisles: List<sketch.Area> = [
    :rectangle((3100, 0), (4300, 3575)),
    :rectangle((4325, 1800), (7400, 2800)),
  ]

  var drawn = church(7400, 3600, aisles, door: (3300, 4100))
  drawn.wheelchair_spaces = [:rectangle((2175, 0), (3075, 1300))]
  drawn.way_out = some([400, 350].map(legroom => Entry { legroom, one_aisle: 4, two_aisles: 6 }))
  check_prints(drawn, """
    FLOOR PLAN
    The front is at the top. A character is about 176 mm wide and 450 mm deep.

    ###########################################
    #            WWWWW.......[====|=====]     #
    #            WWWWW.......                 #
    #                 .......[====|=====]     #
    #                 ........................#
    #     [=====|====]........................#
    #                 .......                 #
    #     [=====|====].......[====|=====|====]#
    ###################EEEEE###################

    [==|==] pew, with a joint   . aisle   W wheelchair space   E exit
    O pillar   X obstacle   # wall

    SEAT COUNT
    22 seats in 5 pews, and 1 wheelchair space
    4 rows at a spacing of 900 mm
    Way out: 400 mm legroom, at most 4 seats to one aisle or 6 between two
    16 seats given up for the way out

    WORKSHOP LIST
    Make  Part
      11  2-seat section, 1000 mm long
       6  support
       5  left end
       5  right end

    PEWS
    x and y are the front left corner. Supports are measured from inside the left end.
    Pew     x     y  Length  Seats  Sections            Supports at
    1.1  4300   400    2100      4  1000 + 1000         1000
    2.1  4300  1300    2100      4  1000 + 1000         1000
    3.1  1000  2200    2100      4  1000 + 1000         1000
    4.1  1000  3100    2100      4  1000 + 1000         1000
    4.2  4300  3100    3100      6  1000 + 1000 + 1000  1000, 2000

    """)
}

test "an aisle that's 26 mm from the others is refused" with scenarios {
  var drawn = small_church
  drawn.aisles.push(:rectangle((4326, 1800), (7400, 2700)))
  check_refused(drawn, "aisles[1]")
}

test "a wheelchair space that's 26 mm from an aisle is refused" with scenarios {
  var drawn = small_church
  drawn.wheelchair_spaces = [
    :rectangle((4300, 0), (5200, 1300)),
    :rectangle((2174, 0), (3074, 1300)),
  ]
  check_refused(drawn, "wheelchair_spaces[1]")
}

test "an exit that meets no aisle is refused" with scenarios {
  var drawn = small_church
  drawn.exits.push(Exit { line: ((0, 1000), (0, 2000)) })
  check_refused(drawn, "exits[1]")
}

test "a table is refused if it only fits a spacing that's off the steps" with scenarios {
  var drawn = small_church
  drawn.row_spacing.max = 950
  drawn.way_out = some([Entry { legroom: 401, one_aisle: 7, two_aisles: 14 }])
  check_refused(drawn, "way_out")
}

test "the way out's numbers of seats are written as the others are" with scenarios {
  // Each row has room for 51 seats.
  (rows, one_aisle, two_aisles, limits, given_up) = each(
    (1, 1200, 2400, "1,200 seats to one aisle or 2,400", "0 seats"),
    (1, 50, 50, "50 seats to one aisle or 50", "1 seat"),
    (24, 1, 1, "1 seat to one aisle or 1", "1,200 seats"),
  )

  var drawn =
    church(26_800, 1500 * rows, [:rectangle((0, 0), (1200, 1500 * rows))], door: (200, 1000))
  drawn.pew.min_seats = 1
  drawn.row_spacing = sketch.Spacing { min: 1500, max: 1500, step: 100 }
  drawn.way_out = some([Entry { legroom: 1000, one_aisle, two_aisles }])
  with_tool(() => {
    expect run_command("-", input: drawn.text()).stdout.contains("""
      at a spacing of 1500 mm
      Way out: 1000 mm legroom, at most {limits} between two
      {given_up} given up for the way out

      WORKSHOP LIST
      """)
  })
}

test "exits with 1 if no pew has a way out, and says so only if some would fit" with scenarios {
  var drawn = small_church
  drawn.way_out = some([Entry { legroom: 400, one_aisle: 1, two_aisles: 1 }])
  with_tool(() => {
    expect run_command("-", input: drawn.text()) == CommandResult {
      exit_code: 1,
      stderr: "pews: no pew has a way out. Some fit in this room, but none is left under the"
        + " way_out table\n",
    }

    drawn.clearances.wall = 2000
    expect run_command("-", input: drawn.text()) == CommandResult {
      exit_code: 1,
      stderr: "pews: no pew fits in this room. Are its lengths in millimetres?\n",
    }
  })
}

const report_with_overlength = """
  FLOOR PLAN
  The front is at the top. A character is about 176 mm wide and 450 mm deep.

  ###########################################
  #[====|=======|=====].......[=======|====]#
  #                    .......              #
  #[====|=======|=====].......[=======|====]#
  #                    .......              #
  #[====|=======|=====].......[=======|====]#
  #                    .......              #
  #[====|=======|=====].......[=======|====]#
  #                    .......              #
  #####################EEEEEEE###############

  [==|==] pew, with a joint   . aisle   W wheelchair space   E exit
  O pillar   X obstacle   # wall

  SEAT COUNT
  48 seats in 8 pews, and 0 wheelchair spaces
  4 rows at a spacing of 900 mm

  WORKSHOP LIST
  Make  Part
     8  3-seat section, 1540 mm long, cut to 1500 on site, supported at 750
    12  2-seat section, 1040 mm long, cut to 1000 on site
    20  support
     8  left end
     8  right end

  PEWS
  x and y are the front left corner. Supports are measured from inside the left end.
  Pew     x     y  Length  Seats  Sections            Supports at
  1.1     0   400    3600      7  1000 + 1500 + 1000  1000, 1750, 2500
  1.2  4800   400    2600      5  1500 + 1000         750, 1500
  2.1     0  1300    3600      7  1000 + 1500 + 1000  1000, 1750, 2500
  2.2  4800  1300    2600      5  1500 + 1000         750, 1500
  3.1     0  2200    3600      7  1000 + 1500 + 1000  1000, 1750, 2500
  3.2  4800  2200    2600      5  1500 + 1000         750, 1500
  4.1     0  3100    3600      7  1000 + 1500 + 1000  1000, 1750, 2500
  4.2  4800  3100    2600      5  1500 + 1000         750, 1500

  """

test "the workshop list gives the length to make, and the length to cut to" with scenarios {
  check_prints(church_with_overlength(40), report_with_overlength)
}

test "with an overlength of 0, nothing is cut on site" with scenarios {
  report = report_with_overlength
    .replace("1540 mm long, cut to 1500 on site", "1500 mm long")
    .replace("1040 mm long, cut to 1000 on site", "1000 mm long")
  check_prints(church_with_overlength(0), report)
}

test "an overlength that's out of range or isn't whole is refused" with scenarios {
  source = church_with_overlength(299).text().replace("299", each("-1", "301", "12.5"))
  check_text_refused(source, "sections.overlength")
}

test "a section that's a whole pew is made long too" with scenarios {
  var drawn = church(3400, 3000, [:rectangle((600, 0), (1800, 3000))], door: (700, 1700))
  drawn.pew = sketch.Pew { ..drawn.pew, max_span: 1200, min_seats: 1 }
  drawn.sections = sketch.Sections { max_length: 2900, setup_cost: 10, overlength: 300 }
  drawn.way_out = none
  check_prints(drawn, """
    FLOOR PLAN
    The front is at the top. A character is about 178 mm wide and 450 mm deep.

    ####################
    #[=].......[======]#
    #   .......        #
    #[=].......[======]#
    #   .......        #
    #[=].......[======]#
    ####EEEEEEE#########

    [==|==] pew, with a joint   . aisle   W wheelchair space   E exit
    O pillar   X obstacle   # wall

    SEAT COUNT
    12 seats in 6 pews, and 0 wheelchair spaces
    3 rows at a spacing of 900 mm

    WORKSHOP LIST
    Make  Part
       3  3-seat section, 1800 mm long, cut to 1500 on site, supported at 750
       3  1-seat section, 800 mm long, cut to 500 on site
       3  support
       6  left end
       6  right end

    PEWS
    x and y are the front left corner. Supports are measured from inside the left end.
    Pew     x     y  Length  Seats  Sections  Supports at
    1.1     0   400     600      1  500       -
    1.2  1800   400    1600      3  1500      750
    2.1     0  1300     600      1  500       -
    2.2  1800  1300    1600      3  1500      750
    3.1     0  2200     600      1  500       -
    3.2  1800  2200    1600      3  1500      750

    """)
}

test "pews that are shortened for the way out are made long too" with scenarios {
  var drawn = church(9500, 4000, [:rectangle((4800, 0), (6000, 4000))], door: (4900, 5900))
  drawn.pew = sketch.Pew { ..drawn.pew, seat_width: 508, end_width: 45 }
  drawn.row_spacing = sketch.Spacing { min: 900, max: 950, step: 50 }
  drawn.sections = sketch.Sections { max_length: 3900, setup_cost: 10, overlength: 25 }
  drawn.way_out = some([
    Entry { legroom: 400, one_aisle: 6, two_aisles: 12 },
    Entry { legroom: 450, one_aisle: 7, two_aisles: 14 },
  ])

  check_prints(drawn, """
    FLOOR PLAN
    The front is at the top. A character is about 190 mm wide and 475 mm deep.

    ###################################################
    #      [=================]......[===============] #
    #                         ......                  #
    #      [=================]......[===============] #
    #                         ......                  #
    #      [=================]......[===============] #
    #                         ......                  #
    #      [=================]......[===============] #
    ##########################EEEEEE###################

    [==|==] pew, with a joint   . aisle   W wheelchair space   E exit
    O pillar   X obstacle   # wall

    SEAT COUNT
    52 seats in 8 pews, and 0 wheelchair spaces
    4 rows at a spacing of 950 mm
    Way out: 450 mm legroom, at most 7 seats to one aisle or 14 between two
    8 seats given up for the way out

    WORKSHOP LIST
    Make  Part
       4  7-seat section, 3581 mm long, cut to 3556 on site, supported at 1185, 2370
       4  6-seat section, 3073 mm long, cut to 3048 on site, supported at 1016, 2032
      16  support
       8  left end
       8  right end

    PEWS
    x and y are the front left corner. Supports are measured from inside the left end.
    Pew     x     y  Length  Seats  Sections  Supports at
    1.1  1154   450    3646      7  3556      1185, 2370
    1.2  6000   450    3138      6  3048      1016, 2032
    2.1  1154  1400    3646      7  3556      1185, 2370
    2.2  6000  1400    3138      6  3048      1016, 2032
    3.1  1154  2350    3646      7  3556      1185, 2370
    3.2  6000  2350    3138      6  3048      1016, 2032
    4.1  1154  3300    3646      7  3556      1185, 2370
    4.2  6000  3300    3138      6  3048      1016, 2032

    """)
}

test "a size isn't used if its overlength would keep it from the door" with scenarios {
  (max_length, longest) = each(
    (1540, "8  3-seat section, 1540 mm long, cut to 1500 on site, supported at 750"),
    (1539, "20  2-seat section, 1040 mm long, cut to 1000 on site"),
  )

  var drawn = church_with_overlength(40)
  drawn.sections.max_length = max_length
  with_tool(() => {
    report = run_command("-", input: drawn.text()).stdout
    parts = report.cut_text("Make  Part\n").1 else panic("no workshop list")
    expect parts.lines()[0].trim() == longest
  })
}

test "a wheelchair space that's typed in centimetres is refused" with scenarios {
  var drawn = Sketch { ..square, wheelchair_spaces: [:rectangle((3310, 1800), (3400, 1940))] }
  if each(false, true) { drawn.way_out = none }
  check_refused(drawn, "wheelchair_spaces[0]")
}

test "an aisle that's typed in centimetres is refused" with scenarios {
  var drawn = Sketch { ..square, aisles: [:rectangle((3940, 0), (4060, 8000))] }
  if each(false, true) { drawn.way_out = none }
  check_refused(drawn, "aisles[0]")
}

test "an aisle that's cut by a screen or a wall is refused" with scenarios {
  check_refused(Sketch { ..square, obstacles: [:rectangle((0, 4500), (8000, 4600))] }, "aisles[0]")

  partition: List<sketch.Position> = [(0, 4600), (7000, 4600), (7000, 4500), (0, 4500)]
  check_refused(Sketch { ..square, outline: square.outline + partition }, "aisles[0]")
}

test "an aisle that only touches the next at a corner is refused" with scenarios {
  var drawn = square
  drawn.aisles = [:rectangle((3400, 4200), (4600, 8000)), :rectangle((2200, 0), (3400, 4200))]
  check_refused(drawn, "aisles[1]")
}

test "an aisle that only touches one end of its doorway is refused" with scenarios {
  drawn = Sketch { ..square, exits: [Exit { line: ((4600, 8000), (5600, 8000)) }] }
  check_refused(drawn, "aisles[0]")
}

test "a wheelchair space that only touches its aisle at a corner is refused" with scenarios {
  var drawn = Sketch { ..square, wheelchair_spaces: [:rectangle((2500, 1600), (3400, 3000))] }
  drawn.aisles = [
    :rectangle((3400, 3000), (4600, 8000)),
    :rectangle((7000, 0), (8000, 8000)),
    :rectangle((3400, 7200), (8000, 8000)),
  ]

  check_refused(drawn, "wheelchair_spaces[0]")
}

test "a wheelchair space that's behind a thin screen is refused" with scenarios {
  var drawn = Sketch { ..square, wheelchair_spaces: [:rectangle((2480, 1600), (3380, 3000))] }
  drawn.obstacles = [:rectangle((3380, 1000), (3400, 4000))]
  check_refused(drawn, "wheelchair_spaces[0]")
}

test "ways of exactly 750 mm count, and an aisle may taper to a point" with scenarios {
  var drawn = Sketch { ..square, exits: [Exit { line: ((3850, 8000), (4850, 8000)) }] }
  drawn.aisles.push(:polygon([(4600, 5600), (8000, 6000), (4600, 6400)]))
  drawn.wheelchair_spaces = [:rectangle((2625, 1600), (3375, 2350))]
  drawn.obstacles = [:rectangle((0, 4500), (3625, 4600)), :rectangle((4375, 4500), (8000, 4600))]
  drawn.pillars = [:circle(sketch.Circle { at: (3650, 3200), diameter: 400 })]
  check_prints(drawn, """
    FLOOR PLAN
    The front is at the top. A character is about 177 mm wide and 450 mm deep.

    ##############################################
    #                   ......                   #
    #                   ......                   #
    # [=======|========]......[========|=======] #
    #              WWWWW......                   #
    #              WWWWW......[========|=======] #
    #              WWWWW......                   #
    # [=======|=======]OOOO...[========|=======] #
    #                  OOOO...                   #
    # [=======|========]......[========|=======] #
    #XXXXXXXXXXXXXXXXXXXX....XXXXXXXXXXXXXXXXXXXX#
    #XXXXXXXXXXXXXXXXXXXX....XXXXXXXXXXXXXXXXXXXX#
    #                   ......                   #
    # [=======|========]........................ #
    #                   .........................#
    # [=======|========].......[=======|=======] #
    #                   ......                   #
    # [=======|========]......[========|=======] #
    ######################EEEEEE##################

    [==|==] pew, with a joint   . aisle   W wheelchair space   E exit
    O pillar   X obstacle   # wall

    SEAT COUNT
    72 seats in 12 pews, and 1 wheelchair space
    7 rows at a spacing of 900 mm
    Way out: 400 mm legroom, at most 9 seats to one aisle or 18 between two
    5 seats given up for the way out

    WORKSHOP LIST
    Make  Part
      24  3-seat section, 1500 mm long, supported at 750
      36  support
      12  left end
      12  right end

    PEWS
    x and y are the front left corner. Supports are measured from inside the left end.
    Pew     x     y  Length  Seats  Sections     Supports at
    1.1   300  1000    3100      6  1500 + 1500  750, 1500, 2250
    1.2  4600  1000    3100      6  1500 + 1500  750, 1500, 2250
    2.1  4600  1900    3100      6  1500 + 1500  750, 1500, 2250
    3.1   300  2800    3100      6  1500 + 1500  750, 1500, 2250
    3.2  4600  2800    3100      6  1500 + 1500  750, 1500, 2250
    4.1   300  3700    3100      6  1500 + 1500  750, 1500, 2250
    4.2  4600  3700    3100      6  1500 + 1500  750, 1500, 2250
    5.1   300  5500    3100      6  1500 + 1500  750, 1500, 2250
    6.1   300  6400    3100      6  1500 + 1500  750, 1500, 2250
    6.2  4600  6400    3100      6  1500 + 1500  750, 1500, 2250
    7.1   300  7300    3100      6  1500 + 1500  750, 1500, 2250
    7.2  4600  7300    3100      6  1500 + 1500  750, 1500, 2250

    """)
}

test "without a table, an aisle may be 450 mm wide and have a screen across it" with scenarios {
  var drawn = Sketch { ..square, aisles: [:rectangle((3775, 0), (4225, 8000))], way_out: none }
  drawn.obstacles = [:rectangle((0, 4500), (8000, 4600))]
  drawn.sections.overlength = 40
  check_prints(drawn, """
    FLOOR PLAN
    The front is at the top. A character is about 177 mm wide and 450 mm deep.

    ##############################################
    #[=====|=======|=====]..[=====|=======|=====]#
    #                     ..                     #
    #[=====|=======|=====]..[=====|=======|=====]#
    #                     ..                     #
    #[=====|=======|=====]..[=====|=======|=====]#
    #                     ..                     #
    #[=====|=======|=====]..[=====|=======|=====]#
    #                     ..                     #
    #[=====|=======|=====]..[=====|=======|=====]#
    #XXXXXXXXXXXXXXXXXXXXXXXXXXXXXXXXXXXXXXXXXXXX#
    #                     ..                     #
    #                     ..                     #
    #[=====|=======|=====]..[=====|=======|=====]#
    #                     ..                     #
    #[=====|=======|=====]..[=====|=======|=====]#
    #                     ..                     #
    ####################EEEEEE####################

    [==|==] pew, with a joint   . aisle   W wheelchair space   E exit
    O pillar   X obstacle   # wall

    SEAT COUNT
    98 seats in 14 pews, and 0 wheelchair spaces
    7 rows at a spacing of 900 mm

    WORKSHOP LIST
    Make  Part
      14  3-seat section, 1540 mm long, cut to 1500 on site, supported at 750
      28  2-seat section, 1040 mm long, cut to 1000 on site
      42  support
      14  left end
      14  right end

    PEWS
    x and y are the front left corner. Supports are measured from inside the left end.
    Pew     x     y  Length  Seats  Sections            Supports at
    1.1   175   400    3600      7  1000 + 1500 + 1000  1000, 1750, 2500
    1.2  4225   400    3600      7  1000 + 1500 + 1000  1000, 1750, 2500
    2.1   175  1300    3600      7  1000 + 1500 + 1000  1000, 1750, 2500
    2.2  4225  1300    3600      7  1000 + 1500 + 1000  1000, 1750, 2500
    3.1   175  2200    3600      7  1000 + 1500 + 1000  1000, 1750, 2500
    3.2  4225  2200    3600      7  1000 + 1500 + 1000  1000, 1750, 2500
    4.1   175  3100    3600      7  1000 + 1500 + 1000  1000, 1750, 2500
    4.2  4225  3100    3600      7  1000 + 1500 + 1000  1000, 1750, 2500
    5.1   175  4000    3600      7  1000 + 1500 + 1000  1000, 1750, 2500
    5.2  4225  4000    3600      7  1000 + 1500 + 1000  1000, 1750, 2500
    6.1   175  5800    3600      7  1000 + 1500 + 1000  1000, 1750, 2500
    6.2  4225  5800    3600      7  1000 + 1500 + 1000  1000, 1750, 2500
    7.1   175  6700    3600      7  1000 + 1500 + 1000  1000, 1750, 2500
    7.2  4225  6700    3600      7  1000 + 1500 + 1000  1000, 1750, 2500

    """)
}

test "rows are trimmed to an apse, and around a pillar of odd diameter" with scenarios {
  drawn = Sketch {
    outline: [(1500, 0), (7500, 0), (9000, 2500), (9000, 5500), (0, 5500), (0, 2500)],
    aisles: [:rectangle((3900, 0), (5100, 5500))],
    exits: [Exit { line: ((4000, 5500), (5000, 5500)) }],
    wheelchair_spaces: [:rectangle((3000, 0), (3900, 1400))],
    pillars: [:circle(sketch.Circle { at: (6900, 3000), diameter: 501 })],
    obstacles: [],
    clearances: sketch.Clearances { ..nave.clearances, wall: 100, pillar: 100, exit: 600 },
    pew: sketch.Pew { ..nave.pew, max_span: 1200 },
    row_spacing: sketch.Spacing { min: 900, max: 1000, step: 10 },
    sections: sketch.Sections { max_length: 2100, setup_cost: 10 },
  }

  check_prints(drawn, """
    FLOOR PLAN
    The front is at the top. A character is about 180 mm wide and 450 mm deep.

           #####################################
          ##   [====]WWWWW.......[====|====]   ###
        ###          WWWWW.......               ###
       ##   [=======]     .......[=======|====]   ###
     ###                  .......                  ###
    ##   [=======|=======].......[=======]  [====]   ##
    #                     .......        OOOO         #
    # [=====|=======|====].......[====]  OOOO[=======]#
    #                     .......                     #
    # [=====|=======|====].......[====|========|====] #
    #                     .......                     #
    # [=======|=======]   .......   [=======|=======] #
    ######################EEEEEEE######################

    [==|==] pew, with a joint   . aisle   W wheelchair space   E exit
    O pillar   X obstacle   # wall

    SEAT COUNT
    63 seats in 14 pews, and 1 wheelchair space
    6 rows at a spacing of 900 mm
    Check the way in to 8 seats. These pews have no straight path to an aisle:
      1.1  2.1  4.3

    WORKSHOP LIST
    Make  Part
      13  3-seat section, 1500 mm long, supported at 750
      12  2-seat section, 1000 mm long
      24  support
      14  left end
      14  right end

    PEWS
    x and y are the front left corner. Supports are measured from inside the left end.
    Pew     x     y  Length  Seats  Sections            Supports at
    1.1  1900   400    1100      2  1000                -
    1.2  5100   400    2100      4  1000 + 1000         1000
    2.1  1400  1300    1600      3  1500                750
    2.2  5100  1300    2600      5  1500 + 1000         750, 1500
    3.1   800  2200    3100      6  1500 + 1500         750, 1500, 2250
    3.2  5100  2200    1600      3  1500                750
    3.3  7083  2200    1100      2  1000                -
    4.1   300  3100    3600      7  1000 + 1500 + 1000  1000, 1750, 2500
    4.2  5100  3100    1100      2  1000                -
    4.3  7237  3100    1600      3  1500                750
    5.1   300  4000    3600      7  1000 + 1500 + 1000  1000, 1750, 2500
    5.2  5100  4000    3600      7  1000 + 1500 + 1000  1000, 1750, 2500
    6.1   308  4900    3100      6  1500 + 1500         750, 1500, 2250
    6.2  5592  4900    3100      6  1500 + 1500         750, 1500, 2250

    """)
}

test "runs open onto a slanted aisle, whose only doorway is inside the room" with scenarios {
  drawn = Sketch {
    ..square,
    outline: [(0, 0), (6000, 0), (6000, 5000), (0, 5000)],
    aisles: [:polygon([(2000, 0), (3200, 0), (3900, 5000), (2700, 5000)])],
    exits: [Exit { line: ((2800, 4000), (3500, 4000)) }],
    row_spacing: sketch.Spacing { min: 900, max: 950, step: 50 },
    way_out: some([Entry { legroom: 400, one_aisle: 4, two_aisles: 8 }]),
  }

  check_prints(drawn, """
    FLOOR PLAN
    The front is at the top. A character is about 176 mm wide and 450 mm deep.

    ###################################
    #           .......               #
    #[=========] ...... [==========]  #
    #            .......              #
    #[==========].......[==========]  #
    #             ......              #
    # [==========].......[==========] #
    #             .......             #
    #  [==========].......[==========]#
    #              .EEEEE.            #
    #  [==========].......[==========]#
    ###################################

    [==|==] pew, with a joint   . aisle   W wheelchair space   E exit
    O pillar   X obstacle   # wall

    SEAT COUNT
    40 seats in 10 pews, and 0 wheelchair spaces
    5 rows at a spacing of 900 mm
    Way out: 400 mm legroom, at most 4 seats to one aisle or 8 between two
    2 seats given up for the way out

    WORKSHOP LIST
    Make  Part
      10  4-seat section, 2000 mm long, supported at 1000
      10  support
      10  left end
      10  right end

    PEWS
    x and y are the front left corner. Supports are measured from inside the left end.
    Pew     x     y  Length  Seats  Sections  Supports at
    1.1     5   750    2100      4  2000      1000
    1.2  3375   750    2100      4  2000      1000
    2.1   131  1650    2100      4  2000      1000
    2.2  3501  1650    2100      4  2000      1000
    3.1   257  2550    2100      4  2000      1000
    3.2  3627  2550    2100      4  2000      1000
    4.1   383  3450    2100      4  2000      1000
    4.2  3753  3450    2100      4  2000      1000
    5.1   509  4350    2100      4  2000      1000
    5.2  3879  4350    2100      4  2000      1000

    """)
}

fn check_no_plan(drawn: Sketch, reason: Str) {
  with_tool(() => {
    run = run_command("-", input: drawn.text())
    expect (run.exit_code, run.stdout) == (1, "")
    expect run.stderr.starts_with("pews: {reason}")
  })
}

test "no pew fits if the wall clearance leaves only slivers beside the aisle" with scenarios {
  var drawn = Sketch { ..square, way_out: none }
  drawn.clearances.wall = 3000
  check_no_plan(drawn, "no pew fits")
}

test "no pew has a way out if only a run between two aisles could hold one" with scenarios {
  entry = Entry { legroom: 400, one_aisle: 1, two_aisles: 2 }
  check_no_plan(Sketch { ..square, way_out: some([entry]) }, "no pew has a way out")
}

test "a delivery limit that takes a seat but not its overlength is refused" with scenarios {
  sections = sketch.Sections { max_length: 539, setup_cost: 10, overlength: 40 }
  check_refused(Sketch { ..square, sections }, "sections.max_length")
}

test "an aisle whose pillar leaves no room to pass is refused" with scenarios {
  pillar = sketch.Circle { at: (4380, 4000), diameter: 800 }
  check_refused(Sketch { ..square, pillars: [:circle(pillar)] }, "aisles[0]")
}

test "an exit that meets no aisle is refused before an aisle that's too narrow" with scenarios {
  var drawn = Sketch { ..square, aisles: [:rectangle((3940, 0), (4060, 8000))] }
  drawn.exits.push(Exit { line: ((0, 1000), (0, 2000)) })
  check_refused(drawn, "exits[1]")
}

test "a small wheelchair space is refused before an aisle that has no way" with scenarios {
  var drawn = Sketch { ..square, wheelchair_spaces: [:rectangle((2651, 1600), (3400, 3000))] }
  drawn.obstacles = [:rectangle((0, 4500), (8000, 4600))]
  check_refused(drawn, "wheelchair_spaces[0]")
}

// Gives the command a random survey's text, without a `way_out` table and with one.
fn check_report(seed: u32, check: fn(Sketch, Printout)) {
  check_report_of(
    if each(false, true) { sketch.draw_with_table(seed) } else { sketch.draw(seed) },
    check,
  )
}

// Passes on what the command prints. It may only give up if the model does.
fn check_report_of(drawn: Sketch, check: fn(Sketch, Printout)) {
  with_tool(() => {
    run = run_command("-", input: drawn.text())
    if run.exit_code == 1 and model.best(drawn) is none { return }
    expect (run.exit_code, run.stderr) == (0, "")
    check(drawn, Printout(run.stdout))
  })
}

// The survey, with any greater legroom that the report promises.
fn as_promised(given: Sketch, printed: Printout) -> Sketch {
  given.with_legroom(max(printed.way_out?.legroom else 0, given.clearances.legroom))
}

fn places_of(printed: Printout) -> List<model.Pew> {
  printed.pews.map(pew => model.Pew { x: pew.x, y: pew.y, seats: pew.seats })
}

fn footprint(pew: printout.Pew, drawn: Sketch) -> Rect {
  Rect { left: pew.x, right: pew.x + pew.length, front: pew.y, back: pew.y + drawn.pew.depth }
}

test "the printed pews keep the survey's own clearances and legroom" (seed: u32) with scenarios {
  check_report(seed, (given, printed) => {
    drawn = as_promised(given, printed)
    floor = drawn.floor()
    places = printed.pews.map(pew => footprint(pew, drawn))
    for place in places {
      expect floor.allows(place)

      with_legroom = Rect { ..place, front: place.front - drawn.clearances.legroom }
      expect places.count(other => other.overlaps(with_legroom)) == 1
    }

    expect printed.wheelchair_spaces == drawn.wheelchair_spaces.size
  })
}

test "the printed pews are whole seats, in supported sections that fit the door" (seed: u32)
    with scenarios {
  check_report(seed, (drawn, printed) => {
    design = drawn.pew
    for pew in printed.pews {
      bench = pew.length - 2 * design.end_width
      expect pew.seats >= design.min_seats and pew.seats * design.seat_width == bench
      expect pew.sections.sum() == bench
      for at, length in pew.sections {
        expect 0 < length <= drawn.sections.max_length and length % design.seat_width == 0
        expect at == 0 or pew.supports.has(pew.sections[..at].sum())
      }

      expect spans(pew.supports, bench).all(span => 0 < span <= design.max_span)
    }

    expect printed.seats == printed.pews.sum(pew => pew.seats)
    expect printed.pew_count == printed.pews.size
    expect printed.rows == Set.of(printed.pews.map(pew => pew.y)).size
  })
}

fn spans(supports: [Int], length: Int) -> List<Int> {
  stops = [0] + supports + [length]
  List.filled_by(stops.size - 1, at => stops[at + 1] - stops[at])
}

test "the workshop's parts make the printed pews, with none left over" (seed: u32) with scenarios {
  check_report(seed, (drawn, printed) => {
    var stock = Map.of(printed.sections, section => (section.length, section))
    expect stock.size == printed.sections.size <= 3

    for pew in printed.pews {
      var supports = List<Int>(), start = 0
      for length in pew.sections {
        edit section = stock.get(length) else panic("a section isn't on the list")
        section.count -= 1
        if start > 0 { supports.push(start) }
        supports += section.supports.map(offset => start + offset)
        start += length
      }

      expect pew.supports == supports
    }

    expect stock.all((_, section) => section.count == 0)

    var others = Map<Text, Int>()
    for pew in printed.pews {
      for part in ["left end", "right end"] { others.increment(part) }
      for _ in pew.supports { others.increment("support") }
    }

    expect printed.other_parts == others
  })
}

test "a listed section has the fewest supports, evenly spaced" (seed: u32) with scenarios {
  check_report(seed, (drawn, printed) => {
    for section in printed.sections {
      expect section.count > 0 and section.seats * drawn.pew.seat_width == section.length
      expect section.supports.size * drawn.pew.max_span < section.length

      stretches = spans(section.supports, section.length).sorted()
      expect stretches[stretches.size - 1] - stretches[0] <= 1
    }
  })
}

test "a listed section is made long by the overlength, and still fits the door" (seed: u32)
    with scenarios {
  check_report(seed, (drawn, printed) => {
    for section in printed.sections {
      expect section.made_length - section.length == drawn.sections.overlength
      expect section.made_length <= drawn.sections.max_length
    }
  })
}

test "the printed layout is the one that a plain search finds best" (seed: u32) with scenarios {
  set_time_limit(120s)
  check_report(seed, (drawn, printed) => {
    sizes = printed.sections.map(section => section.seats).sorted()
    singles = printed.sections.filter(section => section.seats == 1).sum(section => section.count)
    work = printed.sections.sum(section => section.count + drawn.sections.setup_cost)
    expect model.best(drawn) == model.Layout {
      spacing: printed.spacing,
      pews: places_of(printed),
      effort: (singles, work, sizes.size, sizes[sizes.size - 1] - sizes[0]),
      limits: printed.way_out.map(limits => Entry {
        legroom: limits.legroom,
        one_aisle: limits.one_aisle,
        two_aisles: limits.two_aisles,
      }),
    }
  })
}

test "every printed run has an open end, and keeps the printed limits" (seed: u32) with scenarios {
  check_report_of(sketch.draw_with_table(seed), (given, printed) => {
    limits = printed.way_out else panic("no way out is printed")
    expect printed.cut_off_pews.is_empty()
    for run in model.runs_of(places_of(printed), as_promised(given, printed)) {
      expect run.open_ends != (false, false)
      expect run.sizes.sum()
        <= if run.open_ends == (true, true) { limits.two_aisles } else { limits.one_aisle }
    }

    without = Printout(run_command("-", input: Sketch { ..given, way_out: none }.text()).stdout)
    expect limits.seats_given_up == without.seats - printed.seats
    expect limits.seats_given_up >= 0
  })
}

test "a long warning names every pew, in rows past the ninth too" with scenarios {
  long_hall = oratory.replace("[6600, 1800], [0, 1800]", "[6600, 18000], [0, 18000]")
  with_tool(() => {
    // The aisle ends after the second row, and from the fourth on each row is one pew.
    printed = Printout(run_command("-", input: long_hall).stdout)
    expect printed.cut_off_pews.last_items(17) == List.filled_by(17, at => "{at + 4}.1")
  })
}

test "the warning names just the pews with no straight path to an aisle" (seed: u32)
    with scenarios {
  check_report(seed, (given, printed) => {
    drawn = as_promised(given, printed)
    cut_off = printed.pews.filter(pew => not model.has_path_to_aisle(footprint(pew, drawn), drawn))
    expect printed.cut_off_pews == cut_off.map(pew => pew.name)
    expect printed.cut_off_seats == cut_off.sum(pew => pew.seats)

    fronts = Set.of(printed.pews.map(pew => pew.y))
    for pew in printed.pews {
      row = fronts.count(y => y <= pew.y)
      expect pew.name
        == "{row}.{printed.pews.count(other => other.y == pew.y and other.x <= pew.x)}"
    }
  })
}
