// Exact reports for surveys with no `way_out` table.
import server/scenarios { run_command }
import ./churches { church, church_with_overlength, nave, square }
import ./main { check_prints, with_tool }
import ./sketch { Exit, Sketch }

// Where the pews stand

test "rows are trimmed to an apse, and around a pillar of odd diameter" with scenarios {
  drawn = Sketch {
    outline: [(1500, 0), (7500, 0), (9000, 2500), (9000, 5500), (0, 5500), (0, 2500)],
    aisles: [:rectangle((3900, 0), (5100, 5500))],
    exits: [Exit { line: ((4000, 5500), (5000, 5500)) }],
    wheelchair_spaces: [:rectangle((3000, 0), (3900, 1400))],
    pillars: [:circle(sketch.Circle { at: (6900, 3000), diameter: 501 })],
    obstacles: [],
    clearances: sketch.Clearances { ..nave.clearances, wall: 100, pillar: 100, exit: 600 },
    pew: sketch.Pew { ..nave.pew, max_span: 1200 },
    row_spacing: sketch.Spacing { min: 900, max: 1000, step: 10 },
    sections: sketch.Sections { max_length: 2100, setup_cost: 10 },
  }

  check_prints(drawn, """
    FLOOR PLAN
    The front is at the top. A character is about 180 mm wide and 450 mm deep.

           #####################################
          ##   [====]WWWWW.......[====|====]   ###
        ###          WWWWW.......               ###
       ##   [=======]     .......[=======|====]   ###
     ###                  .......                  ###
    ##   [=======|=======].......[=======]  [====]   ##
    #                     .......        OOOO         #
    # [=====|=======|====].......[====]  OOOO[=======]#
    #                     .......                     #
    # [=====|=======|====].......[====|========|====] #
    #                     .......                     #
    # [=======|=======]   .......   [=======|=======] #
    ######################EEEEEEE######################

    [==|==] pew, with a joint   . aisle   W wheelchair space   E exit
    O pillar   X obstacle   # wall

    SEAT COUNT
    63 seats in 14 pews, and 1 wheelchair space
    6 rows at a spacing of 900 mm
    Check the way in to 8 seats. These pews have no straight path to an aisle:
      1.1  2.1  4.3

    WORKSHOP LIST
    Make  Part
      13  3-seat section, 1500 mm long, supported at 750
      12  2-seat section, 1000 mm long
      24  support
      14  left end
      14  right end

    PEWS
    x and y are the front left corner. Supports are measured from inside the left end.
    Pew     x     y  Length  Seats  Sections            Supports at
    1.1  1900   400    1100      2  1000                -
    1.2  5100   400    2100      4  1000 + 1000         1000
    2.1  1400  1300    1600      3  1500                750
    2.2  5100  1300    2600      5  1500 + 1000         750, 1500
    3.1   800  2200    3100      6  1500 + 1500         750, 1500, 2250
    3.2  5100  2200    1600      3  1500                750
    3.3  7083  2200    1100      2  1000                -
    4.1   300  3100    3600      7  1000 + 1500 + 1000  1000, 1750, 2500
    4.2  5100  3100    1100      2  1000                -
    4.3  7237  3100    1600      3  1500                750
    5.1   300  4000    3600      7  1000 + 1500 + 1000  1000, 1750, 2500
    5.2  5100  4000    3600      7  1000 + 1500 + 1000  1000, 1750, 2500
    6.1   308  4900    3100      6  1500 + 1500         750, 1500, 2250
    6.2  5592  4900    3100      6  1500 + 1500         750, 1500, 2250

    """)
}

test "a doorway may be 25 mm out, 200 mm wide or inside the room" with scenarios {
  drawn = Sketch {
    ..nave,
    exits: [Exit { line: ((2700, 4025), (3700, 4025)) }, Exit { line: ((5600, 600), (5600, 800)) }],
    wheelchair_spaces: [:rectangle((3800, 0), (4700, 1400))],
    obstacles: [:rectangle((5600, 0), (6000, 1400))],
  }

  check_prints(drawn, """
    FLOOR PLAN
    The front is at the top. A character is about 176 mm wide and 450 mm deep.

    ###################################
    #[=======|====].......WWWWW     EX#
    #              .......WWWWW     XX#
    #[=======|====].......          XX#
    #              .......            #
    #[=======|====].......[====|=====]#
    #              .......            #
    # [=======]    .......    [====]  #
    #              .......            #
    ###############EEEEEEE#############

    [==|==] pew, with a joint   . aisle   W wheelchair space   E exit
    O pillar   X obstacle   # wall

    SEAT COUNT
    24 seats in 6 pews, and 1 wheelchair space
    4 rows at a spacing of 900 mm

    WORKSHOP LIST
    Make  Part
       4  3-seat section, 1500 mm long
       6  2-seat section, 1000 mm long
       4  support
       6  left end
       6  right end

    PEWS
    x and y are the front left corner. Supports are measured from inside the left end.
    Pew     x     y  Length  Seats  Sections     Supports at
    1.1     0   400    2600      5  1500 + 1000  1500
    2.1     0  1300    2600      5  1500 + 1000  1500
    3.1     0  2200    2600      5  1500 + 1000  1500
    3.2  3800  2200    2100      4  1000 + 1000  1000
    4.1   306  3100    1600      3  1500         -
    4.2  4494  3100    1100      2  1000         -

    """)
}

test "without a table, an aisle may be 450 mm wide and have a screen across it" with scenarios {
  var drawn = Sketch { ..square, aisles: [:rectangle((3775, 0), (4225, 8000))], way_out: none }
  drawn.obstacles = [:rectangle((0, 4500), (8000, 4600))]
  drawn.sections.overlength = 40
  check_prints(drawn, """
    FLOOR PLAN
    The front is at the top. A character is about 177 mm wide and 450 mm deep.

    ##############################################
    #[=====|=======|=====]..[=====|=======|=====]#
    #                     ..                     #
    #[=====|=======|=====]..[=====|=======|=====]#
    #                     ..                     #
    #[=====|=======|=====]..[=====|=======|=====]#
    #                     ..                     #
    #[=====|=======|=====]..[=====|=======|=====]#
    #                     ..                     #
    #[=====|=======|=====]..[=====|=======|=====]#
    #XXXXXXXXXXXXXXXXXXXXXXXXXXXXXXXXXXXXXXXXXXXX#
    #                     ..                     #
    #                     ..                     #
    #[=====|=======|=====]..[=====|=======|=====]#
    #                     ..                     #
    #[=====|=======|=====]..[=====|=======|=====]#
    #                     ..                     #
    ####################EEEEEE####################

    [==|==] pew, with a joint   . aisle   W wheelchair space   E exit
    O pillar   X obstacle   # wall

    SEAT COUNT
    98 seats in 14 pews, and 0 wheelchair spaces
    7 rows at a spacing of 900 mm

    WORKSHOP LIST
    Make  Part
      14  3-seat section, 1540 mm long, cut to 1500 on site, supported at 750
      28  2-seat section, 1040 mm long, cut to 1000 on site
      42  support
      14  left end
      14  right end

    PEWS
    x and y are the front left corner. Supports are measured from inside the left end.
    Pew     x     y  Length  Seats  Sections            Supports at
    1.1   175   400    3600      7  1000 + 1500 + 1000  1000, 1750, 2500
    1.2  4225   400    3600      7  1000 + 1500 + 1000  1000, 1750, 2500
    2.1   175  1300    3600      7  1000 + 1500 + 1000  1000, 1750, 2500
    2.2  4225  1300    3600      7  1000 + 1500 + 1000  1000, 1750, 2500
    3.1   175  2200    3600      7  1000 + 1500 + 1000  1000, 1750, 2500
    3.2  4225  2200    3600      7  1000 + 1500 + 1000  1000, 1750, 2500
    4.1   175  3100    3600      7  1000 + 1500 + 1000  1000, 1750, 2500
    4.2  4225  3100    3600      7  1000 + 1500 + 1000  1000, 1750, 2500
    5.1   175  4000    3600      7  1000 + 1500 + 1000  1000, 1750, 2500
    5.2  4225  4000    3600      7  1000 + 1500 + 1000  1000, 1750, 2500
    6.1   175  5800    3600      7  1000 + 1500 + 1000  1000, 1750, 2500
    6.2  4225  5800    3600      7  1000 + 1500 + 1000  1000, 1750, 2500
    7.1   175  6700    3600      7  1000 + 1500 + 1000  1000, 1750, 2500
    7.2  4225  6700    3600      7  1000 + 1500 + 1000  1000, 1750, 2500

    """)
}

// One-seat sections

test "one pew of a single seat takes just one one-seat section" with scenarios {
  var drawn = Sketch { ..nave, pillars: [:rectangle((4500, 0), (6000, 900))] }
  drawn.pew.min_seats = 1
  drawn.sections.setup_cost = 20
  check_prints(drawn, """
    FLOOR PLAN
    The front is at the top. A character is about 176 mm wide and 450 mm deep.

    ###################################
    #[=======|====].......[=] OOOOOOOO#
    #              .......    OOOOOOOO#
    #[=======|====].......[====|=====]#
    #              .......            #
    #[=======|====].......[====|=====]#
    #              .......            #
    # [=======]    .......    [====]  #
    #              .......            #
    ###############EEEEEEE#############

    [==|==] pew, with a joint   . aisle   W wheelchair space   E exit
    O pillar   X obstacle   # wall

    SEAT COUNT
    29 seats in 8 pews, and 0 wheelchair spaces
    4 rows at a spacing of 900 mm

    WORKSHOP LIST
    Make  Part
       4  3-seat section, 1500 mm long
       8  2-seat section, 1000 mm long
       1  1-seat section, 500 mm long
       5  support
       8  left end
       8  right end

    PEWS
    x and y are the front left corner. Supports are measured from inside the left end.
    Pew     x     y  Length  Seats  Sections     Supports at
    1.1     0   400    2600      5  1500 + 1000  1500
    1.2  3800   400     600      1  500          -
    2.1     0  1300    2600      5  1500 + 1000  1500
    2.2  3800  1300    2100      4  1000 + 1000  1000
    3.1     0  2200    2600      5  1500 + 1000  1500
    3.2  3800  2200    2100      4  1000 + 1000  1000
    4.1   293  3100    1600      3  1500         -
    4.2  4507  3100    1100      2  1000         -

    """)
}

test "if only two seats fit the door, each odd pew ends in one one-seat section" with scenarios {
  drawn = Sketch { ..nave, sections: sketch.Sections { max_length: 1400, setup_cost: 500 } }
  check_prints(drawn, """
    FLOOR PLAN
    The front is at the top. A character is about 176 mm wide and 450 mm deep.

    ###################################
    #[====|=====|=].......[====|=====]#
    #              .......            #
    #[====|=====|=].......[====|=====]#
    #              .......            #
    #[====|=====|=].......[====|=====]#
    #              .......            #
    # [=====|=]    .......    [====]  #
    #              .......            #
    ###############EEEEEEE#############

    [==|==] pew, with a joint   . aisle   W wheelchair space   E exit
    O pillar   X obstacle   # wall

    SEAT COUNT
    32 seats in 8 pews, and 0 wheelchair spaces
    4 rows at a spacing of 900 mm

    WORKSHOP LIST
    Make  Part
      14  2-seat section, 1000 mm long
       4  1-seat section, 500 mm long
      10  support
       8  left end
       8  right end

    PEWS
    x and y are the front left corner. Supports are measured from inside the left end.
    Pew     x     y  Length  Seats  Sections           Supports at
    1.1     0   400    2600      5  1000 + 1000 + 500  1000, 2000
    1.2  3800   400    2100      4  1000 + 1000        1000
    2.1     0  1300    2600      5  1000 + 1000 + 500  1000, 2000
    2.2  3800  1300    2100      4  1000 + 1000        1000
    3.1     0  2200    2600      5  1000 + 1000 + 500  1000, 2000
    3.2  3800  2200    2100      4  1000 + 1000        1000
    4.1   293  3100    1600      3  1000 + 500         1000
    4.2  4507  3100    1100      2  1000               -

    """)
}

// Cutting on site

const report_with_overlength = """
  FLOOR PLAN
  The front is at the top. A character is about 176 mm wide and 450 mm deep.

  ###########################################
  #[====|=======|=====].......[=======|====]#
  #                    .......              #
  #[====|=======|=====].......[=======|====]#
  #                    .......              #
  #[====|=======|=====].......[=======|====]#
  #                    .......              #
  #[====|=======|=====].......[=======|====]#
  #                    .......              #
  #####################EEEEEEE###############

  [==|==] pew, with a joint   . aisle   W wheelchair space   E exit
  O pillar   X obstacle   # wall

  SEAT COUNT
  48 seats in 8 pews, and 0 wheelchair spaces
  4 rows at a spacing of 900 mm

  WORKSHOP LIST
  Make  Part
     8  3-seat section, 1540 mm long, cut to 1500 on site, supported at 750
    12  2-seat section, 1040 mm long, cut to 1000 on site
    20  support
     8  left end
     8  right end

  PEWS
  x and y are the front left corner. Supports are measured from inside the left end.
  Pew     x     y  Length  Seats  Sections            Supports at
  1.1     0   400    3600      7  1000 + 1500 + 1000  1000, 1750, 2500
  1.2  4800   400    2600      5  1500 + 1000         750, 1500
  2.1     0  1300    3600      7  1000 + 1500 + 1000  1000, 1750, 2500
  2.2  4800  1300    2600      5  1500 + 1000         750, 1500
  3.1     0  2200    3600      7  1000 + 1500 + 1000  1000, 1750, 2500
  3.2  4800  2200    2600      5  1500 + 1000         750, 1500
  4.1     0  3100    3600      7  1000 + 1500 + 1000  1000, 1750, 2500
  4.2  4800  3100    2600      5  1500 + 1000         750, 1500

  """

test "the workshop list gives the length to make, and the length to cut to" with scenarios {
  check_prints(church_with_overlength(40), report_with_overlength)
}

test "with an overlength of 0, nothing is cut on site" with scenarios {
  report = report_with_overlength
    .replace("1540 mm long, cut to 1500 on site", "1500 mm long")
    .replace("1040 mm long, cut to 1000 on site", "1000 mm long")
  check_prints(church_with_overlength(0), report)
}

test "a section that's a whole pew is made long too" with scenarios {
  var drawn = church(3400, 3000, [:rectangle((600, 0), (1800, 3000))], door: (700, 1700))
  drawn.pew = sketch.Pew { ..drawn.pew, max_span: 1200, min_seats: 1 }
  drawn.sections = sketch.Sections { max_length: 2900, setup_cost: 10, overlength: 300 }
  drawn.way_out = none
  check_prints(drawn, """
    FLOOR PLAN
    The front is at the top. A character is about 178 mm wide and 450 mm deep.

    ####################
    #[=].......[======]#
    #   .......        #
    #[=].......[======]#
    #   .......        #
    #[=].......[======]#
    ####EEEEEEE#########

    [==|==] pew, with a joint   . aisle   W wheelchair space   E exit
    O pillar   X obstacle   # wall

    SEAT COUNT
    12 seats in 6 pews, and 0 wheelchair spaces
    3 rows at a spacing of 900 mm

    WORKSHOP LIST
    Make  Part
       3  3-seat section, 1800 mm long, cut to 1500 on site, supported at 750
       3  1-seat section, 800 mm long, cut to 500 on site
       3  support
       6  left end
       6  right end

    PEWS
    x and y are the front left corner. Supports are measured from inside the left end.
    Pew     x     y  Length  Seats  Sections  Supports at
    1.1     0   400     600      1  500       -
    1.2  1800   400    1600      3  1500      750
    2.1     0  1300     600      1  500       -
    2.2  1800  1300    1600      3  1500      750
    3.1     0  2200     600      1  500       -
    3.2  1800  2200    1600      3  1500      750

    """)
}

test "a size isn't used if its overlength would keep it from the door" with scenarios {
  (max_length, longest) = each(
    (1540, "8  3-seat section, 1540 mm long, cut to 1500 on site, supported at 750"),
    (1539, "20  2-seat section, 1040 mm long, cut to 1000 on site"),
  )

  var drawn = church_with_overlength(40)
  drawn.sections.max_length = max_length
  with_tool(() => {
    report = run_command("-", input: drawn.text()).stdout
    parts = report.cut_text("Make  Part\n").1 else panic("no workshop list")
    expect parts.lines()[0].trim() == longest
  })
}
