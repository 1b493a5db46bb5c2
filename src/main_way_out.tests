// Exact reports for surveys with a `way_out` table.
import server/scenarios { run_command }
import ./churches { church, square }
import ./main { check_prints, with_tool }
import ./sketch { Entry, Exit, Sketch }

// Cutting runs

test "a run with one aisle is cut from its far end, and one with none is left out" with scenarios {
  var drawn = church(11_600, 3600, [:rectangle((5200, 0), (6400, 3600))], door: (5400, 6200))
  drawn.pillars = [
    :rectangle((2900, 1300), (3100, 1800)),
    :rectangle((9500, 1300), (9700, 1800)),
    :rectangle((2900, 1900), (3100, 2700)),
  ]

  check_prints(drawn, """
    FLOOR PLAN
    The front is at the top. A character is about 178 mm wide and 450 mm deep.

    ##################################################################
    #        [==========|========]......[==========|========]        #
    #                             ......                             #
    #       [======]OO[==========]......[========|======]OO          #
    #               OO            ......                 OO          #
    #               OO[==========]......[==========|========]        #
    #               OO            ......                             #
    #        [==========|========]......[==========|========]        #
    ##############################EEEEEE##############################

    [==|==] pew, with a joint   . aisle   W wheelchair space   E exit
    O pillar   X obstacle   # wall

    SEAT COUNT
    52 seats in 9 pews, and 0 wheelchair spaces
    4 rows at a spacing of 900 mm
    Way out: 400 mm legroom, at most 7 seats to one aisle or 14 between two
    25 seats given up for the way out

    WORKSHOP LIST
    Make  Part
       7  4-seat section, 2000 mm long, supported at 1000
       8  3-seat section, 1500 mm long
      13  support
       9  left end
       9  right end

    PEWS
    x and y are the front left corner. Supports are measured from inside the left end.
    Pew     x     y  Length  Seats  Sections     Supports at
    1.1  1600   400    3600      7  2000 + 1500  1000, 2000
    1.2  6400   400    3600      7  2000 + 1500  1000, 2000
    2.1  1300  1300    1600      3  1500         -
    2.2  3100  1300    2100      4  2000         1000
    2.3  6400  1300    3100      6  1500 + 1500  1500
    3.1  3100  2200    2100      4  2000         1000
    3.2  6400  2200    3600      7  2000 + 1500  1000, 2000
    4.1  1600  3100    3600      7  2000 + 1500  1000, 2000
    4.2  6400  3100    3600      7  2000 + 1500  1000, 2000

    """)
}

test "a run between two aisles is cut from its longest pew" with scenarios {
  aisles: List<sketch.Area> = [
    :rectangle((0, 0), (1000, 3700)),
    :rectangle((8400, 0), (9400, 3700)),
    :rectangle((0, 2700), (9400, 3700)),
  ]

  var drawn = church(9400, 3700, aisles, door: (4200, 5200))
  drawn.pillars = [:rectangle((4600, 1300), (4800, 1800)), :rectangle((3100, 1900), (3300, 2700))]
  drawn.way_out = some([Entry { legroom: 300, one_aisle: 5, two_aisles: 11 }])
  check_prints(drawn, """
    FLOOR PLAN
    The front is at the top. A character is about 177 mm wide and 450 mm deep.

    ######################################################
    #.....     [=====|====|=============|=====]     .....#
    #.....                                          .....#
    #.....[=============]     OO  [=====|====|=====].....#
    #.....           OOO      OO                    .....#
    #.....[=====|===]OOO             [=============].....#
    #................OOO.................................#
    #....................................................#
    ########################EEEEEE########################

    [==|==] pew, with a joint   . aisle   W wheelchair space   E exit
    O pillar   X obstacle   # wall

    SEAT COUNT
    31 seats in 5 pews, and 0 wheelchair spaces
    3 rows at a spacing of 900 mm
    Way out: 400 mm legroom, at most 5 seats to one aisle or 11 between two
    11 seats given up for the way out

    WORKSHOP LIST
    Make  Part
       3  5-seat section, 2500 mm long, supported at 1250
       8  2-seat section, 1000 mm long
       9  support
       5  left end
       5  right end

    PEWS
    x and y are the front left corner. Supports are measured from inside the left end.
    Pew     x     y  Length  Seats  Sections                   Supports at
    1.1  1900   400    5600     11  1000 + 1000 + 2500 + 1000  1000, 2000, 3250, 4500
    2.1  1000  1300    2600      5  2500                       1250
    2.2  5300  1300    3100      6  1000 + 1000 + 1000         1000, 2000
    3.1  1000  2200    2100      4  1000 + 1000                1000
    3.2  5800  2200    2600      5  2500                       1250

    """)
}

test "a cross aisle opens both ends of a run, and things that are 25 mm apart meet" with scenarios {
  aisles: List<sketch.Area> = [
    :rectangle((3100, 0), (4300, 3575)),
    :rectangle((4325, 1800), (7400, 2800)),
  ]

  var drawn = church(7400, 3600, aisles, door: (3300, 4100))
  drawn.wheelchair_spaces = [:rectangle((2175, 0), (3075, 1300))]
  drawn.way_out = some([400, 350].map(legroom => Entry { legroom, one_aisle: 4, two_aisles: 6 }))
  check_prints(drawn, """
    FLOOR PLAN
    The front is at the top. A character is about 176 mm wide and 450 mm deep.

    ###########################################
    #            WWWWW.......[====|=====]     #
    #            WWWWW.......                 #
    #                 .......[====|=====]     #
    #                 ........................#
    #     [=====|====]........................#
    #                 .......                 #
    #     [=====|====].......[====|=====|====]#
    ###################EEEEE###################

    [==|==] pew, with a joint   . aisle   W wheelchair space   E exit
    O pillar   X obstacle   # wall

    SEAT COUNT
    22 seats in 5 pews, and 1 wheelchair space
    4 rows at a spacing of 900 mm
    Way out: 400 mm legroom, at most 4 seats to one aisle or 6 between two
    16 seats given up for the way out

    WORKSHOP LIST
    Make  Part
      11  2-seat section, 1000 mm long
       6  support
       5  left end
       5  right end

    PEWS
    x and y are the front left corner. Supports are measured from inside the left end.
    Pew     x     y  Length  Seats  Sections            Supports at
    1.1  4300   400    2100      4  1000 + 1000         1000
    2.1  4300  1300    2100      4  1000 + 1000         1000
    3.1  1000  2200    2100      4  1000 + 1000         1000
    4.1  1000  3100    2100      4  1000 + 1000         1000
    4.2  4300  3100    3100      6  1000 + 1000 + 1000  1000, 2000

    """)
}

test "runs open onto a slanted aisle, whose only doorway is inside the room" with scenarios {
  drawn = Sketch {
    ..square,
    outline: [(0, 0), (6000, 0), (6000, 5000), (0, 5000)],
    aisles: [:polygon([(2000, 0), (3200, 0), (3900, 5000), (2700, 5000)])],
    exits: [Exit { line: ((2800, 4000), (3500, 4000)) }],
    row_spacing: sketch.Spacing { min: 900, max: 950, step: 50 },
    way_out: some([Entry { legroom: 400, one_aisle: 4, two_aisles: 8 }]),
  }

  check_prints(drawn, """
    FLOOR PLAN
    The front is at the top. A character is about 176 mm wide and 450 mm deep.

    ###################################
    #           .......               #
    #[=========] ...... [==========]  #
    #            .......              #
    #[==========].......[==========]  #
    #             ......              #
    # [==========].......[==========] #
    #             .......             #
    #  [==========].......[==========]#
    #              .EEEEE.            #
    #  [==========].......[==========]#
    ###################################

    [==|==] pew, with a joint   . aisle   W wheelchair space   E exit
    O pillar   X obstacle   # wall

    SEAT COUNT
    40 seats in 10 pews, and 0 wheelchair spaces
    5 rows at a spacing of 900 mm
    Way out: 400 mm legroom, at most 4 seats to one aisle or 8 between two
    2 seats given up for the way out

    WORKSHOP LIST
    Make  Part
      10  4-seat section, 2000 mm long, supported at 1000
      10  support
      10  left end
      10  right end

    PEWS
    x and y are the front left corner. Supports are measured from inside the left end.
    Pew     x     y  Length  Seats  Sections  Supports at
    1.1     5   750    2100      4  2000      1000
    1.2  3375   750    2100      4  2000      1000
    2.1   131  1650    2100      4  2000      1000
    2.2  3501  1650    2100      4  2000      1000
    3.1   257  2550    2100      4  2000      1000
    3.2  3627  2550    2100      4  2000      1000
    4.1   383  3450    2100      4  2000      1000
    4.2  3753  3450    2100      4  2000      1000
    5.1   509  4350    2100      4  2000      1000
    5.2  3879  4350    2100      4  2000      1000

    """)
}

test "pews that are shortened for the way out are made long too" with scenarios {
  var drawn = church(9500, 4000, [:rectangle((4800, 0), (6000, 4000))], door: (4900, 5900))
  drawn.pew = sketch.Pew { ..drawn.pew, seat_width: 508, end_width: 45 }
  drawn.row_spacing = sketch.Spacing { min: 900, max: 950, step: 50 }
  drawn.sections = sketch.Sections { max_length: 3900, setup_cost: 10, overlength: 25 }
  drawn.way_out = some([
    Entry { legroom: 400, one_aisle: 6, two_aisles: 12 },
    Entry { legroom: 450, one_aisle: 7, two_aisles: 14 },
  ])

  check_prints(drawn, """
    FLOOR PLAN
    The front is at the top. A character is about 190 mm wide and 475 mm deep.

    ###################################################
    #      [=================]......[===============] #
    #                         ......                  #
    #      [=================]......[===============] #
    #                         ......                  #
    #      [=================]......[===============] #
    #                         ......                  #
    #      [=================]......[===============] #
    ##########################EEEEEE###################

    [==|==] pew, with a joint   . aisle   W wheelchair space   E exit
    O pillar   X obstacle   # wall

    SEAT COUNT
    52 seats in 8 pews, and 0 wheelchair spaces
    4 rows at a spacing of 950 mm
    Way out: 450 mm legroom, at most 7 seats to one aisle or 14 between two
    8 seats given up for the way out

    WORKSHOP LIST
    Make  Part
       4  7-seat section, 3581 mm long, cut to 3556 on site, supported at 1185, 2370
       4  6-seat section, 3073 mm long, cut to 3048 on site, supported at 1016, 2032
      16  support
       8  left end
       8  right end

    PEWS
    x and y are the front left corner. Supports are measured from inside the left end.
    Pew     x     y  Length  Seats  Sections  Supports at
    1.1  1154   450    3646      7  3556      1185, 2370
    1.2  6000   450    3138      6  3048      1016, 2032
    2.1  1154  1400    3646      7  3556      1185, 2370
    2.2  6000  1400    3138      6  3048      1016, 2032
    3.1  1154  2350    3646      7  3556      1185, 2370
    3.2  6000  2350    3138      6  3048      1016, 2032
    4.1  1154  3300    3646      7  3556      1185, 2370
    4.2  6000  3300    3138      6  3048      1016, 2032

    """)
}

// The entry that governs

test "the entry that leaves the most seats governs the plan" with scenarios {
  var drawn = church(6300, 3000, [:rectangle((0, 0), (1200, 3000))], door: (200, 1000))
  drawn.row_spacing = sketch.Spacing { min: 900, max: 1000, step: 50 }
  drawn.way_out = some([
    Entry { legroom: 500, one_aisle: 9, two_aisles: 18 },
    Entry { legroom: 300, one_aisle: 7, two_aisles: 14 },
    Entry { legroom: 600, one_aisle: 12, two_aisles: 24 },
    Entry { legroom: 450, one_aisle: 8, two_aisles: 16 },
  ])

  check_prints(drawn, """
    FLOOR PLAN
    The front is at the top. A character is about 196 mm wide and 500 mm deep.

    #################################
    #......[======|=======|======]  #
    #......                         #
    #......[======|=======|======]  #
    #......                         #
    #......[======|=======|======]  #
    #EEEEE###########################

    [==|==] pew, with a joint   . aisle   W wheelchair space   E exit
    O pillar   X obstacle   # wall

    SEAT COUNT
    27 seats in 3 pews, and 0 wheelchair spaces
    3 rows at a spacing of 1000 mm
    Way out: 500 mm legroom, at most 9 seats to one aisle or 18 between two
    3 seats given up for the way out

    WORKSHOP LIST
    Make  Part
       9  3-seat section, 1500 mm long
       6  support
       3  left end
       3  right end

    PEWS
    x and y are the front left corner. Supports are measured from inside the left end.
    Pew     x     y  Length  Seats  Sections            Supports at
    1.1  1200   500    4600      9  1500 + 1500 + 1500  1500, 3000
    2.1  1200  1500    4600      9  1500 + 1500 + 1500  1500, 3000
    3.1  1200  2500    4600      9  1500 + 1500 + 1500  1500, 3000

    """)
}

test "the way out's numbers of seats are written as the others are" with scenarios {
  // Each row has room for 51 seats.
  (rows, one_aisle, two_aisles, limits, given_up) = each(
    (1, 1200, 2400, "1,200 seats to one aisle or 2,400", "0 seats"),
    (1, 50, 50, "50 seats to one aisle or 50", "1 seat"),
    (24, 1, 1, "1 seat to one aisle or 1", "1,200 seats"),
  )

  var drawn =
    church(26_800, 1500 * rows, [:rectangle((0, 0), (1200, 1500 * rows))], door: (200, 1000))
  drawn.pew.min_seats = 1
  drawn.row_spacing = sketch.Spacing { min: 1500, max: 1500, step: 100 }
  drawn.way_out = some([Entry { legroom: 1000, one_aisle, two_aisles }])
  with_tool(() => {
    expect run_command("-", input: drawn.text()).stdout.contains("""
      at a spacing of 1500 mm
      Way out: 1000 mm legroom, at most {limits} between two
      {given_up} given up for the way out

      WORKSHOP LIST
      """)
  })
}

// Ways

test "ways of exactly 750 mm count, and an aisle may taper to a point" with scenarios {
  var drawn = Sketch { ..square, exits: [Exit { line: ((3850, 8000), (4850, 8000)) }] }
  drawn.aisles.push(:polygon([(4600, 5600), (8000, 6000), (4600, 6400)]))
  drawn.wheelchair_spaces = [:rectangle((2625, 1600), (3375, 2350))]
  drawn.obstacles = [:rectangle((0, 4500), (3625, 4600)), :rectangle((4375, 4500), (8000, 4600))]
  drawn.pillars = [:circle(sketch.Circle { at: (3650, 3200), diameter: 400 })]
  check_prints(drawn, """
    FLOOR PLAN
    The front is at the top. A character is about 177 mm wide and 450 mm deep.

    ##############################################
    #                   ......                   #
    #                   ......                   #
    # [=======|========]......[========|=======] #
    #              WWWWW......                   #
    #              WWWWW......[========|=======] #
    #              WWWWW......                   #
    # [=======|=======]OOOO...[========|=======] #
    #                  OOOO...                   #
    # [=======|========]......[========|=======] #
    #XXXXXXXXXXXXXXXXXXXX....XXXXXXXXXXXXXXXXXXXX#
    #XXXXXXXXXXXXXXXXXXXX....XXXXXXXXXXXXXXXXXXXX#
    #                   ......                   #
    # [=======|========]........................ #
    #                   .........................#
    # [=======|========].......[=======|=======] #
    #                   ......                   #
    # [=======|========]......[========|=======] #
    ######################EEEEEE##################

    [==|==] pew, with a joint   . aisle   W wheelchair space   E exit
    O pillar   X obstacle   # wall

    SEAT COUNT
    72 seats in 12 pews, and 1 wheelchair space
    7 rows at a spacing of 900 mm
    Way out: 400 mm legroom, at most 9 seats to one aisle or 18 between two
    5 seats given up for the way out

    WORKSHOP LIST
    Make  Part
      24  3-seat section, 1500 mm long, supported at 750
      36  support
      12  left end
      12  right end

    PEWS
    x and y are the front left corner. Supports are measured from inside the left end.
    Pew     x     y  Length  Seats  Sections     Supports at
    1.1   300  1000    3100      6  1500 + 1500  750, 1500, 2250
    1.2  4600  1000    3100      6  1500 + 1500  750, 1500, 2250
    2.1  4600  1900    3100      6  1500 + 1500  750, 1500, 2250
    3.1   300  2800    3100      6  1500 + 1500  750, 1500, 2250
    3.2  4600  2800    3100      6  1500 + 1500  750, 1500, 2250
    4.1   300  3700    3100      6  1500 + 1500  750, 1500, 2250
    4.2  4600  3700    3100      6  1500 + 1500  750, 1500, 2250
    5.1   300  5500    3100      6  1500 + 1500  750, 1500, 2250
    6.1   300  6400    3100      6  1500 + 1500  750, 1500, 2250
    6.2  4600  6400    3100      6  1500 + 1500  750, 1500, 2250
    7.1   300  7300    3100      6  1500 + 1500  750, 1500, 2250
    7.2  4600  7300    3100      6  1500 + 1500  750, 1500, 2250

    """)
}
