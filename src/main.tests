// These tests run the real main on a simulated machine.
import server/scenarios { CommandResult, run_command }
import ./geometry { Rect }
import ./printout { Printout }
import ./sketch { Sketch }

const chapel: Str = embed "../examples/chapel.json"

// This room is small enough to lay out by hand.
const oratory: Str = embed "../examples/oratory.json"

const oratory_report = """
  FLOOR PLAN
  The front is at the top. A character is about 178 mm wide and 450 mm deep.

  ######################################
  # [====|====]WWWWWW......[=====|====]#
  #            WWWWWW......            #
  #[====|=====|====].......[====]  OOO #
  ###################EEEEEE#############

  [==|==] pew, with a joint   . aisle   W wheelchair space   E exit
  O pillar   X obstacle   # wall

  SEAT COUNT
  16 seats in 4 pews, and 1 wheelchair space
  2 rows at a spacing of 900 mm
  Check the way in to 4 seats. These pews have no straight path to an aisle:
    1.1

  WORKSHOP LIST
  Make  Part
     8  2-seat section, 1000 mm long, supported at 500
    12  support
     4  left end
     4  right end

  PEWS
  x and y are the front left corner. Supports are measured from inside the left end.
  Pew     x     y  Length  Seats  Sections            Supports at
  1.1   200   400    2100      4  1000 + 1000         500, 1000, 1500
  1.2  4400   400    2100      4  1000 + 1000         500, 1000, 1500
  2.1   100  1300    3100      6  1000 + 1000 + 1000  500, 1000, 1500, 2000, 2500
  2.2  4400  1300    1100      2  1000                500

  """

fn with_tool(scene: fn()) {
  scenarios.run(main, autostart: false, files: [("oratory.json", oratory)], scene)
}

test "prints the report for a file, or for standard input" with scenarios {
  with_tool(() => {
    expect run_command("oratory.json") == CommandResult { stdout: oratory_report }
    expect run_command("-", input: oratory) == CommandResult { stdout: oratory_report }
  })
}

test "names the pews that a pillar or a wheelchair cuts off from the aisle" with scenarios {
  with_tool(() => {
    expect run_command("-", input: chapel).stdout.contains("""
      Check the way in to 21 seats. These pews have no straight path to an aisle:
        1.1  2.1  6.1  6.4  9.2

      """)
  })
}

test "exits with 1 if no pew fits" with scenarios {
  with_tool(() => {
    expect run_command("-", input: oratory.replace(`"wall": 0`, `"wall": 900`)) == CommandResult {
      exit_code: 1,
      stderr: "pews: no pew fits in this room. Are its lengths in millimetres?\n",
    }
  })
}

test "exits with 2 if the survey is missing or wrong" with scenarios {
  with_tool(() => {
    expect run_command("").exit_code == 2
    expect run_command("x")
      == CommandResult { exit_code: 2, stderr: "pews: \"x\": no such file or folder\n" }
    expect run_command("-", input: `{}`)
      == CommandResult { exit_code: 2, stderr: "pews: outline: is needed\n" }
  })
}

// Gives the command a random survey's text, and passes on what it prints. Returns without a check
// if no pew fits.
fn check_report(seed: u32, check: fn(Sketch, Printout)) {
  drawn = sketch.draw(seed)
  with_tool(() => {
    run = run_command("-", input: drawn.text())
    if run.exit_code == 1 { return }
    expect (run.exit_code, run.stderr) == (0, "")
    check(drawn, Printout(run.stdout))
  })
}

fn footprint(pew: printout.Pew, drawn: Sketch) -> Rect {
  Rect { left: pew.x, right: pew.x + pew.length, front: pew.y, back: pew.y + drawn.pew.depth }
}

test "the printed pews keep the survey's own clearances and legroom" (seed: u32) with scenarios {
  check_report(seed, (drawn, printed) => {
    floor = drawn.floor()
    places = printed.pews.map(pew => footprint(pew, drawn))
    for place in places {
      expect floor.allows(place)

      with_legroom = Rect { ..place, front: place.front - drawn.clearances.legroom }
      expect places.count(other => other.overlaps(with_legroom)) == 1
    }

    expect printed.wheelchair_spaces == drawn.wheelchair_spaces.size
  })
}
