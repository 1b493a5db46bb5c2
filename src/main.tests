// These tests run the real main on a simulated machine. This file has the command line, the exit
// codes and the examples in README.md. The other tests of the whole command are in:
// - main_random.tests, the broadest, which check the reports for random surveys
// - main_reports.tests and main_way_out.tests, with exact reports without a table and with one
// - main_refusals.tests, with surveys that are refused
import server/scenarios { CommandResult, run_command }
import ./churches { small_church, square }
import ./printout { Printout }
import ./sketch { Entry, Sketch }

const chapel: Str = embed "../examples/chapel.json"
const readme: Str = embed "../README.md"

// This room is small enough to lay out by hand.
const oratory: Str = embed "../examples/oratory.json"

const oratory_report = """
  FLOOR PLAN
  The front is at the top. A character is about 178 mm wide and 450 mm deep.

  ######################################
  # [====|====]WWWWWW......[=====|====]#
  #            WWWWWW......            #
  #[====|=====|====].......[====]  OOO #
  ###################EEEEEE#############

  [==|==] pew, with a joint   . aisle   W wheelchair space   E exit
  O pillar   X obstacle   # wall

  SEAT COUNT
  16 seats in 4 pews, and 1 wheelchair space
  2 rows at a spacing of 900 mm
  Check the way in to 4 seats. These pews have no straight path to an aisle:
    1.1

  WORKSHOP LIST
  Make  Part
     8  2-seat section, 1000 mm long, supported at 500
    12  support
     4  left end
     4  right end

  PEWS
  x and y are the front left corner. Supports are measured from inside the left end.
  Pew     x     y  Length  Seats  Sections            Supports at
  1.1   200   400    2100      4  1000 + 1000         500, 1000, 1500
  1.2  4400   400    2100      4  1000 + 1000         500, 1000, 1500
  2.1   100  1300    3100      6  1000 + 1000 + 1000  500, 1000, 1500, 2000, 2500
  2.2  4400  1300    1100      2  1000                500

  """

pub fn with_tool(scene: fn()) {
  scenarios.run(main, autostart: false, files: [("oratory.json", oratory)], scene)
}

pub fn check_prints(drawn: Sketch, stdout: Str) {
  with_tool(() => {
    expect run_command("-", input: drawn.text()) == CommandResult { stdout }
  })
}

fn check_no_plan(drawn: Sketch, reason: Str) {
  with_tool(() => {
    run = run_command("-", input: drawn.text())
    expect (run.exit_code, run.stdout) == (1, "")
    expect run.stderr.starts_with("pews: {reason}")
  })
}

test "prints the report for a file, or for standard input" with scenarios {
  with_tool(() => {
    expect run_command("oratory.json") == CommandResult { stdout: oratory_report }
    expect run_command("-", input: oratory) == CommandResult { stdout: oratory_report }
  })
}

test "the chapel's report begins as README.md shows" with scenarios {
  sample = (readme.cut_text("```text\n").1 else panic("no sample")).cut_text("```").0
  with_tool(() => {
    expect run_command("-", input: chapel).stdout.cut_text("\nPEWS\n").0 == sample
  })
}

test "the chapel's way out is as README.md shows" with scenarios {
  entries = (readme.cut_text("```json\n").1 else panic("no table")).cut_text("```").0
  with_tool(() => {
    report = run_command("-", input: chapel.replace(`"pew":`, "{entries}, \"pew\":")).stdout
    lines = report.lines().filter(line => line.contains("ay out"))
    expect lines.size == 2 and lines.all(line => readme.contains("    {line}\n"))
  })
}

test "names the pews that a pillar or a wheelchair cuts off from the aisle" with scenarios {
  with_tool(() => {
    expect run_command("-", input: chapel).stdout.contains("""
      Check the way in to 21 seats. These pews have no straight path to an aisle:
        1.1  2.1  6.1  6.4  9.2

      """)
  })
}

test "a long warning names every pew, in rows past the ninth too" with scenarios {
  long_hall = oratory.replace("[6600, 1800], [0, 1800]", "[6600, 18000], [0, 18000]")
  with_tool(() => {
    // The aisle ends after the second row, and from the fourth on each row is one pew.
    printed = Printout(run_command("-", input: long_hall).stdout)
    expect printed.cut_off_pews.last_items(17) == List.filled_by(17, at => "{at + 4}.1")
  })
}

test "exits with 1 if no pew fits" with scenarios {
  with_tool(() => {
    expect run_command("-", input: oratory.replace(`"wall": 0`, `"wall": 900`)) == CommandResult {
      exit_code: 1,
      stderr: "pews: no pew fits in this room. Are its lengths in millimetres?\n",
    }
  })
}

test "no pew fits if the wall clearance leaves only slivers beside the aisle" with scenarios {
  var drawn = Sketch { ..square, way_out: none }
  drawn.clearances.wall = 3000
  check_no_plan(drawn, "no pew fits")
}

test "exits with 1 if no pew has a way out, and says so only if some would fit" with scenarios {
  var drawn = small_church
  drawn.way_out = some([Entry { legroom: 400, one_aisle: 1, two_aisles: 1 }])
  with_tool(() => {
    expect run_command("-", input: drawn.text()) == CommandResult {
      exit_code: 1,
      stderr: "pews: no pew has a way out. Some fit in this room, but none is left under the"
        + " way_out table\n",
    }

    drawn.clearances.wall = 2000
    expect run_command("-", input: drawn.text()) == CommandResult {
      exit_code: 1,
      stderr: "pews: no pew fits in this room. Are its lengths in millimetres?\n",
    }
  })
}

test "no pew has a way out if only a run between two aisles could hold one" with scenarios {
  entry = Entry { legroom: 400, one_aisle: 1, two_aisles: 2 }
  check_no_plan(Sketch { ..square, way_out: some([entry]) }, "no pew has a way out")
}

test "exits with 2 if the survey is missing or wrong" with scenarios {
  with_tool(() => {
    expect run_command("").exit_code == 2
    expect run_command("x")
      == CommandResult { exit_code: 2, stderr: "pews: \"x\": no such file or folder\n" }
    expect run_command("-", input: `{}`)
      == CommandResult { exit_code: 2, stderr: "pews: outline: is needed\n" }
  })
}
