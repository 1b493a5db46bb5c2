// The broadest tests. They give the command random surveys as text, read its report back, and
// check that against the tape measure and the slow model.
import server/scenarios { run_command }
import ./geometry { Rect }
import ./main { with_tool }
import ./model
import ./printout { Printout }
import ./sketch { Entry, Sketch }

// Gives the command a random survey's text, without a `way_out` table and with one.
fn check_report(seed: u32, check: fn(Sketch, Printout)) {
  check_report_of(
    if each(false, true) { sketch.draw_with_table(seed) } else { sketch.draw(seed) },
    check,
  )
}

// Passes on what the command prints. It may only give up if the model does.
fn check_report_of(drawn: Sketch, check: fn(Sketch, Printout)) {
  with_tool(() => {
    run = run_command("-", input: drawn.text())
    if run.exit_code == 1 and model.best(drawn) is none { return }
    expect (run.exit_code, run.stderr) == (0, "")
    check(drawn, Printout(run.stdout))
  })
}

// The survey, with any greater legroom that the report promises.
fn as_promised(given: Sketch, printed: Printout) -> Sketch {
  given.with_legroom(max(printed.way_out?.legroom else 0, given.clearances.legroom))
}

fn places_of(printed: Printout) -> List<model.Pew> {
  printed.pews.map(pew => model.Pew { x: pew.x, y: pew.y, seats: pew.seats })
}

fn footprint(pew: printout.Pew, drawn: Sketch) -> Rect {
  Rect { left: pew.x, right: pew.x + pew.length, front: pew.y, back: pew.y + drawn.pew.depth }
}

fn spans(supports: [Int], length: Int) -> List<Int> {
  stops = [0] + supports + [length]
  List.filled_by(stops.size - 1, at => stops[at + 1] - stops[at])
}

test "the printed layout is the one that a plain search finds best" (seed: u32) with scenarios {
  set_time_limit(120s)
  check_report(seed, (drawn, printed) => {
    sizes = printed.sections.map(section => section.seats).sorted()
    singles = printed.sections.filter(section => section.seats == 1).sum(section => section.count)
    work = printed.sections.sum(section => section.count + drawn.sections.setup_cost)
    expect model.best(drawn) == model.Layout {
      spacing: printed.spacing,
      pews: places_of(printed),
      effort: (singles, work, sizes.size, sizes[sizes.size - 1] - sizes[0]),
      limits: printed.way_out.map(limits => Entry {
        legroom: limits.legroom,
        one_aisle: limits.one_aisle,
        two_aisles: limits.two_aisles,
      }),
    }
  })
}

test "the printed pews keep the survey's own clearances and legroom" (seed: u32) with scenarios {
  check_report(seed, (given, printed) => {
    drawn = as_promised(given, printed)
    floor = drawn.floor()
    places = printed.pews.map(pew => footprint(pew, drawn))
    for place in places {
      expect floor.allows(place)

      with_legroom = Rect { ..place, front: place.front - drawn.clearances.legroom }
      expect places.count(other => other.overlaps(with_legroom)) == 1
    }

    expect printed.wheelchair_spaces == drawn.wheelchair_spaces.size
  })
}

test "the printed pews are whole seats, in supported sections that fit the door" (seed: u32)
    with scenarios {
  check_report(seed, (drawn, printed) => {
    design = drawn.pew
    for pew in printed.pews {
      bench = pew.length - 2 * design.end_width
      expect pew.seats >= design.min_seats and pew.seats * design.seat_width == bench
      expect pew.sections.sum() == bench
      for at, length in pew.sections {
        expect 0 < length <= drawn.sections.max_length and length % design.seat_width == 0
        expect at == 0 or pew.supports.has(pew.sections[..at].sum())
      }

      expect spans(pew.supports, bench).all(span => 0 < span <= design.max_span)
    }

    expect printed.seats == printed.pews.sum(pew => pew.seats)
    expect printed.pew_count == printed.pews.size
    expect printed.rows == Set.of(printed.pews.map(pew => pew.y)).size
  })
}

test "every printed run has an open end, and keeps the printed limits" (seed: u32) with scenarios {
  check_report_of(sketch.draw_with_table(seed), (given, printed) => {
    limits = printed.way_out else panic("no way out is printed")
    expect printed.cut_off_pews.is_empty()
    for run in model.runs_of(places_of(printed), as_promised(given, printed)) {
      expect run.open_ends != (false, false)
      expect run.sizes.sum()
        <= if run.open_ends == (true, true) { limits.two_aisles } else { limits.one_aisle }
    }

    without = Printout(run_command("-", input: Sketch { ..given, way_out: none }.text()).stdout)
    expect limits.seats_given_up == without.seats - printed.seats
    expect limits.seats_given_up >= 0
  })
}

test "the workshop's parts make the printed pews, with none left over" (seed: u32) with scenarios {
  check_report(seed, (drawn, printed) => {
    var stock = Map.of(printed.sections, section => (section.length, section))
    expect stock.size == printed.sections.size <= 3

    for pew in printed.pews {
      var supports = List<Int>(), start = 0
      for length in pew.sections {
        edit section = stock.get(length) else panic("a section isn't on the list")
        section.count -= 1
        if start > 0 { supports.push(start) }
        supports += section.supports.map(offset => start + offset)
        start += length
      }

      expect pew.supports == supports
    }

    expect stock.all((_, section) => section.count == 0)

    var others = Map<Text, Int>()
    for pew in printed.pews {
      for part in ["left end", "right end"] { others.increment(part) }
      for _ in pew.supports { others.increment("support") }
    }

    expect printed.other_parts == others
  })
}

test "a listed section has the fewest supports, evenly spaced" (seed: u32) with scenarios {
  check_report(seed, (drawn, printed) => {
    for section in printed.sections {
      expect section.count > 0 and section.seats * drawn.pew.seat_width == section.length
      expect section.supports.size * drawn.pew.max_span < section.length

      stretches = spans(section.supports, section.length).sorted()
      expect stretches[stretches.size - 1] - stretches[0] <= 1
    }
  })
}

test "a listed section is made long by the overlength, and still fits the door" (seed: u32)
    with scenarios {
  check_report(seed, (drawn, printed) => {
    for section in printed.sections {
      expect section.made_length - section.length == drawn.sections.overlength
      expect section.made_length <= drawn.sections.max_length
    }
  })
}

test "the warning names just the pews with no straight path to an aisle" (seed: u32)
    with scenarios {
  check_report(seed, (given, printed) => {
    drawn = as_promised(given, printed)
    cut_off = printed.pews.filter(pew => not model.has_path_to_aisle(footprint(pew, drawn), drawn))
    expect printed.cut_off_pews == cut_off.map(pew => pew.name)
    expect printed.cut_off_seats == cut_off.sum(pew => pew.seats)

    fronts = Set.of(printed.pews.map(pew => pew.y))
    for pew in printed.pews {
      row = fronts.count(y => y <= pew.y)
      expect pew.name
        == "{row}.{printed.pews.count(other => other.y == pew.y and other.x <= pew.x)}"
    }
  })
}
