// Lays out a survey slowly and plainly, by README.md and NOTES.md and with the tape measure alone.
import ./geometry { Rect }
import ./measure { Floor }
import ./sketch { Entry, Sketch }

pub data Pew { x: Int, y: Int, seats: Int }

// The number of one-seat sections, which counts first whatever they save. Then the work of making
// the sections, the number of sizes, and how far apart they are in seats.
pub type Effort = (Int, Int, Int, Int)

pub data Layout {
  spacing: Int,
  pews: List<Pew>,
  effort: Effort,
  limits: Entry?,  // the winning entry's counts, with the legroom that's used
}

data Trial { entry: Entry?, spacing: Int, offset: Int, pews: List<Pew> }

pub fn best(drawn: Sketch) -> Layout? {
  trials = if drawn.way_out is some(entries) {
    entries.flat_map(entry => trials_under(entry, drawn))
  } else {
    trials_under(none, drawn)
  }

  most_seats = try trials.map(trial => trial.pews.sum(pew => pew.seats)).max()
  fullest = trials.filter(trial => trial.pews.sum(pew => pew.seats) == most_seats)
  Trial { entry, spacing, pews, .. } = try fullest.min_by(trial => {
    (least_effort(trial.pews, drawn), -trial.spacing, trial.offset, -(trial.entry?.legroom else 0))
  })

  Layout {
    spacing,
    effort: least_effort(pews, drawn),
    pews,
    limits: entry.map(won => Entry { ..won, legroom: max(won.legroom, drawn.clearances.legroom) }),
  }
}

fn trials_under(entry: Entry?, given: Sketch) -> List<Trial> {
  drawn = given.with_legroom(max(entry?.legroom else 0, given.clearances.legroom))
  floor = drawn.floor()
  bounds = bounds_of(floor)
  start = bounds.front + max(given.clearances.legroom, given.clearances.wall)

  var rows = Map<Int, List<Pew>>(), trials = List<Trial>()
  for spacing in drawn.row_spacing.min..=drawn.row_spacing.max by drawn.row_spacing.step {
    if spacing < drawn.pew.depth + drawn.clearances.legroom { continue }

    for offset in 0..spacing by drawn.row_spacing.step {
      var pews = List<Pew>()
      for y in start + offset..bounds.back by spacing {
        pews += rows.get_or_insert_by(y, () => row(drawn, floor, entry, y))
      }

      if not pews.is_empty() { trials.push(Trial { entry, spacing, offset, pews }) }
    }
  }

  trials
}

fn bounds_of(floor: Floor) -> Rect {
  (xs, ys) = (floor.outline.corners.map(at => at.x), floor.outline.corners.map(at => at.y))
  Rect {
    left: xs.min() else 0,
    right: xs.max() else 0,
    front: ys.min() else 0,
    back: ys.max() else 0,
  }
}

pub fn row(drawn: Sketch, floor: Floor, entry: Entry?, y: Int) -> List<Pew> {
  design = drawn.pew
  gaps = gaps_in_row(drawn, floor, y)
  var sizes = gaps.map(gap => (gap.right - gap.left - 2 * design.end_width) / design.seat_width)
  if entry is some(limits) {
    uncut = List.filled_by(gaps.size, at => stand(sizes[at], gaps[at], drawn, floor))
    sizes = runs_of(uncut, drawn).flat_map(run => {
      cut_run(run.sizes, run.open_ends, limits.one_aisle, limits.two_aisles, design.min_seats)
    })
  }

  List
    .filled_by(gaps.size, at => stand(sizes[at], gaps[at], drawn, floor))
    .filter(pew => pew.seats > 0)
}

// Tries the floor once in every pew's length, and widens each free spot as far as it goes.
fn gaps_in_row(drawn: Sketch, floor: Floor, y: Int) -> List<Rect> {
  (design, bounds) = (drawn.pew, bounds_of(floor))
  var gaps = List<Rect>(), done = bounds.left
  for x in bounds.left..bounds.right by design.min_seats * design.seat_width {
    spot = Rect { left: x, right: x + 1, front: y, back: y + design.depth }
    if x < done or not floor.allows(spot) { continue }

    gap = widened(spot, bounds, rect => floor.allows(rect))
    done = gap.right
    if gap.right - gap.left >= length_of(design.min_seats, drawn) { gaps.push(gap) }
  }

  gaps
}

fn length_of(seats: Int, drawn: Sketch) -> Int {
  seats * drawn.pew.seat_width + 2 * drawn.pew.end_width
}

fn stand(seats: Int, gap: Rect, drawn: Sketch, floor: Floor) -> Pew {
  (length, bounds) = (length_of(seats, drawn), bounds_of(floor))
  has_aisle_on_left = meets_aisle(Rect { ..gap, left: gap.left - 1 }, drawn)
  has_aisle_on_right = meets_aisle(Rect { ..gap, right: gap.right + 1 }, drawn)
  wanted = if has_aisle_on_left == has_aisle_on_right {
    (bounds.left + bounds.right - length).floor_div(2)
  } else if has_aisle_on_left {
    bounds.left
  } else {
    bounds.right
  }

  Pew { x: wanted.clamp(gap.left, gap.right - length), y: gap.front, seats }
}

pub data Run { sizes: List<Int>, open_ends: (Bool, Bool) }

// The runs of these pews, which go row by row and from the left.
pub fn runs_of(pews: [Pew], drawn: Sketch) -> List<Run> {
  floor = drawn.floor()
  var runs = List<Run>(), previous: Rect? = none
  for pew in pews {
    right = pew.x + length_of(pew.seats, drawn)
    legroom = Rect { left: pew.x, right, front: pew.y - drawn.clearances.legroom, back: pew.y }
    between = Rect { ..legroom, left: previous?.right else pew.x, right: pew.x }
    path = widened(legroom, bounds_of(floor), rect => floor.is_open(rect))
    if previous?.back != pew.y or meets_aisle(between, drawn) or not floor.is_open(between) {
      runs.push(Run {
        sizes: [],
        open_ends: (meets_aisle(Rect { ..path, right: pew.x + 1 }, drawn), false),
      })
    }

    edit run = runs[runs.size - 1]
    run.sizes.push(pew.seats)
    run.open_ends.1 = meets_aisle(Rect { ..path, left: right - 1 }, drawn)
    previous = legroom
  }

  runs
}

// Moves each end of the rectangle outward, in ever smaller strides.
fn widened(start: Rect, bounds: Rect, fits: fn(Rect) -> Bool) -> Rect {
  var rect = start, stride = bounds.right - bounds.left
  while stride > 0 {
    while fits(Rect { ..rect, left: rect.left - stride }) { rect.left -= stride }
    while fits(Rect { ..rect, right: rect.right + stride }) { rect.right += stride }
    stride /= 2
  }

  rect
}

fn meets_aisle(rect: Rect, drawn: Sketch) -> Bool {
  drawn.aisles.any(aisle => not measure.keeps_away(rect, aisle.figure(), 0))
}

pub fn has_path_to_aisle(pew: Rect, drawn: Sketch) -> Bool {
  floor = drawn.floor()
  legroom = Rect { ..pew, front: pew.front - drawn.clearances.legroom, back: pew.front }
  meets_aisle(widened(legroom, bounds_of(floor), rect => floor.is_open(rect)), drawn)
}

fn least_effort(pews: [Pew], drawn: Sketch) -> Effort {
  var largest = 1
  while made_length(largest + 1, drawn) <= drawn.sections.max_length { largest += 1 }
  least_effort_for(pews.map(pew => pew.seats), largest, drawn.sections.setup_cost)
}

fn made_length(seats: Int, drawn: Sketch) -> Int {
  seats * drawn.pew.seat_width + drawn.sections.overlength
}

pub fn least_effort_for(pews: [Int], largest: Int, setup_cost: Int) -> Effort {
  var options = List<Effort>()
  for a in 1..=largest {
    for b in 1..=a {
      for c in 1..=b {
        counts = pews.filter_map(seats => fewest_sections(seats, a, b, c))
        if counts.size < pews.size { continue }

        (singles, sections) = (counts.sum(count => count.0), counts.sum(count => count.1))
        sizes = Set.of([a, b, c]).size
        options.push((singles, sections + sizes * setup_cost, sizes, a - c))
      }
    }
  }

  options.min() else panic("one-seat sections make any pew")
}

// Tries every number of sections of each size, for the fewest of one seat, and then in all.
fn fewest_sections(seats: Int, a: Int, b: Int, c: Int) -> (Int, Int)? {
  var counts = List<(Int, Int)>()
  for of_a in 0..=seats / a {
    for of_b in 0..=(seats - of_a * a) / b {
      rest = seats - of_a * a - of_b * b
      if rest % c != 0 { continue }

      batches = [(a, of_a), (b, of_b), (c, rest / c)]
      singles = batches.sum(((size, count)) => if size == 1 { count } else { 0 })
      counts.push((singles, of_a + of_b + rest / c))
    }
  }

  counts.min()
}

// The seats that each pew of a run keeps, when they come off one at a time.
pub fn cut_run(
  sizes: [Int],
  open_ends: (Bool, Bool),
  one_aisle: Int,
  two_aisles: Int,
  min_seats: Int,
) -> List<Int> {
  limit = [0, one_aisle, two_aisles][[open_ends.0, open_ends.1].count(is_open => is_open)]
  var kept = copy sizes
  while kept.sum() > limit {
    next = match open_ends {
      (true, true) => kept.find_where(seats => seats == kept.max())
      (true, false) => kept.find_last_where(seats => seats > 0)
      (false, _) => kept.find_where(seats => seats > 0)
    }

    at = next else panic("some pew has a seat")
    kept[at] -= 1
    if kept[at] < min_seats { kept[at] = 0 }
  }

  kept
}

// The first aisle that doesn't lead out, or else exit or wheelchair space that meets no aisle.
pub fn first_cut_off(drawn: Sketch) -> Text? {
  var joined = drawn.doorways()
  for _ in drawn.aisles {
    joined = drawn.doorways() + drawn.aisles.filter(aisle => meets_any(aisle, joined))
  }

  for at, aisle in drawn.aisles {
    if not meets_any(aisle, joined) { return "aisles[{at}]" }
  }

  for (name, areas) in [
    ("exits", drawn.doorways()),
    ("wheelchair_spaces", drawn.wheelchair_spaces),
  ] {
    if areas.find_where(area => not meets_any(area, drawn.aisles)) is some(at) {
      return "{name}[{at}]"
    }
  }

  none
}

fn meets_any(area: sketch.Area, others: [sketch.Area]) -> Bool {
  others.any(other => measure.meet(area.figure(), other.figure()))
}
