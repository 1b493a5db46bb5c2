import math { tau }
import random
import ./model
import ./refusal
import ./sketch { Sketch }

const chapel: Str = embed "../examples/chapel.json"

// What's said about the chapel's file, or another, after one edit to it.
fn verdict(original: Str, replacement: Str, source: Str = chapel) -> Text {
  require source.contains(original)

  refusal.of(source.replace(original, replacement))?.message else "accepted"
}

test "every feature is read, with the clearance for its kind" {
  source = chapel
    .replace(`"wall": 100`, `"wall": 75`)
    .replace(`"wheelchair_space": 0`, `"wheelchair_space": 25`)
  room = parse(source).room
  expect (room.wall_clearance, room.legroom) == (75, 400)
  expect room.features.map(feature => {
    Rect { left, right, front, back } = feature.shape.bounds
    "{feature.kind.name} {left} {front} {right} {back} +{feature.clearance}"
  })
    == [
      "aisle 5250 1500 6750 11000 +0",
      "aisle 0 9800 12000 11000 +0",
      "exit 5400 11000 6600 11000 +1200",
      "exit 12000 9900 12000 10800 +1200",
      "obstacle 2500 0 9500 1500 +600",
      "pillar 1700 6200 2300 6800 +100",
      "pillar 9700 6200 10300 6800 +100",
      "wheelchair_space 4350 1500 5250 2900 +25",
      "wheelchair_space 6750 8400 7650 9800 +25",
    ]
}

test "each clearance is read as it's given, up to the largest" (
  legroom: Dimension,
  exit: Dimension,
  wall: Allowance,
  pillar: Allowance,
  obstacle: Allowance,
  wheelchair_space: Allowance,
) {
  var survey = json.decode<Survey>(chapel)
  survey.clearances = Clearances { legroom, wall, pillar, obstacle, exit, wheelchair_space }
  survey.row_spacing = Spacing { min: 20_000, max: 20_000 }

  // The room is made longer, so that no exit's clearance reaches a wheelchair space.
  survey.outline[3] = (12_000, 40_000)
  survey.outline[4] = (0, 40_000)
  for edit doorway in survey.exits {
    doorway.line.0.1 += 29_000
    doorway.line.1.1 += 29_000
  }

  if legroom + survey.pew.depth > 20_000 {
    expect parse(json.encode(survey)) fails Invalid { .. }
    return
  }

  room = parse(json.encode(survey)).room
  expect room.legroom == legroom and room.wall_clearance == wall
  expect room.features.map(feature => feature.clearance)
    == [0, 0, exit, exit, obstacle, pillar, pillar, wheelchair_space, wheelchair_space]
}

test "the optional numbers have the defaults that README.md gives" {
  job = parse(chapel)
  expect (job.design.min_seats, job.spacing.step, job.sections.setup_cost) == (2, 10, 10)
  expect job.sections.overlength == 0
}

test "a circle's odd diameter is rounded up" {
  (diameter, radius) = each((1, 1), (599, 300), (600, 300), (601, 301))
  room = parse(chapel.replace(`"diameter": 600`, "\"diameter\": {diameter}")).room
  expect room.features.filter(feature => feature.kind == :pillar).map(pillar => pillar.shape.radius)
    == [radius, radius]
}

test "a polygon may repeat a corner, but not cross itself" {
  expect verdict("[0, 5000]]", "[0, 5000], [0, 5000], [2500, 0]]") == "accepted"
  expect verdict("[12000, 11000], [0, 11000]", "[0, 11000], [12000, 11000]")
    == "outline: crosses or touches itself"
  expect verdict("[8500, 1500], [3500, 1500]", "[3500, 1500], [8500, 1500]")
    == "obstacles[0]: crosses or touches itself"
  expect verdict(", [8500, 1500], [3500, 1500]", "") == "obstacles[0]: needs at least three corners"
  expect verdict("[2500, 0], [9500, 0], [8500, 1500], [3500, 1500]", "")
    == "obstacles[0]: needs at least three corners"
}

test "a feature that has no area or isn't in the room is refused" {
  expect verdict("[6750, 11000]", "[5250, 11000]") == "aisles[0]: has no area"
  expect verdict("[6750, 11000]", "[6750, 1500]") == "aisles[0]: has no area"
  expect verdict("[10000, 6500]", "[100000, 6500]") == "pillars[1]: is outside the outline"
  expect verdict("[10000, 6500]", "[12000, 6500]") == "accepted"

  // The wall is at 12000, and this pillar's radius and clearance come to 400.
  expect verdict("[10000, 6500]", "[12400, 6500]") == "accepted"
  expect verdict("[10000, 6500]", "[12401, 6500]") == "pillars[1]: is outside the outline"
}

const side_door = "[[12000, 9900], [12000, 10800]]"

test "a doorway's width is a straight line between its ends" {
  expect verdict(side_door, "[[1000, 8000], [1120, 8160]]") == "accepted"
  expect verdict(side_door, "[[1000, 8000], [1141, 8141]]") == "exits[1]: is less than 200 mm wide"
}

test "a doorway's end may be 25 mm in a straight line from a corner or a slanted wall" {
  expect verdict(side_door, "[[12000, 9900], [12015, 11020]]") == "accepted"
  expect verdict(side_door, "[[12000, 9900], [12018, 11018]]")
    == "exits[1]: is outside the outline by more than 25 mm, at [12018, 11018]"

  // These are 24.6 mm and 25.04 mm out.
  expect verdict(side_door, "[[10028, 1001], [10500, 2000]]") == "accepted"
  expect verdict(side_door, "[[10028, 1000], [10500, 2000]]")
    == "exits[1]: is outside the outline by more than 25 mm, at [10028, 1000]"
}

fn nudged(position: sketch.Position, most: Int, edit rng: random.Rng) -> sketch.Position {
  (position.0 + rng.below(2 * most + 1) - most, position.1 + rng.below(2 * most + 1) - most)
}

test "a doorway is refused just if it measures too narrow or too far out" (seed: u32) {
  var drawn = sketch.draw(seed), rng = random.new(seed)
  drawn.wheelchair_spaces = []
  for at, from in drawn.outline {
    // One end is near a corner or a wall, and the other is close by or anywhere.
    to = drawn.outline[(at + 1) % drawn.outline.size]
    for place in [from, ((from.0 + to.0) / 2, (from.1 + to.1) / 2)] {
      end = nudged(place, 40, edit rng)
      other = nudged(end, [250, 4000][rng.below(2)], edit rng)
      drawn.exits = [
        sketch.Exit { line: if rng.chance(0.5) { (end, other) } else { (other, end) } },
      ]

      is_sound = drawn.floor().allows_doorway(drawn.doorways()[0].figure())
      expect refusal.of(drawn.text())?.item == if is_sound { none } else { some("exits[0]") }
    }
  }
}

test "a slanted aisle's width is measured square to its sides" {
  // With 750 mm between its sides along x, this is exactly 450 mm wide.
  slanted = `"aisles": [{"polygon": [[1000, 6000], [1750, 6000], [5750, 9000], [5000, 9000]]},`
  expect verdict(`"aisles": [`, slanted) == "accepted"
  expect verdict(`"aisles": [`, slanted.replace("750", "749"))
    == "aisles[0]: is less than 450 mm wide"
}

// A polygon of 3 to 12 corners around `middle`, often concave, that's long in some direction.
fn long_star(middle: sketch.Position, edit rng: random.Rng) -> sketch.Area {
  (count, turn) = (3 + rng.below(10), tau * rng.float())
  (long, short) = (F64(300 + rng.below(3000)), F64(200 + rng.below(250)))
  corners = List.filled_by(count, at => {
    (angle, reach) = (tau * F64(at) / F64(count), 0.5 + rng.float() / 2.0)
    (x, y) = (long * reach * angle.cos(), short * reach * angle.sin())
    (
      middle.0 + (x * turn.cos() - y * turn.sin()).to_int_clamped(),
      middle.1 + (x * turn.sin() + y * turn.cos()).to_int_clamped(),
    )
  })

  :polygon(if rng.chance(0.5) { corners } else { corners.reversed() })
}

test "an aisle is refused just if it measures under 450 mm in some direction" (seed: u32) {
  var drawn = Sketch { ..sketch.draw(seed), wheelchair_spaces: [] }, rng = random.new(seed)
  (x, y) = drawn.outline[0]
  width = 448 + rng.below(4)
  aisles: List<sketch.Area> = [
    :rectangle((x, y), (x + width, y + 3000)),
    :rectangle((x, y), (x - 3000, y - width)),
    :circle(sketch.Circle { at: (x, y), diameter: width }),
    :polygon([(x, y), (x + 4000, y + 3000), (x + 2000 - 270, y + 1500 + width - 90)]),
  ]

  for aisle in aisles + List.filled_by(10, _ => long_star((x, y), edit rng)) {
    drawn.aisles = [:rectangle((x, y), (x + 900, y + 900)), aisle]
    expect refusal.of(drawn.text())?.item
      == if aisle.is_wide_enough() { none } else { some("aisles[1]") }
  }
}

test "a wheelchair space that couldn't be used is refused" {
  place = each(
    "[[11500, 8000], [12400, 9400]]",
    "[[9000, 6000], [9900, 7400]]",
    "[[4000, 2000], [4900, 3400]]",
    "[[7000, 1499], [7900, 2900]]",
  )
  expect verdict("[[6750, 8400], [7650, 9800]]", place)
    == "wheelchair_spaces[1]: overlaps a wall, a pillar, an obstacle or another wheelchair space"
}

test "a wheelchair space may touch an aisle, and stand exactly at an exit's clearance" {
  space = "[[6750, 8400], [7650, 9800]]"
  expect verdict(space, "[[6750, 8400], [7650, 9801]]") == "wheelchair_spaces[1]: overlaps an aisle"
  expect verdict(space, "[[5500, 5000], [6400, 6400]]") == "wheelchair_spaces[1]: overlaps an aisle"

  // The corner is 720 mm across and 960 mm along from the side door, which makes 1200.
  expect verdict(space, "[[10380, 7540], [11280, 8940]]") == "accepted"
  expect verdict(space, "[[10380, 7540], [11281, 8940]]")
    == "wheelchair_spaces[1]: is nearer to an exit than the exit clearance"
}

test "a wheelchair space is at least 750 mm on each side" {
  space = "[[6750, 8400], [7650, 9800]]"
  expect verdict(space, "[[7500, 9800], [6750, 9050]]") == "accepted"
  expect verdict(space, each("[[6750, 8400], [7499, 9800]]", "[[6750, 9051], [7650, 9800]]"))
    == "wheelchair_spaces[1]: has a side of less than 750 mm"
}

test "a wheelchair space is refused just if it measures as badly placed" (seed: u32) {
  var drawn = sketch.draw(seed), rng = random.new(seed)
  drawn.wheelchair_spaces = []
  floor = drawn.floor()
  for hazard in floor.hazards {
    for corner in hazard.figure.corners {
      // The space is beside a feature's corner, within a millimetre of its clearance.
      gap = hazard.figure.radius + hazard.clearance + rng.below(3) - 1
      left = if rng.chance(0.5) { corner.x + gap } else { corner.x - gap - 900 }
      front = corner.y - 700 * rng.below(3)
      space = Rect { left, right: left + 900, front, back: front + 1400 }
      drawn.wheelchair_spaces = [:rectangle((left, front), (space.right, space.back))]

      expect refusal.of(drawn.text())?.item
        == if floor.allows_wheelchair(space) { none } else { some("wheelchair_spaces[0]") }
    }
  }
}

test "measurements that contradict each other are refused" {
  expect verdict(`"min": 900`, `"min": 899`)
    == "row_spacing.min: must be at least 900, the pew's depth and its legroom"
  expect verdict(`"max": 1000`, `"max": 899`) == "row_spacing: min is above max"
  expect verdict("2400", "499") == "sections.max_length: is too short for even one seat"
}

test "a missing clearance, a misspelled name or a length in inches is refused" {
  expect verdict(`"exit": 1200,`, "") == "clearances.exit: is needed"
  expect verdict("pillars", "pilars").starts_with("pilars: ")
  expect verdict(`"seat_width": 500`, `"seat_width": 20`) == "pew.seat_width: must be 200 to 20000"
}

test "a length is refused just outside its limits" {
  (field, given, least) = each(
    ("pew.seat_width", 500, 200),
    ("pew.depth", 500, 200),
    ("pew.end_width", 45, 0),
    ("pew.max_span", 1200, 200),
    ("clearances.legroom", 400, 200),
    ("clearances.wall", 100, 0),
    ("clearances.pillar", 100, 0),
    ("clearances.obstacle", 600, 0),
    ("clearances.exit", 1200, 200),
    ("clearances.wheelchair_space", 0, 0),
    ("row_spacing.max", 1000, 200),
    ("sections.max_length", 2400, 200),
  )

  name = field.cut('.').1 else panic("not a path")
  expect verdict("\"{name}\": {given}", "\"{name}\": {each(least - 1, 20_001)}")
    == "{field}: must be {least} to 20000"
}

// What's said about the chapel with these `sections`. Its seats are 500 mm wide.
fn sections_verdict(overlength: Str, max_length: Int = 2400) -> Text {
  verdict("2400", "{max_length}, \"overlength\": {overlength}")
}

test "an overlength is a whole number from 0 to 300" {
  expect sections_verdict(each("0", "300")) == "accepted"
  expect sections_verdict(each("-1", "301")) == "sections.overlength: must be 0 to 300"
  expect sections_verdict(each("12.5", `"40"`, "null", "true", "1e30"))
    .starts_with("sections.overlength: ")
}

test "the delivery limit has to take one seat and its overlength" {
  expect sections_verdict("0", max_length: 500) == "accepted"
  expect sections_verdict("40", max_length: 540) == "accepted"
  expect sections_verdict("40", max_length: 539)
    == "sections.max_length: is too short for even one seat, once sections.overlength is added"
}

test "a coordinate may be 250 m from 0, and no more" {
  expect verdict("[0, 11000]", "[-250000, 250000]") == "accepted"
  expect verdict("[0, 11000]", "[-250001, 11000]") == "outline[4][0]: must be -250000 to 250000"
  expect verdict("[0, 11000]", "[0, 250001]") == "outline[4][1]: must be -250000 to 250000"
}

test "a damaged file doesn't cause a panic" (position: u16, byte: u8) {
  var source = copy chapel.bytes
  source[position % source.size] = byte
  _ = parse(source) catch _ { return }
}

// What's said about the chapel with this `way_out`. Its spacings leave 400 to 500 mm of legroom.
fn table_verdict(entries: Str) -> Text { verdict(`"pew":`, "\"way_out\": {entries}, \"pew\":") }

fn table_of(legrooms: [Int], one_aisle: Int = 7, two_aisles: Int = 14) -> Text {
  json.encode(legrooms.map(legroom => sketch.Entry { legroom, one_aisle, two_aisles }))
}

test "a table has 1 to 12 entries, and no two with the same legroom" {
  expect table_verdict(table_of(List.filled_by(12, at => 600 - 10 * at))) == "accepted"
  expect table_verdict(table_of(List.filled_by(each(0, 13), at => 600 - 10 * at)))
    == "way_out: must have 1 to 12 items"
  expect table_verdict("null") == "way_out: is null"
  expect table_verdict(table_of([300, 400, 300]))
    == "way_out[2]: has the same legroom as way_out[0]"
}

test "an entry is refused just outside its limits" {
  expect table_verdict(table_of([200, 20_000], each(1, 10_000), 10_000)) == "accepted"
  expect table_verdict(table_of([400, each(199, 20_001)]))
    == "way_out[1].legroom: must be 200 to 20000"
  expect table_verdict(table_of([400], 0, 14)) == "way_out[0].one_aisle: must be 1 to 10000"
  expect table_verdict(table_of([400], 7, 10_001)) == "way_out[0].two_aisles: must be 1 to 10000"
  expect table_verdict(table_of([400], 7, 6)) == "way_out[0]: two_aisles is less than one_aisle"
}

test "some entry has to fit a spacing that's tried" {
  expect table_verdict(table_of([501, 500])) == "accepted"
  expect table_verdict(table_of([501, 600]))
    == "way_out: no entry fits a spacing that's tried. The widest is 1000 mm, which leaves 500 mm"
      + " of legroom"
}

const with_table = chapel.replace(
  `"pew":`,
  `"way_out": [{"legroom": 400, "one_aisle": 7, "two_aisles": 14}], "pew":`,
)

const how_near = ". To meet, they have to come within 25 mm"

test "aisles lead out through a chain in any order, but not just by meeting each other" {
  // These go from the left wall toward the main aisle, which is at 5250.
  chain = `"aisles": [{"rectangle": [[500, 5000], [3000, 5900]]}, `
    + `{"circle": {"at": [3500, 5500], "diameter": 1000}}, `
    + `{"rectangle": [[4025, 5000], [5225, 5900]]},`
  square = `{"rectangle": [[3000, 5000], [4000, 6000]]}`
  circle = `{"circle": {"at": [3500, 5500], "diameter": 1000}}`
  expect verdict(`"aisles": [`, chain.replace(circle, square), with_table) == "accepted"

  // The circle meets its neighbours, but only at a point.
  expect verdict(`"aisles": [`, chain, with_table).starts_with("aisles[0]: has no way to a doorway")

  // In the last of these, the aisle is left just 1 mm wide.
  (end, moved, without_table) = each(
    ("4025", "4026", "accepted"),
    ("5225", "5224", "accepted"),
    ("5225", "4026", "aisles[2]: is less than 450 mm wide"),
  )

  broken = chain.replace(end, moved)
  expect verdict(`"aisles": [`, broken, with_table)
    == "aisles[0]: meets no exit, itself or through other aisles" + how_near
  expect verdict(`"aisles": [`, broken) == without_table
}

test "an aisle doesn't lead out through a wheelchair space or an obstacle" {
  beyond = each("[[3000, 2400], [4350, 2900]]", "[[8000, 1000], [9000, 2000]]")
  expect verdict(`"aisles": [`, "\"aisles\": [\{\"rectangle\": {beyond}},", with_table)
    == "aisles[0]: meets no exit, itself or through other aisles" + how_near
}

test "an aisle has to meet a doorway's line, and not just its clearance" {
  expect verdict("[[0, 9800], [12000, 11000]]", "[[0, 9800], [11975, 11000]]", with_table)
    == "accepted"
  expect verdict("[[0, 9800], [12000, 11000]]", "[[0, 9800], [11974, 11000]]", with_table)
    == "exits[1]: meets no aisle" + how_near
}

// The item that's refused before any way is looked for.
fn cut_off_item(drawn: Sketch) -> Text? {
  refused = try refusal.of(drawn.text())
  if refused.is_for_no_way() { none } else { refused.item }
}

test "with a table, an item is refused as cut off just if it measures so" (seed: u32) {
  var drawn = sketch.draw_joined(seed), rng = random.new(seed)
  expect cut_off_item(drawn) is none

  // Some aisles now have to lead out through others, and then some doorways lose their aisles.
  drawn.exits.retain(_ => rng.chance(0.6))
  expect cut_off_item(drawn) == model.first_cut_off(drawn)

  drawn.aisles.retain(_ => rng.chance(0.7))
  expect cut_off_item(drawn) == model.first_cut_off(drawn)
}

// These are in the order that NOTES.md gives.
table Fault       | words: Str {
  tight_spacing   | "row_spacing.min: must be at least 900"
  short_delivery  | "sections.max_length: is too short"
  crossed_outline | "outline: crosses or touches itself"
  flat_aisle      | "aisles[0]: has no area"
  narrow_doorway  | "exits[0]: is less than 200 mm wide"
  stray_obstacle  | "obstacles[0]: is outside the outline"
  stray_pillar    | "pillars[0]: is outside the outline"
  stray_space     | "wheelchair_spaces[0]: is outside the outline"
  space_in_aisle  | "wheelchair_spaces[0]: overlaps an aisle"
  flat_space      | "wheelchair_spaces[0]: has no area"
  lone_doorway    | "exits[0]: meets no aisle"
  repeated_entry  | "way_out[1]: has the same legroom"
  narrow_aisle    | "aisles[0]: is less than 450 mm wide"
  small_space     | "wheelchair_spaces[0]: has a side of less than 750 mm"
  screened_aisle  | "aisles[0]: has no way to a doorway, from all or part of it"
  screened_space  | "wheelchair_spaces[0]: has no way out along an aisle"
}

// A feature that's added goes first in its list.
fn Survey.spoil(edit self, fault: Fault) {
  match fault {
    :tight_spacing => @row_spacing.min = 899
    :short_delivery => @sections.max_length = 499
    :crossed_outline => @outline.swap(3, 4)
    :flat_aisle => @aisles.insert(0, :rectangle((6000, 2000), (6000, 3000)))
    :narrow_doorway => @exits.insert(0, Exit { line: ((0, 10_000), (0, 10_100)) })
    :stray_obstacle => @obstacles.insert(0, :rectangle((20_000, 0), (21_000, 1000)))
    :stray_pillar => @pillars.insert(0, :rectangle((20_000, 0), (21_000, 1000)))
    :stray_space => @insert_space((20_000, 0), (21_000, 1000))
    :space_in_aisle => @insert_space((5500, 7000), (6400, 8000))
    :flat_space => @insert_space((3000, 8000), (3000, 9000))
    :lone_doorway => @exits.insert(0, Exit { line: ((0, 6000), (0, 7000)) })
    :repeated_entry => @way_out = @way_out.map(entries => entries + entries)
    :narrow_aisle => @aisles.insert(0, :rectangle((1000, 9000), (1400, 9800)))
    :small_space => @insert_space((6750, 4000), (7450, 5000))
    :screened_aisle => @obstacles.push(:rectangle((5000, 6000), (7000, 6010)))
    :screened_space => @obstacles.push(:rectangle((5250, 1500), (5260, 3000)))
  }
}

fn Survey.insert_space(edit self, corner: Position, opposite: Position) {
  @wheelchair_spaces.insert(0, WheelchairSpace { rectangle: (corner, opposite) })
}

test "a survey with several faults is refused for the one that comes first" {
  var survey = json.decode<Survey>(with_table)
  for fault in reverse Fault.all {
    survey.spoil(fault)
    expect refusal.of(json.encode(survey)) is some(refused)
      and refused.message.starts_with(fault.words)
  }
}
