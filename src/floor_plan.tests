import ./fixtures { block, hall, plain_job, random_room, round_pillar }
import ./geometry { Point }
import ./measure { Figure }
import ./shape { Shape }
import ./sketch { Area, Sketch }
import ./survey

// The drawing, without its heading and legend.
fn picture_of(plan: Plan, job: Job) -> Text {
  draw(plan, job).lines().filter(line => line.has('#') and not line.contains("wall")).join("\n")
}

fn plan_for(job: Job) -> Plan { plan.make(job) else panic("no pew fits") }

test "every pew and joint is drawn" (seed: u32) {
  job = plain_job(random_room(seed))
  finished = plan_for(job)
  drawing = draw(finished, job).replace(legend, "")
  expect drawing.count("[") == finished.pews.size
  expect drawing.count("]") == finished.pews.size
  expect drawing.count("|") == finished.pews.sum(pew => pew.sections.size - 1)
}

test "a post that's thinner than a character is still drawn" (x: u8, y: u8) {
  job = plain_job(hall(4000, 4000, [round_pillar(2000 + Int(x), 2000 + Int(y), 10, 0)]))
  expect picture_of(plan_for(job), job).has('O')
}

fn job_at(x: Int, y: Int) -> Job {
  outline = Shape.of_rect(Rect { left: x, right: x + 7000, front: y, back: y + 5000 })
  features = [
    block(:aisle, x + 2000, y, x + 3000, y + 5000),
    round_pillar(x + 5000, y + 2500, 300, 0),
  ]
  plain_job(Room { ..hall(1, 1, features), outline })
}

test "the drawing is the same wherever the survey has its origin" (x: i16, y: i16) {
  (home, moved) = (job_at(0, 0), job_at(x, y))
  expect draw(plan_for(moved), moved) == draw(plan_for(home), home)
}

test "a very wide room is drawn at a smaller scale" {
  job = plain_job(hall(80_000, 2000))
  expect picture_of(plan_for(job), job).lines().all(line => line.size == 150)
}

test "the back wall is drawn behind a shallow pew" {
  var job = plain_job(hall(4100, 2700))
  job.design.depth = 400
  job.room.legroom = 500
  expect picture_of(plan_for(job), job).lines().last() is some(wall) and not wall.has('=')
}

test "the heading gives the scale of a row that takes three lines" {
  var job = plain_job(hall(4800, 2600))
  job.design.depth = 400
  job.spacing.max = 900
  expect draw(plan_for(job), job).contains("about 120 mm wide and 300 mm deep")
}

test "an aisle makes no gap in a wall" {
  job = plain_job(hall(5000, 2700, [block(:aisle, 0, 900, 80, 2100)]))
  expect picture_of(plan_for(job), job).lines().all(line => line.starts_with("#"))
}

test "a post between two pews is drawn" {
  job = plain_job(hall(4900, 900, [round_pillar(each(2150..2350), 650, 50, 0)]))
  expect picture_of(plan_for(job), job).has('O')
}

test "a radiator against a wall is drawn" {
  job = plain_job(hall(5000, 2700, [block(:obstacle, 0, 900, 80, 2100)]))
  expect picture_of(plan_for(job), job).has('X')
}

test "the front of a thin altar rail is drawn" {
  outside = [(4000, 0), (4000, 1500), (1000, 1500), (1000, 0)].map(((x, y)) => Point { x, y })
  inside = [(1050, 0), (1050, 1450), (3950, 1450), (3950, 0)].map(((x, y)) => Point { x, y })
  rail = Feature { kind: :obstacle, shape: Shape(outside + inside), clearance: 0 }
  job = plain_job(hall(5000, 3600, [rail]))
  expect picture_of(plan_for(job), job).contains("X".repeat(15))
}

test "a doorway on the outer face of a thick wall is drawn" {
  doorway = Shape([Point { x: 500, y: 4400 }, Point { x: 1500, y: 4400 }])
  job = plain_job(hall(5400, 3600, [Feature { kind: :exit, shape: doorway, clearance: 1200 }]))
  expect draw(plan_for(job), job).contains("EEEE")
}

// A printed character, and the floor that it stands for.
data Tile { column: Int, line: Int, floor: Rect, symbol: Char, is_between_pew_ends: Bool }

// This is empty if no pew fits.
fn tiles_for(drawn: Sketch) -> List<Tile> {
  job = survey.parse(drawn.text())
  finished = plan.make(job) else return []
  scale = Scale(job, finished.grid)
  printed = draw(finished, job).lines()

  var tiles = List<Tile>()
  for at, text in printed[3..printed.size - 3] {
    line = scale.line_of(scale.bounds.front) + at
    var is_between_pew_ends = false
    for column, symbol in text.pad_end(scale.last_column + 1).char_list() {
      floor = Rect {
        left: scale.left_of(column),
        right: scale.left_of(column + 1),
        front: scale.front_of(line),
        back: scale.front_of(line + 1),
      }

      if symbol == '[' { is_between_pew_ends = true }
      tiles.push(Tile { column, line, floor, symbol, is_between_pew_ends })
      if symbol == ']' { is_between_pew_ends = false }
    }
  }

  tiles
}

fn Tile.has_some_of(self, figure: Figure) -> Bool { not measure.keeps_away(@floor, figure, 0) }

// A pew that has only one character is a lone =, and has to go somewhere.
test "no pew is drawn on a wall, a doorway or the centre of a pillar" (seed: u32) {
  drawn = sketch.draw(seed)
  outline = drawn.floor().outline
  var landmarks = drawn.doorways().map(doorway => doorway.figure())
  for pillar in drawn.pillars {
    if pillar is :circle(_) { landmarks.push(Figure { ..pillar.figure(), radius: 0 }) }
  }

  for tile in tiles_for(drawn) {
    if not tile.is_between_pew_ends { continue }
    expect measure.keeps_away(tile.floor, outline, 0, inside: true)
    expect not landmarks.any(landmark => tile.has_some_of(landmark))
  }
}

// Whether each of these tiles that the area reaches is within two columns and a line of one that
// shows it, by one of the `symbols`.
fn is_drawn(area: Area, symbols: Str, tiles: [Tile]) -> Bool {
  figure = area.figure()
  reached = tiles.filter(tile => tile.has_some_of(figure))

  // The drawing's cells overlap by a millimetre.
  shown = tiles
    .filter(tile => symbols.contains("{tile.symbol}") and not tile.is_between_pew_ends)
    .filter(tile => not measure.keeps_away(tile.floor.grown(1), figure, 0))

  reached.all(
    tile => shown.any(
      other => (other.column - tile.column).abs() <= 2 and (other.line - tile.line).abs() <= 1
    )
  )
}

type Thin = Int where 1 <= it <= 200

test "every part of every feature in the room is drawn near its place" (
  seed: u32,
  thickness: Thin,
) {
  var drawn = sketch.draw(seed)

  // This thin wedge runs along a wall, or across the room.
  (tip, (x, y)) = (drawn.outline[seed % 3], drawn.outline[seed % 3 + each(1, 3)])
  wedge = Area.polygon([tip, (x, y), (x + 2 * thickness, y + thickness)])
  drawn.obstacles.push(wedge)
  drawn.wheelchair_spaces.retain(
    space => measure.keeps_away(Rect.around(space.figure().corners), wedge.figure(), 0)
  )

  outline = drawn.floor().outline
  tiles = tiles_for(drawn).filter(tile => tile.has_some_of(outline))

  // After a feature's own symbol come those that may take its character.
  for area in drawn.wheelchair_spaces { expect is_drawn(area, "WE=", tiles) }
  for area in drawn.pillars { expect is_drawn(area, "OWE=", tiles) }
  for area in drawn.obstacles { expect is_drawn(area, "XOWE=", tiles) }
  for area in drawn.aisles { expect is_drawn(area, ".#XOWE=", tiles) }
}

test "the whole of every doorway is drawn, even if it's off its wall" (seed: u32) {
  var drawn = sketch.draw(seed)
  shift = each(-1, 0, 1) * each(16, drawn.clearances.exit / 2)
  for edit exit in drawn.exits {
    ((x1, y1), (x2, y2)) = exit.line
    exit.line = ((x1 + shift, y1 + shift), (x2 + shift, y2 + shift))
  }

  // A doorway that has moved too far out would be refused.
  floor = drawn.floor()
  drawn.exits.retain(
    exit => floor.allows_doorway(Area.polygon([exit.line.0, exit.line.1]).figure())
  )

  // So would a wheelchair space that's now in a doorway's clearance.
  without_spaces = Sketch { ..drawn, wheelchair_spaces: [] }.floor()
  drawn.wheelchair_spaces.retain(
    space => without_spaces.allows_wheelchair(Rect.around(space.figure().corners))
  )

  tiles = tiles_for(drawn)
  if tiles.is_empty() { return }

  (first, last) = (tiles[0].floor, tiles[tiles.size - 1].floor)
  for doorway in drawn.doorways() {
    expect is_drawn(doorway, "E=", tiles)
    for end in doorway.figure().corners {
      expect first.left <= end.x < last.right and first.front <= end.y < last.back
    }
  }
}
