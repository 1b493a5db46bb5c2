// Draws random surveys. A Sketch is a survey as the tests write it. Its types follow README.md, and
// share nothing with the program's reader.
import json { Json }
import random
import ./geometry { Point, Rect }
import ./measure { Figure, Floor, Hazard }
import ./refusal

pub data Sketch {
  outline: List<Position>,
  aisles: List<Area>,
  exits: List<Exit>,
  wheelchair_spaces: List<Area>,
  pillars: List<Area>,
  obstacles: List<Area>,
  clearances: Clearances,
  pew: Pew,
  row_spacing: Spacing,
  sections: Sections,
  way_out: List<Entry>? = none,
}

Sketch is Json
pub Entry is Json

pub type Position = (Int, Int)
pub type Area = rectangle(Position, Position) | circle(Circle) | polygon(List<Position>)
pub data Circle { at: Position, diameter: Int }
pub data Exit { line: (Position, Position) }
pub data Pew { seat_width: Int, depth: Int, end_width: Int, max_span: Int, min_seats: Int }
pub data Spacing { min: Int, max: Int, step: Int }
pub data Sections { max_length: Int, setup_cost: Int, overlength: Int = 0 }
pub data Entry { legroom: Int, one_aisle: Int, two_aisles: Int }

pub data Clearances {
  legroom: Int,
  wall: Int,
  pillar: Int,
  obstacle: Int,
  exit: Int,
  wheelchair_space: Int,
}

pub fn Sketch.text(self) -> Text { json.encode(self) }

pub fn Sketch.doorways(self) -> List<Area> {
  @exits.map(exit => Area.polygon([exit.line.0, exit.line.1]))
}

pub fn Sketch.with_legroom(self, legroom: Int) -> Sketch {
  Sketch { ..self, clearances: Clearances { ..@clearances, legroom } }
}

pub fn Sketch.floor(self) -> Floor {
  Floor {
    outline: Area.polygon(@outline).figure(),
    wall_clearance: @clearances.wall,
    legroom: @clearances.legroom,
    hazards: hazards(@aisles, 0, is_solid: false)
      + hazards(@doorways(), @clearances.exit, is_solid: false)
      + hazards(@pillars, @clearances.pillar, is_solid: true)
      + hazards(@obstacles, @clearances.obstacle, is_solid: true)
      + hazards(@wheelchair_spaces, @clearances.wheelchair_space, is_solid: true),
  }
}

fn hazards(areas: [Area], clearance: Int, is_solid: Bool) -> List<Hazard> {
  areas.map(area => Hazard { figure: area.figure(), clearance, is_solid })
}

pub fn Area.figure(self) -> Figure {
  match self {
    :rectangle(a, b) => Figure { corners: [a, (b.0, a.1), b, (a.0, b.1)].map(point) }
    :circle(circle) => Figure { corners: [point(circle.at)], radius: (circle.diameter + 1) / 2 }
    :polygon(corners) => Figure { corners: corners.map(point) }
  }
}

// The aisle's part of rule 11 of NOTES.md.
pub fn Area.is_wide_enough(self) -> Bool {
  if self is :circle(circle) { return circle.diameter >= 450 }
  measure.reaches(measure.least_width(@figure().corners), 450)
}

fn point(position: Position) -> Point { Point { x: position.0, y: position.1 } }

// A valid survey of a room that's about 8 m by 6 m, with every number drawn at random.
pub fn draw(seed: u32) -> Sketch {
  var pen = Pen(seed)
  var outline = List<Position>()
  for (x, y) in [(0, 0), (8000, 0), (7500, 3000), (8000, 6000), (0, 6000), (500, 3000)] {
    outline.push(pen.near(x, y, 500))
  }

  if pen.rng.chance(0.5) { outline.reverse() }

  (legroom, depth) = (pen.length(200, 700), pen.length(200, 600))
  tightest = legroom + depth + pen.allowance(100)
  (seat_width, overlength) = (pen.length(300, 700), pen.overlength())
  var sketch = Sketch {
    exits: List.filled_by(pen.rng.below(3), _ => pen.doorway(outline)),
    outline,
    aisles: List
      .filled_by(pen.rng.below(3), _ => pen.aisle())
      .filter(aisle => aisle.is_wide_enough()),
    wheelchair_spaces: [],
    pillars: List.filled_by(pen.rng.below(3), _ => pen.area(800)),
    obstacles: List.filled_by(pen.rng.below(3), _ => pen.area(1500)),
    clearances: Clearances {
      legroom,
      wall: pen.allowance(800),
      pillar: pen.allowance(600),
      obstacle: pen.allowance(600),
      exit: pen.length(200, 1500),
      wheelchair_space: pen.allowance(600),
    },
    pew: Pew {
      seat_width,
      depth,
      end_width: pen.allowance(150),
      max_span: pen.length(300, 2000),
      min_seats: 1 + pen.rng.below(4),
    },
    row_spacing: Spacing {
      min: tightest,
      max: tightest + pen.length(0, 500),
      step: pen.length(150, 300),
    },
    sections: Sections {
      max_length: seat_width + overlength + pen.length(0, 2500),
      setup_cost: [0, 1, 3, 10, 40][pen.rng.below(5)],
      overlength,
    },
  }

  // Many places are in the way of something, so this has a few tries.
  wanted = pen.rng.below(3)
  for _ in 0..6 {
    if sketch.wheelchair_spaces.size == wanted { break }

    (x, y) = pen.near(4000, 3000, 2500)
    (right, back) = (x + pen.length(750, 1000), y + pen.length(1000, 1500))
    if sketch.floor().allows_wheelchair(Rect { left: x, right, front: y, back }) {
      sketch.wheelchair_spaces.push(:rectangle((x, y), (right, back)))
    }
  }

  sketch
}

// A valid survey with a `way_out` table. The plain search for ways is too slow for rooms this
// large, so the reader says what has to go. What it refuses is tested in ways.tests.
pub fn draw_with_table(seed: u32) -> Sketch {
  var sketch = draw_joined(seed)
  while refusal.of(sketch.text()) is some(refused) {
    if refused.index_in("wheelchair_spaces") is some(at) {
      _ = sketch.wheelchair_spaces.remove(at)
    } else {
      at = refused.index_in("aisles") else panic("{refused.message}")
      expect refused.is_for_no_way()
      _ = sketch.aisles.remove(at)
      _ = sketch.exits.remove(at)
    }
  }

  sketch
}

// The same room as `draw` gives, with a table and with more aisles and pillars. Each aisle has a
// doorway of its own, and any wheelchair space meets one. Some of them have no way.
pub fn draw_joined(seed: u32) -> Sketch {
  var sketch = Sketch { ..draw(seed), exits: [], wheelchair_spaces: [] }, pen = Pen(seed)
  pen.rng = random.new(~seed)

  (left, right) = (pen.near(700, 500, 500), pen.near(6300, 500, 500))
  (across, width) = (pen.near(1000, 3000, 1000), pen.length(650, 1200))
  extras: List<Area> = [
    :rectangle(left, (left.0 + width, left.1 + pen.length(3000, 6000))),
    :rectangle(right, (right.0 + width, right.1 + pen.length(3000, 6000))),
    :rectangle(across, (across.0 + pen.length(3000, 8000), across.1 + width)),
  ]

  for aisle in replace(edit sketch.aisles, []) + extras.filter(_ => pen.rng.chance(0.6)) {
    // With its middle in the room, neither the aisle nor its doorway is refused as outside.
    corners = aisle.figure().corners
    (x, y) = (corners.sum(at => at.x) / corners.size, corners.sum(at => at.y) / corners.size)
    around = Rect { left: x - 400, right: x + 400, front: y - 1, back: y + 1 }
    doorway = Exit { line: ((around.left, y), (around.right, y)) }
    if measure.keeps_away(around, sketch.floor().outline, 0, inside: true)
        and not measure.keeps_away(around, aisle.figure(), 0) {
      sketch.aisles.push(aisle)
      sketch.exits.push(doorway)
    }
  }

  sketch.clearances.exit = pen.length(200, 500)
  sketch.pillars += List.filled_by(pen.rng.below(4), _ => pen.area(200))
  for corner in sketch.aisles.flat_map(aisle => aisle.figure().corners) {
    space = Rect { left: corner.x, right: corner.x + 900, front: corner.y, back: corner.y + 1400 }
    if pen.rng.chance(0.3) and sketch.floor().allows_wheelchair(space) {
      sketch.wheelchair_spaces.push(
        :rectangle((space.left, space.front), (space.right, space.back))
      )
    }
  }

  // The first entry fits the tightest spacing, and the others may not fit any.
  var legrooms = Set.of([sketch.row_spacing.min - sketch.pew.depth])
  for _ in 0..pen.rng.below(4) { legrooms.add(pen.length(200, 1000)) }

  var entries = legrooms.map(legroom => {
    one_aisle = 1 + pen.rng.below(8)
    Entry { legroom, one_aisle, two_aisles: one_aisle + pen.rng.below(6) }
  })

  pen.rng.shuffle(edit entries)
  Sketch { ..sketch, way_out: some(entries) }
}

// Some rooms are drawn larger than life, so that a limit on any length would show. Half are drawn
// in round numbers, so that things often touch or line up exactly.
type Pen { rng: random.Rng, scale: Int, is_round: Bool, origin: Position }

fn Pen.new(seed: u32) -> Pen {
  var rng = random.new(seed)
  Pen {
    scale: [1, 1, 2, 6][rng.below(4)],
    is_round: rng.chance(0.5),
    origin: (-rng.below(9000), -rng.below(9000)),
    rng,
  }
}

fn Pen.length(edit self, low: Int, high: Int, round_to: Int = 50) -> Int {
  unit = if @is_round { round_to * @scale } else { 1 }
  low * @scale + unit * @rng.below((high - low) * @scale / unit + 1)
}

fn Pen.allowance(edit self, most: Int) -> Int {
  if @rng.chance(0.3) { 0 } else { @length(0, most) }
}

// This isn't scaled, since it's at most 300 mm in any room.
fn Pen.overlength(edit self) -> Int {
  if @rng.chance(0.4) { return 0 }
  if @is_round { 50 * @rng.below(7) } else { @rng.below(301) }
}

fn Pen.near(edit self, x: Int, y: Int, reach: Int) -> Position {
  (@origin.0 + @length(x - reach, x + reach, 500), @origin.1 + @length(y - reach, y + reach, 500))
}

fn Pen.doorway(edit self, outline: [Position]) -> Exit {
  at = @rng.below(outline.size)
  (from, to) = (outline[at], outline[(at + 1) % outline.size])
  Exit { line: (from, ((3 * from.0 + to.0) / 4, (3 * from.1 + to.1) / 4)) }
}

fn Pen.aisle(edit self) -> Area {
  if @rng.chance(0.3) { return @area(2000) }

  (top, bottom, width) = (@near(3500, 500, 1000), @near(3500, 5500, 1000), @length(500, 1500))
  if @rng.chance(0.5) { return :rectangle(top, (top.0 + width, bottom.1)) }
  :polygon([top, (top.0 + width, top.1), (bottom.0 + width, bottom.1), bottom])
}

// This begins inside the room, and may run on through a wall.
fn Pen.area(edit self, most: Int) -> Area {
  (x, y) = @near(4000, 3000, 2500)
  (dx, dy) =
    (@length(50, most) * [1, -1][@rng.below(2)], @length(50, most) * [1, -1][@rng.below(2)])
  match @rng.below(4) {
    0 => :rectangle((x, y), (x + dx, y + dy))
    1 => :polygon([(x, y), (x + dx, y + dy / 3), (x - dx / 2, y + dy)])
    2 => :polygon([(x, y), (x + dx, y + dy), (x, y + dy / 2), (x - dx, y + dy)])  // an arrowhead
    else => :circle(Circle { at: (x, y), diameter: dx.abs() })
  }
}
