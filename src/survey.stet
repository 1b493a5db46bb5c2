// Reads the estimator's JSON file into a Job, and refuses one that can't describe a real room.
part survey_checks, survey_rules

import json { Json }
import ./aisles
import ./design { Allowance, Design, Dimension }
import ./geometry { Edge, Point, Rect }
import ./job { Job, Sections, Spacing }
import ./room { Feature, Kind, Room }
import ./runs { Entry }
import ./shape { Shape }
import ./ways

const min_doorway_width = 200
const doorway_tolerance = 25  // how far outside the room a doorway's end may be

pub data Invalid { message: Text }

data Survey {
  outline: List<Position>,
  aisles: List<Area>,
  exits: List<Exit>,
  wheelchair_spaces: List<WheelchairSpace>,
  pillars: List<Area> = [],
  obstacles: List<Area> = [],
  clearances: Clearances,
  pew: Design,
  row_spacing: Spacing,
  sections: Sections,
  way_out: Table?,
}

Survey is Json { null_is_none = false }

type Table = List<Entry> where 1 <= it.size <= 12

// The longest church is about 220 m, and this limit keeps the geometry's products within an Int.
type Coordinate = Int where -250_000 <= it <= 250_000
type Position = (Coordinate, Coordinate)
type Diameter = Int where 1 <= it <= 250_000

type Area = rectangle(Position, Position) | circle(Circle) | polygon(List<Position>)
data Circle { at: Position, diameter: Diameter }
data Exit { line: (Position, Position) }
data WheelchairSpace { rectangle: (Position, Position) }

// None of these has a default, since they come from local rules.
data Clearances {
  legroom: Dimension,
  wall: Allowance,
  pillar: Allowance,
  obstacle: Allowance,
  exit: Dimension,
  wheelchair_space: Allowance,
}

// A survey is refused for just its first fault, so the order of these checks is a rule, which
// NOTES.md gives.
pub fn parse(source: [u8]) -> Job {
  claim if succeeds {
    json.decode_strict<Survey>(source) returns given and given.is_read_as(result)
  }

  claim if succeeds { result.room.has_sound_doorways() }
  claim if succeeds { result.room.has_well_placed_wheelchair_spaces() }
  claim if succeeds { result.room.has_full_size_wheelchair_spaces() }
  claim if succeeds and not result.way_out.is_empty() { aisles.join_everything(result.room) }

  survey = json.decode_strict<Survey>(source) catch e {
    fail if e.path.is_empty() { Invalid { message: "{e}" } } else { invalid(e.path, "{e.reason}") }
  }

  check_measurements(survey)
  room = survey.room()  // This checks the shape and the place of each feature.
  if survey.way_out is some(entries) {
    check_joined_up(room)
    check_table(entries, survey.pew, survey.row_spacing)
    check_sizes(survey.aisles, room)
    check_ways(room)
  } else {
    check_sizes(survey.aisles, room)
  }

  Job {
    room,
    design: survey.pew,
    spacing: survey.row_spacing,
    sections: survey.sections,
    way_out: survey.way_out else [],
  }
}

// Where the survey lists a feature, such as `exits[1]`.
fn path_of(kind: Kind, index: Int) -> Text { "{kind.name}s[{index}]" }

fn invalid(path: Str, reason: Str) -> Invalid { Invalid { message: "{path}: {reason}" } }

fn Survey.room(self) -> Room {
  claim if succeeds { @describes(result) }
  claim if succeeds { result.has_sound_doorways() }
  claim if succeeds { result.has_well_placed_wheelchair_spaces() }

  outline = polygon(@outline, "outline")
  var room = Room {
    outline,
    features: [],
    wall_clearance: @clearances.wall,
    legroom: @clearances.legroom,
  }

  add_areas(edit room, :aisle, @aisles, 0)
  add_exits(edit room, @exits, @clearances.exit)
  add_areas(edit room, :obstacle, @obstacles, @clearances.obstacle)
  add_areas(edit room, :pillar, @pillars, @clearances.pillar)

  // These go last, so that each is checked against everything else.
  add_wheelchair_spaces(edit room, @wheelchair_spaces, @clearances.wheelchair_space)
  room
}

fn add_areas(edit room: Room, kind: Kind, areas: [Area], clearance: Size) {
  claim if succeeds {
    room.features.size == (old room.features.size) + areas.size
      and (old room.features).is_prefix_of(room.features)
      and are_listed(areas, kind, clearance, room.features, old room.features.size)
  }

  for at, area in areas {
    path = path_of(kind, at)
    feature = Feature { kind, shape: area.shape(path), clearance }
    check_reaches_room(feature, room.outline, path)
    room.features.push(feature)
  }
}

fn add_exits(edit room: Room, exits: [Exit], clearance: Size) {
  claim if succeeds {
    room.features.size == (old room.features.size) + exits.size
      and (old room.features).is_prefix_of(room.features)
      and are_exits_listed(exits, clearance, room.features, old room.features.size)
  }

  claim if succeeds and (old room).has_sound_doorways() { room.has_sound_doorways() }

  for at, exit in exits {
    path = path_of(:exit, at)
    feature = Feature { kind: :exit, shape: exit.shape(room.outline, path), clearance }
    check_reaches_room(feature, room.outline, path)
    room.features.push(feature)
  }
}

fn add_wheelchair_spaces(edit room: Room, spaces: [WheelchairSpace], clearance: Size) {
  claim if succeeds {
    room.features.size == (old room.features.size) + spaces.size
      and (old room.features).is_prefix_of(room.features)
      and are_spaces_listed(spaces, clearance, room.features, old room.features.size)
  }

  claim if succeeds and (old room).has_well_placed_wheelchair_spaces() {
    room.has_well_placed_wheelchair_spaces()
  }

  for at, space in spaces {
    path = path_of(:wheelchair_space, at)
    shape = rectangle(space.rectangle.0, space.rectangle.1, path)
    feature = Feature { kind: :wheelchair_space, shape, clearance }
    check_reaches_room(feature, room.outline, path)
    check_wheelchair_place(shape.bounds, room, path)
    room.features.push(feature)
  }
}

// The clearance is measured from this line, so pews could block a door that the line isn't at.
fn Exit.shape(self, outline: Shape, path: Str) -> Shape {
  claim if succeeds {
    is_doorway(result, self) and room.is_sound_doorway(result, outline)
  }

  (from, to) = (point(@line.0), point(@line.1))
  for end in [from, to] {
    if not outline.is_near(end, doorway_tolerance) {
      fail invalid(
        path,
        "is outside the outline by more than {doorway_tolerance} mm, at [{end.x}, {end.y}]",
      )
    }
  }

  line = Edge { from, to }
  if line.is_shorter_than(min_doorway_width) {
    fail invalid(path, "is less than {min_doorway_width} mm wide")
  }

  Shape([from, to])
}

fn Area.shape(self, path: Str) -> Shape {
  claim if succeeds { @is_drawn_as(result) }

  match self {
    :rectangle(corner, opposite) => rectangle(corner, opposite, path)
    :circle(circle) => Shape([point(circle.at)], circle.diameter.ceil_div(2))
    :polygon(corners) => polygon(corners, path)
  }
}

fn rectangle(corner: Position, opposite: Position, path: Str) -> Shape {
  claim if succeeds { is_rectangle(result, corner, opposite) }

  if corner.0 == opposite.0 or corner.1 == opposite.1 { fail invalid(path, "has no area") }
  Shape.of_rect(Rect.around([point(corner), point(opposite)]))
}

fn polygon(positions: [Position], path: Str) -> Shape {
  claim if succeeds { is_polygon(result, positions) }

  // Drawing programs often repeat a corner, or close a polygon by repeating its first.
  var corners = positions.map(point)
  corners.dedup()
  if corners.first() == corners.last() { _ = corners.pop() }
  if corners.size < 3 { fail invalid(path, "needs at least three corners") }

  shape = Shape(corners)
  if not shape.is_simple_polygon() { fail invalid(path, "crosses or touches itself") }
  shape
}

fn point(position: Position) -> Point { Point { x: position.0, y: position.1 } }
