// What a way may not cross: walls, pillars, obstacles and the aisles' borders.
import ./aisles
import ./geometry { Rect }
import ./room { Room }
import ./shape { Shape }
import ./strokes { Frame, Place, Span, Stroke }

// Aisles that are grown by this much close the gaps that are bridged. With exactly half, a line
// would be left down the middle of the widest.
const half_gap = F64(aisles.tolerance) / 2.0 + 0.01

// A doorway on a slanted face can be this far behind it, since its ends are whole millimetres.
const rounding = 0.75

pub type Barriers {
  walls: List<Stroke>,
  solids: List<Stroke>,

  // These go around the grown aisles. Each has a radius that takes the growth back.
  borders: List<Stroke>,
}

pub fn Barriers.new(room: Room) -> Barriers {
  floors = room.shapes_of(:aisle)
  Barriers {
    walls: sides_of(room.outline),
    solids: (room.shapes_of(:pillar) + room.shapes_of(:obstacle)).flat_map(sides_of),
    borders: floors.flat_map(floor => border_of(floor).flat_map(line => outside(line, floors))),
  }
}

// The barriers for a circle that may use this wheelchair space, as well as the room's aisles.
pub fn Barriers.opened_to(self, space: Shape, room: Room) -> Barriers {
  bounds = space.bounds.grown(aisles.tolerance)
  (floors, opened) = (room.shapes_of(:aisle), [space])
  var borders = border_of(space).flat_map(line => outside(line, floors))
  for border in @borders {
    if border.may_touch(bounds) { borders += outside(border, opened) } else { borders.push(border) }
  }

  Barriers { ..self, borders }
}

fn sides_of(shape: Shape) -> List<Stroke> { shape.edges.map(edge => Stroke.of(edge, shape.radius)) }

fn border_of(floor: Shape) -> List<Stroke> {
  strokes.around(floor, half_gap).map(line => Stroke { ..line, radius: half_gap })
}

// The parts of a border that are outside all of these floors, once they're grown.
fn outside(border: Stroke, floors: [Shape]) -> List<Stroke> {
  frame = Frame.along(border)
  bounds = border.bounds().grown(aisles.tolerance)

  var sides = List<Stroke>(), near = List<Int>()
  for at, floor in floors {
    if not floor.bounds.overlaps(bounds) { continue }

    near.push(at)
    for edge in floor.edges {
      side = Stroke.of(edge, floor.radius)
      if side.may_touch(bounds) { sides.push(frame.view_of(side)) }
    }
  }

  // What's left crosses no floor's side, so its middle tells whether it's inside one. A mere speck
  // has no direction, so it couldn't be cut again for a wheelchair space.
  strokes.free_spans(sides, 0.0, Span { left: 0.0, right: border.length() }, half_gap)
    .filter(span => {
      middle = frame.to_plan(span.middle(), 0.0).rounded()
      span.right - span.left > 0.001 and not near.any(at => floors[at].has_inside(middle))
    })
    .map(span => Stroke {
      ..border,
      from: frame.to_plan(span.left, 0.0),
      to: frame.to_plan(span.right, 0.0),
    })
}

// These barriers, without most of those that miss the rectangle.
pub fn Barriers.near(self, rect: Rect) -> Barriers {
  Barriers {
    walls: @walls.filter(wall => wall.may_touch(rect)),
    solids: @solids.filter(solid => solid.may_touch(rect)),
    borders: @borders.filter(border => border.may_touch(rect)),
  }
}

pub fn Barriers.all(self) -> List<Stroke> { @walls + @solids + @borders }

pub fn Barriers.seen_in(self, frame: Frame) -> Barriers {
  Barriers {
    walls: @walls.map(wall => frame.view_of(wall)),
    solids: @solids.map(solid => frame.view_of(solid)),
    borders: @borders.map(border => frame.view_of(border)),
  }
}

// What can stop a circle that comes up to a doorway on the x axis, from the side where y is
// positive. Nothing beyond the line is. Nor is the wall that the doorway is in, or the end of an
// aisle that stops just short of it.
pub fn Barriers.before_doorway(self) -> List<Stroke> {
  // Only part of a round solid may be beyond the line, so it's cut as a polygon.
  solids = @solids.flat_map(solid => {
    if solid.radius > 0.0 { strokes.circle(solid.from, solid.radius) } else { [solid] }
  })

  @walls.filter_map(wall => from_level(wall, F64(aisles.tolerance) + rounding))
    + solids.filter_map(solid => from_level(solid, rounding))
    + @borders.filter_map(border => from_level(border, half_gap))
}

// The part of the line that has at least this y.
fn from_level(line: Stroke, y: F64) -> Stroke? {
  (low, high) = if line.from.y < line.to.y { (line.from, line.to) } else { (line.to, line.from) }
  if high.y < y { return none }
  if low.y >= y { return line }

  x = low.x + (high.x - low.x) * (y - low.y) / (high.y - low.y)
  Stroke { ..line, from: Place { x, y }, to: high }
}
