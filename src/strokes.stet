// Plane geometry in floating point, for following a circle at any angle. Lengths are millimetres.
import math { tau }
import ./geometry { Edge, Point, Rect }
import ./shape { Shape }

const max_sag = 0.1  // how far the straight pieces of an arc may fall inside it

// `around` draws this much further out than it's asked to, so that the pieces of its arcs sag no
// nearer than the margin. The extra tenth keeps rounding from putting one on the margin itself.
const sag_allowance = 1.1 * max_sag

// `around` leaves out lines that are shorter than this. Where a corner hardly turns, its arc is a
// speck with no direction for a Frame to follow, and no circle could slip through the gap.
const shortest_line = 0.5

pub data Place { x: F64, y: F64 }

pub fn Place.of(point: Point) -> Place { Place { x: F64(point.x), y: F64(point.y) } }

pub fn Place.rounded(self) -> Point { Point { x: nearest(@x), y: nearest(@y) } }

pub fn nearest(number: F64) -> Int { number.round().to_int() else panic("not on the plan") }

// A stretch of a line that runs along x.
pub data Span { left: F64, right: F64 }

pub fn Span.middle(self) -> F64 { (@left + @right) / 2.0 }

pub fn Span.overlaps(self, other: Span) -> Bool { @left <= other.right and other.left <= @right }

// A straight line, and everything within `radius` of it.
pub data Stroke { from: Place, to: Place, radius: F64 = 0.0 }

pub fn Stroke.of(edge: Edge, radius: Int = 0) -> Stroke {
  Stroke { from: Place.of(edge.from), to: Place.of(edge.to), radius: F64(radius) }
}

pub fn Stroke.level(span: Span, y: F64) -> Stroke {
  Stroke { from: Place { x: span.left, y }, to: Place { x: span.right, y } }
}

// The bounds of its line, to the nearest millimetre.
pub fn Stroke.bounds(self) -> Rect { Rect.around([@from.rounded(), @to.rounded()]) }

pub fn Stroke.length(self) -> F64 {
  (dx, dy) = (@to.x - @from.x, @to.y - @from.y)
  (dx * dx + dy * dy).sqrt()
}

// This is false only if the stroke misses the rectangle.
pub fn Stroke.may_touch(self, rect: Rect) -> Bool {
  min(@from.y, @to.y) - @radius <= F64(rect.back)
    and max(@from.y, @to.y) + @radius >= F64(rect.front)
    and min(@from.x, @to.x) - @radius <= F64(rect.right)
    and max(@from.x, @to.x) + @radius >= F64(rect.left)
}

// The part of the line at `y` that's less than `margin` from the stroke. Each end of it is on one
// of the stroke's round ends, or on one of its straight sides.
fn Stroke.span_at(self, y: F64, margin: F64) -> Span? {
  reach = @radius + margin
  if y <= min(@from.y, @to.y) - reach or y >= max(@from.y, @to.y) + reach { return none }

  var left = F64.infinity(), right = -F64.infinity()
  for end in [@from, @to] {
    squared = reach * reach - (y - end.y) * (y - end.y)
    if squared < 0.0 { continue }

    left = min(left, end.x - squared.sqrt())
    right = max(right, end.x + squared.sqrt())
  }

  (dx, dy) = (@to.x - @from.x, @to.y - @from.y)
  if dy != 0.0 {
    outward = reach / @length()
    for side in [outward, -outward] {
      along = (y - @from.y + side * dx) / dy
      if not (0.0 <= along <= 1.0) { continue }

      x = @from.x + side * dy + along * dx
      left = min(left, x)
      right = max(right, x)
    }
  }

  if left < right { Span { left, right } } else { none }
}

// The parts of `within`, on the line at `y`, that are at least `margin` from every stroke. They go
// from left to right.
pub fn free_spans(strokes: [Stroke], y: F64, within: Span, margin: F64) -> List<Span> {
  var taken = strokes.filter_map(stroke => stroke.span_at(y, margin))
  taken.retain(span => span.overlaps(within))
  taken.sort_by(span => span.left)

  var free = List<Span>(), left = within.left
  for span in taken {
    if left <= span.left { free.push(Span { left, right: span.left }) }
    left = max(left, span.right)
  }

  if left <= within.right { free.push(Span { left, right: within.right }) }
  free
}

// The plan, turned and moved so that some line runs along the x axis from 0.
pub type Frame { origin: Place, cos: F64, sin: F64 }

pub fn Frame.along(line: Stroke) -> Frame {
  length = line.length()
  Frame {
    origin: line.from,
    cos: (line.to.x - line.from.x) / length,
    sin: (line.to.y - line.from.y) / length,
  }
}

pub fn Frame.view_of(self, stroke: Stroke) -> Stroke {
  Stroke { ..stroke, from: @from_plan(stroke.from), to: @from_plan(stroke.to) }
}

fn Frame.from_plan(self, place: Place) -> Place {
  (x, y) = (place.x - @origin.x, place.y - @origin.y)
  Place { x: x * @cos + y * @sin, y: y * @cos - x * @sin }
}

pub fn Frame.to_plan(self, x: F64, y: F64) -> Place {
  Place { x: @origin.x + x * @cos - y * @sin, y: @origin.y + x * @sin + y * @cos }
}

// Lines that go around the shape, at just over `margin` from it. Where it's concave, some of them
// come nearer.
pub fn around(shape: Shape, margin: F64) -> List<Stroke> {
  reach = F64(shape.radius) + margin + sag_allowance
  if shape.edges is [only] { return circle(Place.of(only.from), reach) }

  area = shape.edges.sum(edge => edge.from.x * edge.to.y - edge.from.y * edge.to.x)
  outward = shape.edges.map(edge => {
    F64(edge.to.y - edge.from.y).atan2(F64(edge.to.x - edge.from.x)) - F64(area.sign()) * tau / 4.0
  })

  var corners = List<Place>()
  for at, edge in shape.edges {
    before = outward[(at - 1).floor_mod(outward.size)]
    turn = (outward[at] - before + tau / 2.0).floor_mod(tau) - tau / 2.0
    corners += arc(Place.of(edge.from), reach, before, turn)
  }

  joined(corners + [corners[0]]).filter(line => line.length() >= shortest_line)
}

pub fn circle(centre: Place, radius: F64) -> List<Stroke> { joined(arc(centre, radius, 0.0, tau)) }

// A chord that spans the angle `a` sags by about `radius * a * a / 8`, which gives the pieces.
fn arc(centre: Place, radius: F64, start: F64, turn: F64) -> List<Place> {
  pieces = 1 + nearest((turn.abs() * (radius / (8.0 * max_sag)).sqrt()).floor())
  List.filled_by(pieces + 1, at => {
    angle = start + turn * F64(at) / F64(pieces)
    Place { x: centre.x + radius * angle.cos(), y: centre.y + radius * angle.sin() }
  })
}

fn joined(corners: [Place]) -> List<Stroke> {
  List.filled_by(corners.size - 1, at => Stroke { from: corners[at], to: corners[at + 1] })
}
