// A tape measure for the tests. It uses textbook formulas in floating point, and none of the
// program's own geometry.
import ./geometry { Point, Rect }
import ./room { Room }
import ./shape { Shape }

// A polygon, a line or a point, and everything within `radius` of it.
pub data Figure { corners: List<Point>, radius: Int = 0 }

// Something that pews keep `clearance` from. Feet can't go in it either, if it's solid.
pub data Hazard { figure: Figure, clearance: Int, is_solid: Bool }

pub data Floor { outline: Figure, wall_clearance: Int, legroom: Int, hazards: List<Hazard> }

// The first three rules of NOTES.md, for one pew.
pub fn Floor.allows(self, pew: Rect) -> Bool {
  keeps_away(pew, @outline, @wall_clearance, inside: true)
    and @hazards.all(hazard => keeps_away(pew, hazard.figure, hazard.clearance))
    and @is_open(Rect { ..pew, front: pew.front - @legroom, back: pew.front })
}

pub fn Floor.is_open(self, rect: Rect) -> Bool {
  keeps_away(rect, @outline, 0, inside: true)
    and @hazards.all(hazard => not hazard.is_solid or keeps_away(rect, hazard.figure, 0))
}

// Rule 9 of NOTES.md.
pub fn Floor.allows_doorway(self, doorway: Figure) -> Bool {
  [from, to] = doorway.corners else panic("a doorway has two ends")
  reaches(F64(to.x - from.x).hypot(F64(to.y - from.y)), 200)
    and doorway.corners.all(end => distance_outside(end, @outline.corners) <= 25.0 + 1e-9)
}

// A wheelchair space is on open floor, and keeps rule 10 of NOTES.md.
pub fn Floor.allows_wheelchair(self, space: Rect) -> Bool {
  @is_open(space)
    and @hazards.all(
      hazard => hazard.is_solid or keeps_away(space, hazard.figure, hazard.clearance)
    )
}

// Whether the figures overlap, or come within 25 mm of each other.
pub fn meet(a: Figure, b: Figure) -> Bool {
  nearest = min(distance_to(a.corners, b.corners), distance_to(b.corners, a.corners))
  nearest <= F64(a.radius + b.radius + 25) + 1e-9
}

// The least distance between two parallel lines that hold the polygon. They run the same way as a
// line through some two of its corners, so this tries them all.
pub fn least_width(corners: [Point]) -> F64 {
  var least = F64.infinity()
  for at, from in corners {
    for to in corners[..at] {
      angle = F64(to.y - from.y).atan2(F64(to.x - from.x))
      heights = corners.map(corner => F64(corner.y) * angle.cos() - F64(corner.x) * angle.sin())
      least = min(least, (heights.max() else 0.0) - (heights.min() else 0.0))
    }
  }

  least
}

// How near the first polygon's corners come to the second polygon, or 0 if their edges cross.
fn distance_to(border: [Point], corners: [Point]) -> F64 {
  var nearest = F64.infinity()
  for at, from in border {
    to = border[(at + 1) % border.size]
    nearest = min(nearest, distance_outside(from, corners))
    for other, start in corners {
      if cross(from, to, start, corners[(other + 1) % corners.size]) { return 0.0 }
    }
  }

  nearest
}

// Solves for where the two lines cross, and says whether that's on both edges.
fn cross(from: Point, to: Point, start: Point, end: Point) -> Bool {
  (ax, ay) = (F64(to.x - from.x), F64(to.y - from.y))
  (bx, by) = (F64(end.x - start.x), F64(end.y - start.y))
  (dx, dy) = (F64(start.x - from.x), F64(start.y - from.y))
  area = ax * by - ay * bx
  area != 0.0
    and 0.0 <= (dx * by - dy * bx) / area <= 1.0
    and 0.0 <= (dx * ay - dy * ax) / area <= 1.0
}

fn distance_outside(point: Point, corners: [Point]) -> F64 {
  Figure { corners }.distance_from(F64(point.x), F64(point.y))
}

// This is 0 or less inside the figure.
pub fn Figure.distance_from(self, x: F64, y: F64) -> F64 {
  if winds_around(@corners, x, y) { return 0.0 }

  var nearest = F64.infinity()
  for at, from in @corners {
    nearest = min(nearest, distance_from(x, y, from, @corners[(at + 1) % @corners.size]))
  }

  nearest - F64(@radius)
}

pub fn is_allowed(pew: Rect, room: Room) -> Bool {
  Floor {
    outline: figure_of(room.outline),
    wall_clearance: room.wall_clearance,
    legroom: room.legroom,
    hazards: room.features.map(feature => Hazard {
      figure: figure_of(feature.shape),
      clearance: feature.clearance,
      is_solid: feature.kind is not :aisle | :exit,
    }),
  }.allows(pew)
}

fn figure_of(shape: Shape) -> Figure {
  Figure { corners: shape.edges.map(edge => edge.from), radius: shape.radius }
}

pub fn keeps_away(rect: Rect, figure: Figure, clearance: Int, inside: Bool = false) -> Bool {
  for at, from in figure.corners {
    to = figure.corners[(at + 1) % figure.corners.size]
    if enters(from, to, rect) { return false }
    if not reaches(edge_to_rect(from, to, rect), figure.radius + clearance) { return false }
  }

  (x, y) = (F64(rect.left + rect.right) / 2.0, F64(rect.front + rect.back) / 2.0)
  winds_around(figure.corners, x, y) == inside
}

// Seen from inside a polygon, its edges add up to a full turn. From outside, they cancel.
fn winds_around(corners: [Point], x: F64, y: F64) -> Bool {
  var angle = 0.0
  for at, from in corners {
    to = corners[(at + 1) % corners.size]
    (ax, ay) = (F64(from.x) - x, F64(from.y) - y)
    (bx, by) = (F64(to.x) - x, F64(to.y) - y)
    angle += (ax * by - ay * bx).atan2(ax * bx + ay * by)
  }

  angle.abs() > 3.0
}

// Whether a measured length is at least `distance`, allowing for a float's rounding.
pub fn reaches(measured: F64, distance: Int) -> Bool { measured >= F64(distance) - 1e-7 }

pub fn edge_to_rect(from: Point, to: Point, rect: Rect) -> F64 {
  if enters(from, to, rect) { return 0.0 }
  corners = [
    Point { x: rect.left, y: rect.front },
    Point { x: rect.right, y: rect.front },
    Point { x: rect.right, y: rect.back },
    Point { x: rect.left, y: rect.back },
  ]

  var nearest = F64.infinity()
  for at, corner in corners {
    next = corners[(at + 1) % 4]
    nearest = min(nearest, point_to_edge(corner, from, to))
    nearest = min(nearest, min(point_to_edge(from, corner, next), point_to_edge(to, corner, next)))
  }

  nearest
}

fn point_to_edge(point: Point, from: Point, to: Point) -> F64 {
  distance_from(F64(point.x), F64(point.y), from, to)
}

pub fn distance_from(x: F64, y: F64, from: Point, to: Point) -> F64 {
  (dx, dy) = (F64(to.x - from.x), F64(to.y - from.y))
  (px, py) = (x - F64(from.x), y - F64(from.y))
  along = if from == to { 0.0 } else { ((px * dx + py * dy) / (dx * dx + dy * dy)).clamp(0.0, 1.0) }
  (px - along * dx).hypot(py - along * dy)
}

// Clips the edge to the inside of the rectangle, and says whether any of it is left.
fn enters(from: Point, to: Point, rect: Rect) -> Bool {
  var first = 0.0, last = 1.0
  axes = [(from.x, to.x, rect.left, rect.right), (from.y, to.y, rect.front, rect.back)]
  for (start, end, low, high) in axes {
    if start == end {
      if not (low < start < high) { return false }
    } else {
      (a, b) = (F64(low - start) / F64(end - start), F64(high - start) / F64(end - start))
      first = max(first, min(a, b))
      last = min(last, max(a, b))
    }
  }

  first < last
}
