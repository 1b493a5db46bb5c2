// A tape measure for the tests. It uses textbook formulas in floating point, and none of the
// program's own geometry.
import ./geometry { Point, Rect }
import ./room { Room }
import ./shape { Shape }

// The first three rules of NOTES.md, for one pew.
pub fn is_allowed(pew: Rect, room: Room) -> Bool {
  legroom = Rect { ..pew, front: pew.front - room.legroom, back: pew.front }
  keeps_away(pew, room.outline, room.wall_clearance, inside: true)
    and keeps_away(legroom, room.outline, 0, inside: true)
    and room.features.all(feature => {
      keeps_away(pew, feature.shape, feature.clearance)
        and (feature.kind is :aisle | :exit or keeps_away(legroom, feature.shape, 0))
    })
}

fn keeps_away(rect: Rect, shape: Shape, clearance: Int, inside: Bool = false) -> Bool {
  winds_around(shape, rect) == inside and shape.edges.all(edge => {
    not enters(edge.from, edge.to, rect)
      and reaches(edge_to_rect(edge.from, edge.to, rect), shape.radius + clearance)
  })
}

// Seen from inside a polygon, its edges add up to a full turn. From outside, they cancel.
fn winds_around(shape: Shape, rect: Rect) -> Bool {
  (x, y) = (F64(rect.left + rect.right) / 2.0, F64(rect.front + rect.back) / 2.0)
  var angle = 0.0
  for edge in shape.edges {
    (ax, ay) = (F64(edge.from.x) - x, F64(edge.from.y) - y)
    (bx, by) = (F64(edge.to.x) - x, F64(edge.to.y) - y)
    angle += (ax * by - ay * bx).atan2(ax * bx + ay * by)
  }

  angle.abs() > 3.0
}

// Whether a measured length is at least `distance`, allowing for a float's rounding.
pub fn reaches(measured: F64, distance: Int) -> Bool { measured >= F64(distance) - 1e-7 }

pub fn edge_to_rect(from: Point, to: Point, rect: Rect) -> F64 {
  if enters(from, to, rect) { return 0.0 }
  corners = [
    Point { x: rect.left, y: rect.front },
    Point { x: rect.right, y: rect.front },
    Point { x: rect.right, y: rect.back },
    Point { x: rect.left, y: rect.back },
  ]

  var nearest = F64.infinity()
  for at, corner in corners {
    next = corners[(at + 1) % 4]
    nearest = min(nearest, point_to_edge(corner, from, to))
    nearest = min(nearest, min(point_to_edge(from, corner, next), point_to_edge(to, corner, next)))
  }

  nearest
}

fn point_to_edge(point: Point, from: Point, to: Point) -> F64 {
  (dx, dy) = (F64(to.x - from.x), F64(to.y - from.y))
  (px, py) = (F64(point.x - from.x), F64(point.y - from.y))
  along = if from == to { 0.0 } else { ((px * dx + py * dy) / (dx * dx + dy * dy)).clamp(0.0, 1.0) }
  (px - along * dx).hypot(py - along * dy)
}

// Clips the edge to the inside of the rectangle, and says whether any of it is left.
fn enters(from: Point, to: Point, rect: Rect) -> Bool {
  var first = 0.0, last = 1.0
  axes = [(from.x, to.x, rect.left, rect.right), (from.y, to.y, rect.front, rect.back)]
  for (start, end, low, high) in axes {
    if start == end {
      if not (low < start < high) { return false }
    } else {
      (a, b) = (F64(low - start) / F64(end - start), F64(high - start) / F64(end - start))
      first = max(first, min(a, b))
      last = min(last, max(a, b))
    }
  }

  first < last
}
