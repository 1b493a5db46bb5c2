// Exact plane geometry, in whole millimetres. x runs to the right, and y from the front of the
// church to the back.
part proofs/geometry

pub data Point { x: Int, y: Int }

// A straight line between two points, which may be the same point.
pub data Edge { from: Point, to: Point }

pub data Rect { left: Int, right: Int, front: Int, back: Int }

pub fn Rect.around(points: [Point]) -> Rect {
  require not points.is_empty()
  claim every point in points {
    result.left <= point.x <= result.right and result.front <= point.y <= result.back
  }

  var rect = Rect { left: points[0].x, right: points[0].x, front: points[0].y, back: points[0].y }
  for point in points {
    rect.left = min(rect.left, point.x)
    rect.right = max(rect.right, point.x)
    rect.front = min(rect.front, point.y)
    rect.back = max(rect.back, point.y)
  }

  rect
}

pub fn Rect.width(self) -> Int { @right - @left }
pub fn Rect.depth(self) -> Int { @back - @front }

pub fn Rect.grown(self, margin: Int) -> Rect {
  Rect {
    left: @left - margin,
    right: @right + margin,
    front: @front - margin,
    back: @back + margin,
  }
}

// Rectangles that only touch don't overlap.
pub fn Rect.overlaps(self, other: Rect) -> Bool {
  @left < other.right and other.left < @right and @front < other.back and other.front < @back
}

// Whether the whole edge is at least `distance` from the rectangle. At a distance of 0 it may
// touch the rectangle, but not enter it.
//
// Two convex figures are that far apart exactly when some direction shows such a gap between them,
// and the widest gap is along an axis, square to the edge, or straight out from one of its ends.
pub fn Edge.is_clear_of(self, rect: Rect, distance: Int) -> Bool {
  claim if result and distance >= 0 { are_apart(self, rect, distance) }

  across = Point { x: @to.y - @from.y, y: @from.x - @to.x }

  has_gap_along_an_axis(self, rect, distance)
    or has_gap(self, rect, distance, across)
    or has_gap(self, rect, distance, Point { x: -across.x, y: -across.y })
    or has_gap(self, rect, distance, shortest_vector(@from, rect))
    or has_gap(self, rect, distance, shortest_vector(@to, rect))
}

// No point of the edge is less than `distance` from any point of the rectangle, or is inside it.
// The second part is all that's left at a distance of 0, which is an aisle's.
pub spec fn are_apart(edge: Edge, rect: Rect, distance: Int) -> Bool {
  every pair: PointPair {
    if pair.lies_on(rect) {
      pair.is_apart(edge, distance) and not pair.meets_inside(edge, rect)
    }
  }
}

// Some point of the edge is at most `distance` from this one.
pub spec fn comes_within(edge: Edge, point: Point, distance: Int) -> Bool {
  any pair: PointPair { pair.lies_at(point) and pair.is_near(edge, distance) }
}

// The point that's `along / parts` of the way along an edge, and the point (x / parts, y / parts).
// These are fractions so that the claim also covers the points between whole millimetres.
spec data PointPair { parts: Int, along: Int, x: Int, y: Int }

spec fn PointPair.lies_on(self, rect: Rect) -> Bool {
  0 <= @along <= @parts
    and @parts * rect.left <= @x <= @parts * rect.right
    and @parts * rect.front <= @y <= @parts * rect.back
}

spec fn PointPair.lies_at(self, point: Point) -> Bool {
  @parts > 0 and 0 <= @along <= @parts and @x == @parts * point.x and @y == @parts * point.y
}

spec fn PointPair.is_near(self, edge: Edge, distance: Int) -> Bool {
  @dx(edge) * @dx(edge) + @dy(edge) * @dy(edge) <= (@parts * distance) * (@parts * distance)
}

spec fn PointPair.is_apart(self, edge: Edge, distance: Int) -> Bool {
  @dx(edge) * @dx(edge) + @dy(edge) * @dy(edge) >= (@parts * distance) * (@parts * distance)
}

spec fn PointPair.meets_inside(self, edge: Edge, rect: Rect) -> Bool {
  @dx(edge) == 0
    and @dy(edge) == 0
    and @parts * rect.left < @x < @parts * rect.right
    and @parts * rect.front < @y < @parts * rect.back
}

spec fn PointPair.dx(self, edge: Edge) -> Int {
  @x - (@parts - @along) * edge.from.x - @along * edge.to.x
}

spec fn PointPair.dy(self, edge: Edge) -> Int {
  @y - (@parts - @along) * edge.from.y - @along * edge.to.y
}

fn has_gap_along_an_axis(edge: Edge, rect: Rect, distance: Int) -> Bool {
  claim if result and distance >= 0 { are_apart(edge, rect, distance) }

  proof axis_gap_keeps_apart(edge, rect, distance)
  max(edge.from.y, edge.to.y) + distance <= rect.front
    or rect.back + distance <= min(edge.from.y, edge.to.y)
    or max(edge.from.x, edge.to.x) + distance <= rect.left
    or rect.right + distance <= min(edge.from.x, edge.to.x)
}

fn shortest_vector(from: Point, rect: Rect) -> Point {
  Point {
    x: max(rect.left, min(from.x, rect.right)) - from.x,
    y: max(rect.front, min(from.y, rect.back)) - from.y,
  }
}

// Whether the rectangle begins at least `distance` after the edge ends, looking along `direction`.
fn has_gap(edge: Edge, rect: Rect, distance: Int, direction: Point) -> Bool {
  claim if result and distance >= 0 { are_apart(edge, rect, distance) }

  proof gap_keeps_apart(edge, rect, distance, direction.x, direction.y)
  nearest_corner = Point {
    x: if direction.x >= 0 { rect.left } else { rect.right },
    y: if direction.y >= 0 { rect.front } else { rect.back },
  }

  // The gap is scaled by the direction's length, so comparing squares avoids a square root.
  gap = dot(direction, nearest_corner) - max(dot(direction, edge.from), dot(direction, edge.to))
  scale = dot(direction, direction)
  scale > 0 and gap >= 0 and i128(gap) * gap >= i128(distance) * distance * scale
}

fn vector(from: Point, to: Point) -> Point { Point { x: to.x - from.x, y: to.y - from.y } }

fn dot(a: Point, b: Point) -> Int { a.x * b.x + a.y * b.y }

// Whether the edge's nearest point is at most `distance` from this one.
pub fn Edge.is_near(self, point: Point, distance: Int) -> Bool {
  claim if result { comes_within(self, point, distance) }

  // The nearest point is `along / parts` of the way along, so all lengths are scaled by `parts`.
  (run, offset) = (vector(@from, @to), vector(@from, point))
  parts = max(dot(run, run), 1)
  along = dot(offset, run).clamp(0, parts)
  (dx, dy) = (parts * offset.x - along * run.x, parts * offset.y - along * run.y)
  reach = parts * distance

  spec nearest = PointPair { parts, along, x: parts * point.x, y: parts * point.y }
  prove nearest.lies_at(point) and nearest.dx(self) == dx and nearest.dy(self) == dy
  prove nearest.is_near(self, distance) == (dx * dx + dy * dy <= reach * reach)
  i128(dx) * dx + i128(dy) * dy <= i128(reach) * reach
}

pub fn Edge.is_shorter_than(self, length: Int) -> Bool {
  run = vector(@from, @to)
  dot(run, run) < length * length
}

// Whether the point is less than `distance` from the endless line through the edge.
pub fn Edge.passes_within(self, point: Point, distance: Int) -> Bool {
  run = vector(@from, @to)
  scaled = dot(Point { x: run.y, y: -run.x }, vector(@from, point))
  i128(scaled) * scaled < i128(distance) * distance * dot(run, run)
}

// Whether the two edges have any point in common.
pub fn Edge.meets(self, other: Edge) -> Bool {
  @side_of(other.from) * @side_of(other.to) <= 0
    and other.side_of(@from) * other.side_of(@to) <= 0
    and @bounds().grown(1).overlaps(other.bounds())
}

// Whether each edge has its ends on opposite sides of the other.
pub fn Edge.crosses(self, other: Edge) -> Bool {
  claim if result { share_a_point(self, other) }

  proof opposite_sides_cross(self, other)
  @side_of(other.from) * @side_of(other.to) < 0 and other.side_of(@from) * other.side_of(@to) < 0
}

pub spec fn share_a_point(edge: Edge, other: Edge) -> Bool {
  any crossing: Crossing { crossing.is_of(edge, other) }
}

// The points that are `first / parts` of the way along one edge, and `second / parts` along
// another.
spec data Crossing { parts: Int, first: Int, second: Int }

spec fn Crossing.is_of(self, a: Edge, b: Edge) -> Bool {
  0 < @first < @parts
    and 0 < @second < @parts
    and @parts * (b.from.x - a.from.x)
      == @first * (a.to.x - a.from.x) - @second * (b.to.x - b.from.x)
    and @parts * (b.from.y - a.from.y)
      == @first * (a.to.y - a.from.y) - @second * (b.to.y - b.from.y)
}

// This is 1 on one side of the edge's line, -1 on the other, and 0 on the line.
pub fn Edge.side_of(self, point: Point) -> Int {
  ((@to.x - @from.x) * (point.y - @from.y) - (@to.y - @from.y) * (point.x - @from.x)).sign()
}

pub fn Edge.bounds(self) -> Rect { Rect.around([@from, @to]) }

// The corners of the smallest convex polygon that holds these points, in order around it.
pub fn convex_hull(points: [Point]) -> List<Point> {
  sorted = points.sorted_by(point => (point.x, point.y))
  half_hull(sorted) + half_hull(sorted.reversed())
}

// One side of the hull, from the first point to just before the last.
fn half_hull(sorted: [Point]) -> List<Point> {
  var corners = List<Point>()
  for point in sorted {
    while corners.last_items(2) is [from, to] and Edge { from, to }.side_of(point) <= 0 {
      _ = corners.pop()
    }

    corners.push(point)
  }

  _ = corners.pop()
  corners
}
