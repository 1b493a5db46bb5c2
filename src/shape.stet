// The figures that a floor is drawn with.
part proofs/shape

import ./geometry { Edge, Point, Rect }

// A polygon and everything within `radius` of it. A circle has one corner, and a doorway has two.
pub type Shape {
  pub readonly edges: List<Edge>,
  pub readonly radius: Int,
  pub readonly bounds: Rect,
}
  claim @radius >= 0
  claim is_closed_loop(@edges)
  claim every edge in @edges {
    is_within(edge.from, @bounds, @radius) and is_within(edge.to, @bounds, @radius)
  }

spec fn is_closed_loop(edges: [Edge]) -> Bool {
  edges.size > 0
    and edges[edges.size - 1].to == edges[0].from
    and every at in 1..edges.size { edges[at - 1].to == edges[at].from }
}

spec fn is_within(point: Point, bounds: Rect, margin: Int) -> Bool {
  bounds.left + margin <= point.x <= bounds.right - margin
    and bounds.front + margin <= point.y <= bounds.back - margin
}

pub fn Shape.new(corners: [Point], radius: Int = 0) -> Shape {
  require not corners.is_empty(), radius >= 0
  claim result.joins(corners) and result.radius == radius

  edges = List.filled_by(corners.size, at => Edge {
    from: corners[at],
    to: corners[(at + 1) % corners.size],
  })

  Shape { edges, radius, bounds: Rect.around(corners).grown(radius) }
}

// The edges go from each of these corners to the next, and then back to the first.
pub spec fn Shape.joins(self, corners: [Point]) -> Bool {
  @edges.size == corners.size and every at in 0..corners.size {
    @edges[at].from == corners[at]
      and @edges[at].to == corners[if at + 1 < corners.size { at + 1 } else { 0 }]
  }
}

pub fn Shape.of_rect(rect: Rect) -> Shape {
  Shape([
    Point { x: rect.left, y: rect.front },
    Point { x: rect.right, y: rect.front },
    Point { x: rect.right, y: rect.back },
    Point { x: rect.left, y: rect.back },
  ])
}

// Whether the rectangle is outside the shape, and at least `clearance` from it.
pub fn Shape.is_clear_of(self, rect: Rect, clearance: Int) -> Bool {
  claim if result and clearance >= 0 { @keeps_away(rect, clearance) and @has_none_of(rect) }

  proof nothing_is_beyond_the_bounds(self, rect)
  proof middle_speaks_for_all(self, rect, clearance)

  prove every edge in @edges {
    if clearance >= 0 and not @bounds.grown(clearance).overlaps(rect) {
      geometry.are_apart(edge, rect, @radius + clearance)
    }
  } by {
    geometry.axis_gap_keeps_apart(edge, rect, @radius + clearance)
  }

  not @bounds.grown(clearance).overlaps(rect)
    or (@edges_are_clear_of(rect, clearance) and not @has_middle_of(rect))
}

// Whether the rectangle is inside the polygon, and at least `clearance` from its edges.
pub fn Shape.surrounds(self, rect: Rect, clearance: Int) -> Bool {
  claim if result and clearance >= 0 { @keeps_away(rect, clearance) and @has_all_of(rect) }

  proof middle_speaks_for_all(self, rect, clearance)

  @edges_are_clear_of(rect, clearance) and @has_middle_of(rect)
}

// Whether the point is inside the polygon, whatever its radius.
pub fn Shape.has_inside(self, point: Point) -> Bool { @has_middle_of(Rect.around([point])) }

// Whether the point is inside the shape, or at most `margin` outside it.
pub fn Shape.is_near(self, point: Point, margin: Int) -> Bool {
  claim if result { @comes_within(point, margin) }

  proof same_fraction(@edges, Spot { x: point.x, y: point.y, parts: 1 }, 2)

  @has_inside(point) or @edges.any(edge => edge.is_near(point, @radius + margin))
}

// Whether the shapes overlap, or come within `margin` of each other in a straight line. Unless
// their edges cross, a corner of one is as near to the other as anything is.
pub fn Shape.meets(self, other: Shape, margin: Size) -> Bool {
  claim if result { @reaches(other, margin) }

  @bounds.grown(margin + 1).overlaps(other.bounds)
    and (@edges.any(edge => other.is_near(edge.from, @radius + margin))
      or other.edges.any(edge => @is_near(edge.from, other.radius + margin))
      or @edges.any(edge => other.edges.any(theirs => edge.crosses(theirs))))
}

// Some point of this shape is in the other, or at most `margin` from it.
pub spec fn Shape.reaches(self, other: Shape, margin: Int) -> Bool {
  any edge in @edges { other.comes_within(edge.from, @radius + margin) }
    or any edge in other.edges { @comes_within(edge.from, other.radius + margin) }
    or any edge in @edges {
      any theirs in other.edges { geometry.share_a_point(edge, theirs) }
    }
}

// No part of the shape's border is inside the rectangle, or less than `clearance` from it.
pub spec fn Shape.keeps_away(self, rect: Rect, clearance: Int) -> Bool {
  every edge in @edges { geometry.are_apart(edge, rect, @radius + clearance) }
}

pub spec fn Shape.has_all_of(self, rect: Rect) -> Bool {
  every spot: Spot {
    if spot.is_inside(rect) { encloses(@edges, spot) }
  }
}

pub spec fn Shape.has_none_of(self, rect: Rect) -> Bool {
  every spot: Spot {
    if spot.is_inside(rect) { not encloses(@edges, spot) }
  }
}

// The point is inside the polygon, or at most `margin` from the shape's border.
pub spec fn Shape.comes_within(self, point: Point, margin: Int) -> Bool {
  encloses(@edges, Spot { x: point.x, y: point.y, parts: 1 })
    or any edge in @edges { geometry.comes_within(edge, point, @radius + margin) }
}

// The point (x / parts, y / parts), which may lie between whole millimetres.
spec data Spot { x: Int, y: Int, parts: Int }

spec fn Spot.is_inside(self, rect: Rect) -> Bool {
  @parts > 0
    and @parts * rect.left < @x < @parts * rect.right
    and @parts * rect.front < @y < @parts * rect.back
}

// A ray to the right from a point inside a polygon crosses an odd number of its edges.
spec fn encloses(edges: [Edge], spot: Spot) -> Bool {
  edges.count(edge => spot.ray_crosses(edge)) % 2 == 1
}

spec fn Spot.ray_crosses(self, edge: Edge) -> Bool {
  crosses_x_axis(
    @parts * edge.from.x - @x,
    @parts * edge.from.y - @y,
    @parts * edge.to.x - @x,
    @parts * edge.to.y - @y,
  )
}

// Whether the line from p to q crosses the x axis to the right of 0.
spec fn crosses_x_axis(px: Int, py: Int, qx: Int, qy: Int) -> Bool {
  (py <= 0 < qy and px * qy > py * qx) or (qy <= 0 < py and px * qy < py * qx)
}

fn Shape.edges_are_clear_of(self, rect: Rect, clearance: Int) -> Bool {
  @edges.all(edge => edge.is_clear_of(rect, @radius + clearance))
}

// The drawing is doubled here, so that the rectangle's middle is a whole number.
fn Shape.has_middle_of(self, rect: Rect) -> Bool {
  claim result == encloses(@edges, middle_of(rect))

  middle = Point { x: rect.left + rect.right, y: rect.front + rect.back }
  crossings = @edges.count(edge => {
    (from, to) = (doubled(edge.from), doubled(edge.to))
    (from.y > middle.y) != (to.y > middle.y)
      and Edge { from, to }.side_of(middle) == (to.y - from.y).sign()
  })

  crossings % 2 == 1
}

fn doubled(point: Point) -> Point { Point { x: 2 * point.x, y: 2 * point.y } }

// Whether the edges go once around some area, without crossing or touching each other.
pub fn Shape.is_simple_polygon(self) -> Bool {
  last = @edges.size - 1
  for at, edge in @edges {
    for earlier in 0..at {
      are_neighbours = earlier == at - 1 or (earlier == 0 and at == last)
      if not are_neighbours and edge.meets(@edges[earlier]) { return false }
    }
  }

  @edges.any(edge => @edges[0].side_of(edge.to) != 0)
}

// Whether the polygon fits between two parallel lines that are less than `width` apart. Where such
// lines are closest, one of them lies along an edge of the convex hull.
pub fn Shape.is_narrower_than(self, width: Int) -> Bool {
  hull = geometry.convex_hull(@edges.map(edge => edge.from))
  Shape(hull).edges.any(edge => hull.all(corner => edge.passes_within(corner, width)))
}
