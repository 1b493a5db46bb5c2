part of geometry

// A gap along an axis is one in the direction (0, 1), (0, -1), (1, 0) or (-1, 0).
pub proof fn axis_gap_keeps_apart(edge: Edge, rect: Rect, distance: Int) {
  claim if distance >= 0 and max(edge.from.y, edge.to.y) + distance <= rect.front {
    are_apart(edge, rect, distance)
  } by {
    gap_keeps_apart(edge, rect, distance, 0, 1)
  }

  claim if distance >= 0 and rect.back + distance <= min(edge.from.y, edge.to.y) {
    are_apart(edge, rect, distance)
  } by {
    prove shows_gap(edge, rect, distance, 0, -1)
  }

  claim if distance >= 0 and max(edge.from.x, edge.to.x) + distance <= rect.left {
    are_apart(edge, rect, distance)
  } by {
    prove shows_gap(edge, rect, distance, 1, 0)
  }

  claim if distance >= 0 and rect.right + distance <= min(edge.from.x, edge.to.x) {
    are_apart(edge, rect, distance)
  } by {
    prove shows_gap(edge, rect, distance, -1, 0)
  }
}

// A gap in any one direction keeps every pair of points apart.
proof fn gap_keeps_apart(edge: Edge, rect: Rect, distance: Int, nx: Int, ny: Int) {
  claim if distance >= 0 and shows_gap(edge, rect, distance, nx, ny) {
    are_apart(edge, rect, distance)
  }

  if distance >= 0 and shows_gap(edge, rect, distance, nx, ny) {
    prove every pair: PointPair {
      if pair.lies_on(rect) {
        pair.is_apart(edge, distance) and not pair.meets_inside(edge, rect)
      }
    } by {
      gap_keeps_pair_outside(edge, rect, distance, nx, ny, pair)
      gap_keeps_pair_apart(edge, rect, distance, nx, ny, pair)
    }
  }
}

proof fn gap_keeps_pair_apart(
  edge: Edge,
  rect: Rect,
  distance: Int,
  nx: Int,
  ny: Int,
  pair: PointPair,
) {
  require distance >= 0, pair.lies_on(rect)
  claim if shows_gap(edge, rect, distance, nx, ny) { pair.is_apart(edge, distance) }

  if shows_gap(edge, rect, distance, nx, ny) {
    (parts, along) = (pair.parts, pair.along)
    gap = rect_start(rect, nx, ny) - edge_end(edge, nx, ny)

    // The rectangle's nearest side is its left or its right, by the direction's sign.
    if nx >= 0 {
      mul_monotonic(parts * rect.left, pair.x, nx)
    } else {
      mul_monotonic(pair.x, parts * rect.right, -nx)
    }

    // The same goes for its front and back.
    if ny >= 0 {
      mul_monotonic(parts * rect.front, pair.y, ny)
    } else {
      mul_monotonic(pair.y, parts * rect.back, -ny)
    }

    // Measured along the direction, the two points are at least the gap apart.
    prove nx * pair.dx(edge) + ny * pair.dy(edge) >= parts * gap
    longer_than_shadow(pair.dx(edge), pair.dy(edge), nx, ny, parts * gap, parts * distance)
  }
}

// A point inside the rectangle is beyond its start, and no point of the edge is.
proof fn gap_keeps_pair_outside(
  edge: Edge,
  rect: Rect,
  distance: Int,
  nx: Int,
  ny: Int,
  pair: PointPair,
) {
  require pair.lies_on(rect)
  claim if shows_gap(edge, rect, distance, nx, ny) { not pair.meets_inside(edge, rect) }

  if shows_gap(edge, rect, distance, nx, ny) and pair.meets_inside(edge, rect) {
    prove nx != 0 or ny != 0
    prove nx * pair.x + ny * pair.y > pair.parts * rect_start(rect, nx, ny)
    prove nx * pair.x + ny * pair.y <= pair.parts * edge_end(edge, nx, ny)
  }
}

// A line is at least as long as its shadow in any direction: the Cauchy-Schwarz inequality.
proof fn longer_than_shadow(dx: Int, dy: Int, nx: Int, ny: Int, shadow: Int, length: Int) {
  require nx * nx + ny * ny > 0, nx * dx + ny * dy >= shadow >= 0
  require shadow * shadow >= length * length * (nx * nx + ny * ny)
  claim dx * dx + dy * dy >= length * length

  (ahead, aside) = (nx * dx + ny * dy, nx * dy - ny * dx)

  // This is Pythagoras, scaled by the direction's length.
  prove (dx * dx + dy * dy) * (nx * nx + ny * ny) == ahead * ahead + aside * aside
  prove ahead * ahead >= shadow * shadow
  prove aside * aside >= 0
}

// This is `has_gap` in exact arithmetic, for the direction (nx, ny).
spec fn shows_gap(edge: Edge, rect: Rect, distance: Int, nx: Int, ny: Int) -> Bool {
  (gap, scale) = (rect_start(rect, nx, ny) - edge_end(edge, nx, ny), nx * nx + ny * ny)
  scale > 0 and gap >= 0 and gap * gap >= distance * distance * scale
}

spec fn rect_start(rect: Rect, nx: Int, ny: Int) -> Int {
  (if nx >= 0 { nx * rect.left } else { nx * rect.right })
    + (if ny >= 0 { ny * rect.front } else { ny * rect.back })
}

spec fn edge_end(edge: Edge, nx: Int, ny: Int) -> Int {
  max(nx * edge.from.x + ny * edge.from.y, nx * edge.to.x + ny * edge.to.y)
}

// This is `are_apart` for just one point of the edge, and any size of fraction.
pub proof fn point_stays_outside(edge: Edge, rect: Rect, distance: Int, parts: Int, along: Int) {
  require are_apart(edge, rect, distance), 0 <= along <= parts
  claim not (parts * rect.left
      < (parts - along) * edge.from.x + along * edge.to.x
      < parts * rect.right
    and parts * rect.front < (parts - along) * edge.from.y + along * edge.to.y < parts * rect.back)

  pair = PointPair {
    parts,
    along,
    x: (parts - along) * edge.from.x + along * edge.to.x,
    y: (parts - along) * edge.from.y + along * edge.to.y,
  }

  prove not (pair.lies_on(rect) and pair.meets_inside(edge, rect))
}

// Cramer's rule gives the crossing, from how far each end is to the side of the other edge.
proof fn opposite_sides_cross(a: Edge, b: Edge) {
  claim if straddles(a, b) and straddles(b, a) { share_a_point(a, b) }

  if straddles(a, b) and straddles(b, a) {
    (first, second) = (sideways(b, a.from), -sideways(a, b.from))
    parts = first - sideways(b, a.to)
    if parts > 0 {
      prove Crossing { parts, first, second }.is_of(a, b)
    } else {
      prove Crossing { parts: -parts, first: -first, second: -second }.is_of(a, b)
    }
  }
}

spec fn straddles(edge: Edge, other: Edge) -> Bool {
  (from, to) = (sideways(other, edge.from), sideways(other, edge.to))
  from < 0 < to or to < 0 < from
}

spec fn sideways(edge: Edge, point: Point) -> Int {
  (edge.to.x - edge.from.x) * (point.y - edge.from.y)
    - (edge.to.y - edge.from.y) * (point.x - edge.from.x)
}
