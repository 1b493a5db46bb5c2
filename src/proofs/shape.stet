// Why one ray, from a rectangle's middle, is enough: if no edge enters the rectangle, rays from any
// two of its points cross the polygon equally often, give or take an even number.
part of shape

spec fn middle_of(rect: Rect) -> Spot {
  Spot { x: rect.left + rect.right, y: rect.front + rect.back, parts: 2 }
}

proof fn middle_speaks_for_all(shape: Shape, rect: Rect, clearance: Int) {
  claim every spot: Spot {
    if shape.keeps_away(rect, clearance) and spot.is_inside(rect) {
      encloses(shape.edges, spot) == encloses(shape.edges, middle_of(rect))
    }
  } by {
    middle_speaks_for(spot, shape, rect, clearance)
  }
}

proof fn middle_speaks_for(spot: Spot, shape: Shape, rect: Rect, clearance: Int) {
  require shape.keeps_away(rect, clearance), spot.is_inside(rect)
  claim encloses(shape.edges, spot) == encloses(shape.edges, middle_of(rect))

  // With a common denominator, go across from the spot and then up or down to the middle.
  (start, end) = (spot.times(2), middle_of(rect).times(spot.parts))
  turn = Spot { x: end.x, y: start.y, parts: start.parts }
  same_fraction(shape.edges, spot, 2)
  same_fraction(shape.edges, middle_of(rect), spot.parts)

  prove every edge in shape.edges { start.ray_crosses(edge) == turn.ray_crosses(edge) } by {
    step_across(edge, rect, shape.radius + clearance, start, turn)
  }

  prove every edge in shape.edges { tells_apart_at_band(edge, turn, end) } by {
    step_along(edge, rect, shape.radius + clearance, turn, end)
  }

  loop_leaves_band_as_often(shape.edges, turn, end)
}

proof fn nothing_is_beyond_the_bounds(shape: Shape, rect: Rect) {
  claim every spot: Spot {
    if not shape.bounds.overlaps(rect) and spot.is_inside(rect) { not encloses(shape.edges, spot) }
  } by {
    is_not_enclosed(spot, shape, rect)
  }
}

proof fn is_not_enclosed(spot: Spot, shape: Shape, rect: Rect) {
  require not shape.bounds.overlaps(rect), spot.is_inside(rect)
  claim not encloses(shape.edges, spot)

  behind = Spot { ..spot, y: spot.parts * shape.bounds.back }
  prove every edge in shape.edges { not behind.ray_crosses(edge) }
  if rect.right <= shape.bounds.left {
    prove every edge in shape.edges { tells_apart_at_band(edge, spot, behind) } by {
      prove spot.parts * edge.from.x > spot.x and spot.parts * edge.to.x > spot.x
      wholly_on_one_side(edge, spot)
      wholly_on_one_side(edge, behind)
    }

    loop_leaves_band_as_often(shape.edges, spot, behind)
  } else {
    prove every edge in shape.edges { not spot.ray_crosses(edge) } by {
      wholly_on_one_side(edge, spot)
    }
  }
}

spec fn Spot.times(self, factor: Int) -> Spot {
  Spot { x: @x * factor, y: @y * factor, parts: @parts * factor }
}

proof fn same_fraction(edges: [Edge], spot: Spot, factor: Int) {
  require factor > 0
  claim encloses(edges, spot.times(factor)) == encloses(edges, spot)

  prove every edge in edges {
    spot.times(factor).ray_crosses(edge) == spot.ray_crosses(edge)
  } by {
    scale_keeps_crossing(
      spot.parts * edge.from.x - spot.x,
      spot.parts * edge.from.y - spot.y,
      spot.parts * edge.to.x - spot.x,
      spot.parts * edge.to.y - spot.y,
      factor,
    )
  }
}

proof fn scale_keeps_crossing(px: Int, py: Int, qx: Int, qy: Int, factor: Int) {
  require factor > 0
  claim crosses_x_axis(factor * px, factor * py, factor * qx, factor * qy)
    == crosses_x_axis(px, py, qx, qy)
}

// The band is the floor that lies between the rays from two spots, one behind the other.
spec fn is_in_band(corner: Point, a: Spot, b: Spot) -> Bool {
  a.parts * corner.x > a.x and a.is_before(corner) != b.is_before(corner)
}

spec fn Spot.is_before(self, corner: Point) -> Bool { @y < @parts * corner.y }

// The edge crosses just one of the two rays exactly when it has just one end in their band.
spec fn tells_apart_at_band(edge: Edge, a: Spot, b: Spot) -> Bool {
  (a.ray_crosses(edge) != b.ray_crosses(edge))
    == (is_in_band(edge.from, a, b) != is_in_band(edge.to, a, b))
}

proof fn loop_leaves_band_as_often(edges: [Edge], a: Spot, b: Spot) {
  require is_closed_loop(edges), every edge in edges { tells_apart_at_band(edge, a, b) }
  claim encloses(edges, a) == encloses(edges, b)

  path_tracks_band(edges, a, b, edges.size)
}

proof fn path_tracks_band(edges: [Edge], a: Spot, b: Spot, count: Int) {
  require is_closed_loop(edges), every edge in edges { tells_apart_at_band(edge, a, b) }
  require 1 <= count <= edges.size
  claim (encloses(edges[..count], a) != encloses(edges[..count], b))
    == (is_in_band(edges[0].from, a, b) != is_in_band(edges[count - 1].to, a, b))

  if count > 1 { path_tracks_band(edges, a, b, count - 1) }
}

proof fn wholly_on_one_side(edge: Edge, spot: Spot) {
  claim if spot.parts * edge.from.x > spot.x and spot.parts * edge.to.x > spot.x {
    spot.ray_crosses(edge) == (spot.is_before(edge.from) != spot.is_before(edge.to))
  }

  claim if spot.parts * edge.from.x <= spot.x and spot.parts * edge.to.x <= spot.x {
    not spot.ray_crosses(edge)
  }
}

// An edge that crossed just one of two level rays would pass between the spots.
proof fn step_across(edge: Edge, rect: Rect, distance: Int, a: Spot, b: Spot) {
  require geometry.are_apart(edge, rect, distance), a.is_inside(rect), b.is_inside(rect)
  require a.parts == b.parts, a.y == b.y
  claim a.ray_crosses(edge) == b.ray_crosses(edge)

  if a.is_before(edge.from) != a.is_before(edge.to) {
    // The edge is level with the spots at (x / parts, y / parts).
    (rise, along) = ((edge.to.y - edge.from.y).abs(), (a.y - a.parts * edge.from.y).abs())
    parts = a.parts * rise
    x = (parts - along) * edge.from.x + along * edge.to.x
    y = (parts - along) * edge.from.y + along * edge.to.y

    // With that denominator, both spots are still inside the rectangle.
    prove y == rise * a.y
    stays_inside(a, rect, rise)  // the first spot
    stays_inside(b, rect, rise)
    geometry.point_stays_outside(edge, rect, distance, parts, along)

    // That point is outside the rectangle, so it's on the same side of both spots.
    prove (rise * a.x < x) == (rise * b.x < x)
    crosses_if_further_right(edge, a, rise, along)
    crosses_if_further_right(edge, b, rise, along)
  }
}

proof fn stays_inside(spot: Spot, rect: Rect, factor: Int) {
  require spot.is_inside(rect), factor > 0
  claim spot.parts * factor * rect.left < factor * spot.x < spot.parts * factor * rect.right
  claim spot.parts * factor * rect.front < factor * spot.y < spot.parts * factor * rect.back
}

proof fn crosses_if_further_right(edge: Edge, spot: Spot, rise: Int, along: Int) {
  require spot.parts > 0, spot.is_before(edge.from) != spot.is_before(edge.to)
  require rise == (edge.to.y - edge.from.y).abs(),
    along == (spot.y - spot.parts * edge.from.y).abs()
  claim spot.ray_crosses(edge)
    == (rise * spot.x < (spot.parts * rise - along) * edge.from.x + along * edge.to.x)

  side_gives_crossing(edge, spot)
}

// This is positive on one side of the edge's line, and negative on the other.
spec fn Spot.side(self, edge: Edge) -> Int {
  (edge.to.x - edge.from.x) * (@y - @parts * edge.from.y)
    - (edge.to.y - edge.from.y) * (@x - @parts * edge.from.x)
}

proof fn side_gives_crossing(edge: Edge, spot: Spot) {
  require spot.parts > 0
  claim spot.ray_crosses(edge)
    == if spot.is_before(edge.to) {
      not spot.is_before(edge.from) and spot.side(edge) > 0
    } else {
      spot.is_before(edge.from) and spot.side(edge) < 0
    }
}

// An edge that has an end on each side of the spots passes before both or behind both.
proof fn step_along(edge: Edge, rect: Rect, distance: Int, a: Spot, b: Spot) {
  require geometry.are_apart(edge, rect, distance), a.is_inside(rect), b.is_inside(rect)
  require a.parts == b.parts, a.x == b.x
  claim tells_apart_at_band(edge, a, b)

  wholly_on_one_side(edge, a)
  wholly_on_one_side(edge, b)
  if (a.parts * edge.from.x > a.x) != (a.parts * edge.to.x > a.x) {
    (run, along) = ((edge.to.x - edge.from.x).abs(), (a.x - a.parts * edge.from.x).abs())
    parts = a.parts * run
    x = (parts - along) * edge.from.x + along * edge.to.x
    y = (parts - along) * edge.from.y + along * edge.to.y

    // That point is in line with the spots, which are both still inside the rectangle.
    prove x == run * a.x
    stays_inside(a, rect, run)  // the first spot
    stays_inside(b, rect, run)
    geometry.point_stays_outside(edge, rect, distance, parts, along)

    // Where the edge passes the spots, it's outside the rectangle.
    prove (y < run * a.y and y < run * b.y) or (y > run * a.y and y > run * b.y)
    right_end_decides(edge, a, run, along)
    right_end_decides(edge, b, run, along)
  }
}

// The ray crosses an edge that passes the spot if the edge's right end is on the ray's other side.
proof fn right_end_decides(edge: Edge, spot: Spot, run: Int, along: Int) {
  require spot.parts > 0, (spot.parts * edge.from.x > spot.x) != (spot.parts * edge.to.x > spot.x)
  require run == (edge.to.x - edge.from.x).abs(), along == (spot.x - spot.parts * edge.from.x).abs()
  claim {
    y = (spot.parts * run - along) * edge.from.y + along * edge.to.y
    right_end = if spot.parts * edge.to.x > spot.x { edge.to } else { edge.from }
    y == run * spot.y or spot.ray_crosses(edge) == (spot.is_before(right_end) == (y < run * spot.y))
  }

  side_gives_crossing(edge, spot)
}
