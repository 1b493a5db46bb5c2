import ./measure

type Near = Int where -60 <= it <= 60
type Line = (Near, Near, Near, Near)

fn edge_of(line: Line) -> Edge {
  Edge { from: Point { x: line.0, y: line.1 }, to: Point { x: line.2, y: line.3 } }
}

fn distance(place: Place, edge: Edge) -> F64 {
  measure.distance_from(place.x, place.y, edge.from, edge.to)
}

test "a line is free just where it measures far enough from every stroke" (lines: [Line], y: Near) {
  edges = lines.first_items(3).map(edge_of)
  within = Span { left: -70.0, right: 70.0 }
  free = free_spans(edges.map(edge => Stroke.of(edge, radius: 5)), F64(y), within, 15.001)
  for x in -90..=90 {
    place = Place { x: F64(x), y: F64(y) }
    expect free.any(span => span.left <= place.x <= span.right)
      == (-70 <= x <= 70 and edges.all(edge => distance(place, edge) >= 20.001))
  }
}

test "a frame lays its line along the x axis, and leads back to the plan" {
  line = Stroke.of(edge_of((10, 10, 40, 50)))
  frame = Frame.along(line)
  seen = frame.view_of(Stroke { ..line, from: Place { x: 6.0, y: 13.0 } })
  expect (seen.from.rounded(), seen.to.rounded()) == (Point { x: 0, y: 5 }, Point { x: 50, y: 0 })
  expect frame.to_plan(50.0, 5.0).rounded() == Point { x: 36, y: 53 }
}

test "the lines around a convex shape keep just over the margin from it, and join up" {
  triangle = [Point { x: 0, y: 0 }, Point { x: 900, y: 100 }, Point { x: -50, y: 400 }]
  shape = each(Shape(triangle), Shape(triangle.reversed()), Shape(triangle[..1], radius: 125_000))
  lines = around(shape, 12.5)
  for at, line in lines {
    expect Stroke { from: line.to, to: lines[(at + 1) % lines.size].from }.length() < 0.5

    for place in [line.from, Frame.along(line).to_plan(line.length() / 2.0, 0.0)] {
      gap = (shape.edges.map(edge => distance(place, edge)).min() else 0.0) - F64(shape.radius)
      expect 12.5 < gap < 12.62 and not shape.is_near(place.rounded(), 0)
    }
  }
}
