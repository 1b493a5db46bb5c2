import ./measure { Figure }

fn polygon(corners: [(Int, Int)]) -> Shape { Shape(corners.map(((x, y)) => Point { x, y })) }

fn square(left: Int, front: Int, size: Int) -> Rect {
  Rect { left, right: left + size, front, back: front + size }
}

const horseshoe = [(0, 0), (90, 0), (90, 90), (60, 90), (60, 30), (30, 30), (30, 90), (0, 90)]

test "a polygon has the same inside whichever way round it's drawn" {
  shape = if each(true, false) { polygon(horseshoe) } else { polygon(horseshoe.reversed()) }
  expect shape.surrounds(square(0, 15, 30), 0)
  expect shape.surrounds(square(65, 50, 20), 5)
  expect not shape.surrounds(square(65, 50, 20), 6)
  expect not shape.is_clear_of(square(65, 50, 20), 0)

  expect not shape.surrounds(square(35, 50, 20), 0)
  expect shape.is_clear_of(square(35, 50, 20), 5)
  expect not shape.is_clear_of(square(35, 50, 20), 6)
}

test "a point in a recess is outside, by its distance from the nearest wall" {
  (x, y) = (each(31, 35, 36, 54, 55), each(35, 36, 90))
  expect polygon(horseshoe).is_near(Point { x, y }, 5) == (x <= 35 or x >= 55 or y <= 35)
}

test "a rectangle isn't inside just because its corners are" {
  expect not polygon(horseshoe).surrounds(square(20, 1, 50), 0)
}

test "a rectangle that swallows a shape isn't clear of it" {
  expect not Shape.of_rect(square(1, 1, 2)).is_clear_of(square(0, 0, 50), 0)
  expect not Shape.of_rect(square(0, 0, 50)).is_clear_of(square(0, 0, 50), 0)
}

test "a circle's clearance begins at its rim" {
  circle = Shape([Point { x: 0, y: 0 }], radius: 20)
  expect circle.is_clear_of(square(30, 40, 10), 30)
  expect not circle.is_clear_of(square(30, 40, 10), 31)
  expect not circle.is_clear_of(square(2, 2, 1), 0)
}

test "a simple polygon has an area, and doesn't cross or touch itself" {
  expect polygon(horseshoe).is_simple_polygon()
  expect polygon([(0, 0), (3, 0), (4, 0), (9, 0), (0, 9)]).is_simple_polygon()
  expect not polygon([(0, 0), (9, 9), (9, 0), (0, 9)]).is_simple_polygon()
  expect not polygon([(0, 0), (9, 0), (5, 0), (5, 9)]).is_simple_polygon()
  expect not polygon([(0, 0), (5, 5), (9, 9)]).is_simple_polygon()
  expect not polygon([(0, 0), (5, 5)]).is_simple_polygon()
}

test "a polygon is simple just if a walk around it comes to no point twice" {
  corners = List.filled_by(each(3, 4), _ => (each(0..3), each(0..3)))

  // On so small a grid, two edges can only cross at a whole number of these steps.
  steps = 120
  var visited = Set<(Int, Int)>()
  for at, (x, y) in corners {
    (next_x, next_y) = corners[(at + 1) % corners.size]
    for step in 0..steps {
      visited.add((steps * x + step * (next_x - x), steps * y + step * (next_y - y)))
    }
  }

  expect polygon(corners).is_simple_polygon() == (visited.size == steps * corners.size)
}

fn meet(a: Shape, b: Shape, margin: Size) -> Bool {
  expect a.meets(b, margin) == b.meets(a, margin)
  a.meets(b, margin)
}

test "shapes meet if one is inside the other, or they cross with no corner near" {
  expect meet(Shape.of_rect(square(0, 0, 90)), Shape.of_rect(square(40, 40, 10)), 5)
  expect meet(polygon(horseshoe), polygon([(-50, 50), (150, 50), (150, 60), (-50, 60)]), 5)
  expect meet(polygon(horseshoe), polygon([(-50, 50), (150, 50)]), 5)
}

test "shapes meet at exactly the margin, in a straight line" {
  for (other, distance) in [
    (Shape.of_rect(square(105, 110, 10)), 25),
    (Shape.of_rect(square(40, 50, 10)), 10),
    (polygon([(115, -50), (115, 150)]), 25),
    (Shape([Point { x: 120, y: 130 }], radius: 25), 25),
  ] {
    expect meet(polygon(horseshoe), other, distance)
    expect not meet(polygon(horseshoe), other, distance - 1)
  }

  circle = Shape([Point { x: 0, y: 0 }], radius: 10)
  expect meet(circle, Shape([Point { x: 30, y: 40 }], radius: 15), 25)
  expect not meet(circle, Shape([Point { x: 30, y: 41 }], radius: 15), 25)
}

test "the largest shapes are measured exactly" {
  corner = polygon([(-250_000, -250_000), (250_000, -250_000), (-250_000, 250_000)])
  expect meet(corner, Shape([Point { x: 88_406, y: 88_406 }], radius: 125_000), 25)
  expect not meet(corner, Shape([Point { x: 88_406, y: 88_407 }], radius: 125_000), 25)
}

type Near = Int where 0 <= it <= 120
type Corners = List<(Near, Near)> where 1 <= it.size <= 3

// One corner makes a circle, two a line and three a triangle.
fn figure(corners: Corners, offset: Int) -> Figure {
  Figure {
    corners: corners.map(((x, y)) => Point { x: x + offset, y }),
    radius: if corners.size == 1 { 10 } else { 0 },
  }
}

test "shapes meet just if they measure 25 mm apart or less" (first: Corners, second: Corners) {
  for offset in -160..=160 {
    (a, b) = (figure(first, 0), figure(second, offset))
    expect meet(Shape(a.corners, a.radius), Shape(b.corners, b.radius), 25) == measure.meet(a, b)
  }
}
