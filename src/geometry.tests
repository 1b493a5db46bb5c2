import ./measure

const square = Rect { left: 0, right: 10, front: 0, back: 10 }

fn edge(x1: Int, y1: Int, x2: Int, y2: Int) -> Edge {
  Edge { from: Point { x: x1, y: y1 }, to: Point { x: x2, y: y2 } }
}

test "an edge may touch a rectangle, but not enter it" {
  expect edge(10, -5, 10, 15).is_clear_of(square, 0)
  expect edge(5, 15, 15, 5).is_clear_of(square, 0)
  expect not edge(5, 14, 14, 5).is_clear_of(square, 0)
  expect not edge(-5, 5, 15, 5).is_clear_of(square, 0)
  expect not edge(0, 0, 10, 10).is_clear_of(square, 0)
  expect not edge(5, 5, 5, 5).is_clear_of(square, 0)
}

test "a distance is measured in a straight line from a corner" {
  expect edge(13, 14, 13, 14).is_clear_of(square, 5)
  expect not edge(13, 14, 13, 14).is_clear_of(square, 6)
  expect edge(5, 20, 21, 8).is_clear_of(square, 5)
  expect not edge(5, 20, 21, 8).is_clear_of(square, 6)
}

test "agrees with measured distances, for every edge on a small grid" {
  places = [-7, -3, 0, 4, 10, 11, 14, 19]
  points = places.flat_map(x => places.map(y => Point { x, y }))
  for from in points {
    for to in points {
      measured = measure.edge_to_rect(from, to, square)
      for distance in 1..=8 {
        expect Edge { from, to }.is_clear_of(square, distance)
          == measure.reaches(measured, distance)
      }
    }
  }
}

test "a point's distance is exact, even from the longest edges" {
  slanted = edge(-250_000, -187_500, 250_000, 187_500)
  expect slanted.is_near(Point { x: 15, y: -20 }, 25)
  expect not slanted.is_near(Point { x: 14, y: -21 }, 25)

  diagonal = edge(-250_000, -250_000, 250_000, 250_000)
  expect not diagonal.is_near(Point { x: 250_000, y: -250_000 }, 25)
}
