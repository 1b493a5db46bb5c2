import ./fixtures { block, hall, round_pillar }

// Where a circle's centre can be on the line at `y`, to the nearest millimetre.
fn free(lines: [Stroke], y: Int, radius: Int) -> List<(Int, Int)> {
  strokes.free_spans(lines, F64(y), Span { left: 0.0, right: 4000.0 }, F64(radius))
    .map(span => (strokes.nearest(span.left), strokes.nearest(span.right)))
}

test "aisles that overlap or are 25 mm apart have one border" {
  (left, spans) =
    each((1500, [(1300, 2700)]), (2025, [(1300, 2700)]), (2026, [(1300, 1700), (2326, 2700)]))

  room = hall(4000, 4000, [block(:aisle, 1000, 0, 2000, 4000), block(:aisle, left, 0, 3000, 4000)])
  expect free(Barriers(room).all(), 2000, 300).filter(span => 1000 < span.0 < 3000) == spans
}

test "a border that crosses a gap of exactly 25 mm leaves nothing in it" {
  sides = [block(:aisle, 1000, 0, 2000, 4000), block(:aisle, 2025, 0, 3000, 4000)]
  room = hall(4000, 4000, sides + [block(:aisle, 1500, 2000, 2500, 3000)])
  expect free(Barriers(room).all(), 2000, 300).has((1300, 2700))
}

test "a doorway's wall and its aisle's end aren't before it, but a pillar's near part is" {
  room = hall(4000, 4000, [block(:aisle, 0, 25, 4000, 4000), round_pillar(2000, -400, 500, 0)])

  // The pillar is 600 mm wide at the line. The bridge over the gap is a little narrower than the
  // aisle.
  expect free(Barriers(room).before_doorway(), 0, 300) == [(311, 1401), (2599, 3689)]
}
