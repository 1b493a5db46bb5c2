import ./geometry { Point }

const window = Rect { left: -2000, right: 2000, front: -2000, back: 2000 }

fn place(x: Int, y: Int) -> Place { Place.of(Point { x, y }) }

type Degrees = Int where 0 <= it < 360
type Shift = Int where 0 <= it < 100

test "the circle gets through a gap with a pitch to spare, but not one that's too small" (
  degrees: Degrees,
  shift: Shift,
) {
  (gap, is_passable) = each((651.0, true), (597.0, false), (0.0, false))
  angle = F64(degrees).to_radians()
  origin = place(shift, shift)
  heading = Place { x: origin.x + angle.cos(), y: origin.y + angle.sin() }
  frame = strokes.Frame.along(Stroke { from: origin, to: heading })
  screen = [-1.0, 1.0].map(side => {
    Stroke { from: frame.to_plan(side * gap / 2.0, 0.0), to: frame.to_plan(side * 9000.0, 0.0) }
  })

  swept = Sweep(screen, window, 300)
  [one, other] = [-1000.0, 1000.0].filter_map(y => swept.region_at(frame.to_plan(0.0, y)))
    else panic("there's room on both sides")
  expect (one == other) == is_passable
}

test "lanes that part around a post are one region, and the post is in none" {
  swept = Sweep([Stroke { from: place(0, 0), to: place(0, 0), radius: 200.0 }], window, 300)
  expect swept.lanes.all(lane => lane.region == 0)
  expect swept.lanes_between(-49, 49).map(lane => (lane.y, lane.span.left, lane.span.right))
    == [(0, -2000.0, -500.0), (0, 500.0, 2000.0)]
  expect swept.region_at(each(place(499, 0), place(0, 2026), place(0, -9000))) is none
}
