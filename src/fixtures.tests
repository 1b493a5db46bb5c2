// Rooms and jobs that several modules' tests share.
import random
import ./design { Design }
import ./geometry { Point, Rect }
import ./job { Job, Sections, Spacing }
import ./room { Feature, Kind, Room }
import ./shape { Shape }

pub const plain_design = Design { seat_width: 500, depth: 500, end_width: 50, max_span: 1200 }

// A rectangular room that needs 400 mm of legroom, and no clearance from its walls.
pub fn hall(width: Int, length: Int, features: [Feature] = []) -> Room {
  outline = Shape.of_rect(Rect { left: 0, right: width, front: 0, back: length })
  Room { outline, features, wall_clearance: 0, legroom: 400 }
}

pub fn block(kind: Kind, left: Int, front: Int, right: Int, back: Int) -> Feature {
  Feature { kind, shape: Shape.of_rect(Rect { left, right, front, back }), clearance: 0 }
}

pub fn round_pillar(x: Int, y: Int, radius: Int, clearance: Int) -> Feature {
  Feature { kind: :pillar, shape: Shape([Point { x, y }], radius), clearance }
}

// A room about 8 m square, with six crooked walls and a few features of any kind and shape. Half
// of these rooms are drawn on a coarse grid, so that things often touch or line up exactly.
pub fn random_room(seed: u32) -> Room {
  var rng = random.new(seed)
  grid = if rng.below(2) == 0 { 1 } else { 500 }
  var corners = List<Point>()
  for (x, y) in [(0, 0), (7000, 0), (6500, 3500), (7000, 7000), (0, 7000), (500, 3500)] {
    corners.push(random_point(edit rng, Point { x: x - 4000, y }, 1500, grid))
  }

  var features = List<Feature>()
  for _ in 0..rng.below(6) {
    origin = random_point(edit rng, Point { x: -5000, y: -1000 }, 8000, grid)
    points = List.filled_by(1 + rng.below(3), _ => random_point(edit rng, origin, 3000, grid))
    features.push(Feature {
      kind: Kind.all[rng.below(Kind.all.size)],
      shape: Shape(points, if points.size == 1 { 250 } else { 0 }),
      clearance: 250 * rng.below(3),
    })
  }

  // The wall clearance is sometimes more than the legroom, and sometimes less.
  wall_clearance = [0, 0, 100, 200, 450, 650][rng.below(6)]
  Room { outline: Shape(corners), features, wall_clearance, legroom: 200 + 50 * rng.below(11) }
}

fn random_point(edit rng: random.Rng, origin: Point, spread: Int, grid: Int) -> Point {
  Point {
    x: origin.x + grid * rng.below(spread / grid),
    y: origin.y + grid * rng.below(spread / grid),
  }
}

// With 400 mm of legroom, this tries spacings of 900, 950 and 1000 mm.
pub fn plain_job(room: Room) -> Job {
  tightest = plain_design.depth + room.legroom
  Job {
    room,
    design: plain_design,
    spacing: Spacing { min: tightest, max: tightest + 100, step: 50 },
    sections: Sections { max_length: 2400 },
  }
}
