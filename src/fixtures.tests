// Rooms and jobs that several modules' tests share.
import ./geometry { Rect }
import ./room { Feature, Kind, Room }
import ./shape { Shape }

// A rectangular room that needs 400 mm of legroom, and no clearance from its walls.
pub fn hall(width: Int, length: Int, features: [Feature] = []) -> Room {
  outline = Shape.of_rect(Rect { left: 0, right: width, front: 0, back: length })
  Room { outline, features, wall_clearance: 0, legroom: 400 }
}

pub fn block(kind: Kind, left: Int, front: Int, right: Int, back: Int) -> Feature {
  Feature { kind, shape: Shape.of_rect(Rect { left, right, front, back }), clearance: 0 }
}
