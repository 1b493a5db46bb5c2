// The floor of a church, and the rule for where a pew may stand on it.
import ./geometry { Rect }
import ./shape { Shape }

// People can sit with their feet at the edge of an aisle, but not in a pillar or a wheelchair.
pub table Kind     | blocks_legroom: Bool {
  aisle            | false
  exit             | false
  obstacle         | true
  pillar           | true
  wheelchair_space | true
}

// Something on the floor that pews have to stay `clearance` away from.
pub data Feature { kind: Kind, shape: Shape, clearance: Int }

pub data Room {
  outline: Shape,
  features: List<Feature>,
  wall_clearance: Int,
  legroom: Size,  // the clear floor in front of each pew
}

pub fn Room.legroom_of(self, pew: Rect) -> Rect {
  Rect { ..pew, front: pew.front - @legroom, back: pew.front }
}

pub fn Room.has_space_for(self, pew: Rect) -> Bool {
  @outline.surrounds(pew, @wall_clearance)
    and @features.all(feature => feature.shape.is_clear_of(pew, feature.clearance))
    and @is_open_floor(@legroom_of(pew))
}

pub fn Room.is_open_floor(self, rect: Rect) -> Bool {
  @outline.surrounds(rect, 0)
    and @features.all(
      feature => not feature.kind.blocks_legroom or feature.shape.is_clear_of(rect, 0)
    )
}

pub fn Room.has_aisle_in(self, rect: Rect) -> Bool {
  @features.any(feature => feature.kind == :aisle and not feature.shape.is_clear_of(rect, 0))
}
