// The floor of a church, and the rule for where a pew may stand on it.
import ./geometry { Rect }
import ./shape { Shape }

// People can sit with their feet at the edge of an aisle, but not in a pillar or a wheelchair.
pub table Kind     | blocks_legroom: Bool {
  aisle            | false
  exit             | false
  obstacle         | true
  pillar           | true
  wheelchair_space | true
}

// Something on the floor that pews have to stay `clearance` away from.
pub data Feature { kind: Kind, shape: Shape, clearance: Size }

pub data Room {
  outline: Shape,
  features: List<Feature>,
  wall_clearance: Size,
  legroom: Size,  // the clear floor in front of each pew
}

pub fn Room.shapes_of(self, kind: Kind) -> List<Shape> {
  @features.filter_map(feature => if feature.kind == kind { some(feature.shape) } else { none })
}

pub fn Room.legroom_of(self, pew: Rect) -> Rect {
  Rect { ..pew, front: pew.front - @legroom, back: pew.front }
}

// Rules 1 to 3 of NOTES.md for one pew, in the room's own numbers. This calls nothing that the
// search or the final check does.
pub spec fn Room.allows(self, pew: Rect) -> Bool {
  @outline.has_all_of(pew)
    and @outline.keeps_away(pew, @wall_clearance)
    and every feature in @features {
      feature.shape.has_none_of(pew) and feature.shape.keeps_away(pew, feature.clearance)
    }
    and any floor: Rect { is_in_front_of(floor, pew, @legroom) and @leaves_open(floor) }
}

spec fn is_in_front_of(floor: Rect, pew: Rect, depth: Int) -> Bool {
  floor.left == pew.left
    and floor.right == pew.right
    and floor.back == pew.front
    and floor.back - floor.front == depth
}

pub spec fn Room.leaves_open(self, floor: Rect) -> Bool {
  @outline.has_all_of(floor) and @outline.keeps_away(floor, 0) and every feature in @features {
    feature.kind is :aisle | :exit
      or (feature.shape.has_none_of(floor) and feature.shape.keeps_away(floor, 0))
  }
}

// Rule 9 of NOTES.md. The numbers are the README's promise, so they don't follow the reader's.
pub spec fn Room.has_sound_doorways(self) -> Bool {
  every feature in @features {
    if feature.kind == :exit { is_sound_doorway(feature.shape, @outline) }
  }
}

pub spec fn is_sound_doorway(doorway: Shape, outline: Shape) -> Bool {
  every line in doorway.edges {
    (dx, dy) = (line.to.x - line.from.x, line.to.y - line.from.y)
    dx * dx + dy * dy >= 200 * 200
      and outline.comes_within(line.from, 25)
      and outline.comes_within(line.to, 25)
  }
}

// Rule 10 of NOTES.md.
pub spec fn Room.has_well_placed_wheelchair_spaces(self) -> Bool {
  every space in @features {
    if space.kind == :wheelchair_space { @keeps_aisles_and_exits_clear(space.shape.bounds) }
  }
}

spec fn Room.keeps_aisles_and_exits_clear(self, rect: Rect) -> Bool {
  every feature in @features {
    if feature.kind is :aisle | :exit {
      feature.shape.has_none_of(rect) and feature.shape.keeps_away(rect, feature.clearance)
    }
  }
}

// Half of rule 11 of NOTES.md. The 750 is the README's promise, so it doesn't follow the reader's.
pub spec fn Room.has_full_size_wheelchair_spaces(self) -> Bool {
  every space in @features {
    if space.kind == :wheelchair_space {
      every side in space.shape.edges {
        (dx, dy) = (side.to.x - side.from.x, side.to.y - side.from.y)
        dx * dx + dy * dy >= 750 * 750
      }
    }
  }
}

pub fn Room.has_space_for(self, pew: Rect) -> Bool {
  claim if result { @allows(pew) }

  @outline.surrounds(pew, @wall_clearance)
    and @features.all(feature => feature.shape.is_clear_of(pew, feature.clearance))
    and @is_open_floor(@legroom_of(pew))
}

pub fn Room.is_open_floor(self, rect: Rect) -> Bool {
  claim if result { @leaves_open(rect) }

  @outline.surrounds(rect, 0)
    and @features.all(
      feature => not feature.kind.blocks_legroom or feature.shape.is_clear_of(rect, 0)
    )
}

// Whether the rectangle keeps its clearance from every feature of this kind.
pub fn Room.is_clear_of(self, kind: Kind, rect: Rect) -> Bool {
  @features.all(
    feature => feature.kind != kind or feature.shape.is_clear_of(rect, feature.clearance)
  )
}

pub fn Room.has_aisle_in(self, rect: Rect) -> Bool {
  @features.any(feature => feature.kind == :aisle and not feature.shape.is_clear_of(rect, 0))
}
