// What it means to read a survey faithfully: no number is changed, and no feature is lost or added.
part of survey

spec fn Survey.is_read_as(self, job: Job) -> Bool {
  @describes(job.room)
    and job.design == @pew
    and job.spacing == @row_spacing
    and job.sections == @sections
    and (if @way_out is some(entries) { job.way_out == entries } else { job.way_out.is_empty() })
}

spec fn Survey.describes(self, room: Room) -> Bool {
  first_exit = @aisles.size
  first_obstacle = first_exit + @exits.size
  first_pillar = first_obstacle + @obstacles.size
  first_space = first_pillar + @pillars.size

  is_polygon(room.outline, @outline)
    and room.wall_clearance == @clearances.wall
    and room.legroom == @clearances.legroom
    and room.features.size == first_space + @wheelchair_spaces.size
    and are_listed(@aisles, :aisle, 0, room.features, 0)
    and are_exits_listed(@exits, @clearances.exit, room.features, first_exit)
    and are_listed(@obstacles, :obstacle, @clearances.obstacle, room.features, first_obstacle)
    and are_listed(@pillars, :pillar, @clearances.pillar, room.features, first_pillar)
    and are_spaces_listed(
      @wheelchair_spaces, @clearances.wheelchair_space, room.features, first_space,
    )
}

// These areas are the features from `first` on.
spec fn are_listed(
  areas: [Area],
  kind: Kind,
  clearance: Int,
  features: [Feature],
  first: Int,
) -> Bool {
  0 <= first <= features.size - areas.size and every at, area in areas {
    feature = features[first + at]
    feature.kind == kind and feature.clearance == clearance and area.is_drawn_as(feature.shape)
  }
}

spec fn are_exits_listed(exits: [Exit], clearance: Int, features: [Feature], first: Int) -> Bool {
  0 <= first <= features.size - exits.size and every at, exit in exits {
    feature = features[first + at]
    feature.kind == :exit and feature.clearance == clearance and is_doorway(feature.shape, exit)
  }
}

spec fn are_spaces_listed(
  spaces: [WheelchairSpace],
  clearance: Int,
  features: [Feature],
  first: Int,
) -> Bool {
  0 <= first <= features.size - spaces.size and every at, space in spaces {
    feature = features[first + at]
    feature.kind == :wheelchair_space
      and feature.clearance == clearance
      and is_rectangle(feature.shape, space.rectangle.0, space.rectangle.1)
  }
}

spec fn Area.is_drawn_as(self, shape: Shape) -> Bool {
  match self {
    :rectangle(corner, opposite) => is_rectangle(shape, corner, opposite)
    :polygon(corners) => is_polygon(shape, corners)
    :circle(circle) => shape.joins([place_of(circle.at)])
      and circle.diameter <= 2 * shape.radius <= circle.diameter + 1
  }
}

spec fn is_rectangle(shape: Shape, corner: Position, opposite: Position) -> Bool {
  (left, right) = (min(corner.0, opposite.0), max(corner.0, opposite.0))
  (front, back) = (min(corner.1, opposite.1), max(corner.1, opposite.1))
  shape.radius == 0 and shape.joins([
    Point { x: left, y: front },
    Point { x: right, y: front },
    Point { x: right, y: back },
    Point { x: left, y: back },
  ])
}

spec fn is_doorway(shape: Shape, exit: Exit) -> Bool {
  shape.radius == 0 and shape.joins([place_of(exit.line.0), place_of(exit.line.1)])
}

// Only a corner that repeats its neighbour is left out.
spec fn is_polygon(shape: Shape, positions: [Position]) -> Bool {
  corners = positions.map(position => place_of(position)).deduped()
  is_closed = corners.size > 0 and corners.first() == corners.last()
  shape.radius == 0 and shape.joins(if is_closed { corners[..corners.size - 1] } else { corners })
}

spec fn place_of(position: Position) -> Point { Point { x: position.0, y: position.1 } }
