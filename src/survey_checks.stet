// The checks that a survey has to pass. `parse` has their order.
part of survey

const min_aisle_width = 450
const min_wheelchair_side = 750

fn check_measurements(survey: Survey) {
  tightest = survey.pew.depth + survey.clearances.legroom
  if survey.row_spacing.min < tightest {
    fail invalid("row_spacing.min", "must be at least {tightest}, the pew's depth and its legroom")
  }

  if survey.sections.max_length < survey.pew.seat_width + survey.sections.overlength {
    extra = if survey.sections.overlength > 0 { ", once sections.overlength is added" } else { "" }
    fail invalid("sections.max_length", "is too short for even one seat{extra}")
  }
}

// A feature that's off the plan is likely a typing error, and pews would fill its real place.
fn check_reaches_room(feature: Feature, outline: Shape, path: Str) {
  if outline.is_clear_of(feature.shape.bounds.grown(1), feature.clearance) {
    fail invalid(path, "is outside the outline")
  }
}

// Every aisle has to be joined to an exit, and every exit and wheelchair space has to meet an
// aisle.
fn check_joined_up(room: Room) {
  claim if succeeds { aisles.join_everything(room) }

  at = aisles.first_cut_off(room) else return
  is_aisle = room.features[at].kind == :aisle
  missing = if is_aisle { "no exit, itself or through other aisles" } else { "no aisle" }
  reason = "meets {missing}. To meet, they have to come within {aisles.tolerance} mm"
  fail invalid_feature(room, at, reason)
}

fn check_table(entries: [Entry], pew: Design, spacing: Spacing) {
  for at, entry in entries {
    if entries[..at].find_where(other => other.legroom == entry.legroom) is some(earlier) {
      fail invalid("way_out[{at}]", "has the same legroom as way_out[{earlier}]")
    }
  }

  widest = spacing.max - (spacing.max - spacing.min) % spacing.step
  if entries.all(entry => pew.depth + entry.legroom > widest) {
    most = "The widest is {widest} mm, which leaves {widest - pew.depth} mm of legroom"
    fail invalid("way_out", "no entry fits a spacing that's tried. {most}")
  }
}

fn check_sizes(aisle_areas: [Area], room: Room) {
  claim if succeeds { room.has_full_size_wheelchair_spaces() }

  check_aisle_widths(aisle_areas)
  check_wheelchair_sizes(room)
}

// This measures the survey's own areas, since the room has rounded up any odd diameter.
fn check_aisle_widths(areas: [Area]) {
  if areas.find_where(area => area.is_narrower_than(min_aisle_width)) is some(at) {
    fail invalid(path_of(:aisle, at), "is less than {min_aisle_width} mm wide")
  }
}

fn Area.is_narrower_than(self, width: Int) -> Bool {
  match self {
    :rectangle(corner, opposite) =>
      (corner.0 - opposite.0).abs() < width or (corner.1 - opposite.1).abs() < width
    :circle(circle) => circle.diameter < width
    :polygon(corners) => Shape(corners.map(point)).is_narrower_than(width)
  }
}

// A wheelchair space's place is checked as it's added to the room. Its size has to wait until every
// space has been added, because of the order of the refusals.
fn check_wheelchair_place(space: Rect, room: Room, path: Str) {
  if not room.is_open_floor(space) {
    fail invalid(path, "overlaps a wall, a pillar, an obstacle or another wheelchair space")
  }

  if not room.is_clear_of(:aisle, space) { fail invalid(path, "overlaps an aisle") }
  if not room.is_clear_of(:exit, space) {
    fail invalid(path, "is nearer to an exit than the exit clearance")
  }
}

fn check_wheelchair_sizes(room: Room) {
  claim if succeeds { room.has_full_size_wheelchair_spaces() }

  for at, feature in room.features {
    if feature.kind == :wheelchair_space
        and feature.shape.edges.any(side => side.is_shorter_than(min_wheelchair_side)) {
      fail invalid_feature(room, at, "has a side of less than {min_wheelchair_side} mm")
    }
  }
}

fn check_ways(room: Room) {
  at = ways.first_without_way(room) else return
  is_aisle = room.features[at].kind == :aisle
  missing = if is_aisle { "to a doorway, from all or part of it" } else { "out along an aisle" }
  reason = "has no way {missing}. A way that's {ways.sure_width} mm wide always counts"
  fail invalid_feature(room, at, reason)
}

// The room has all its features in one list, and the survey has a list for each kind.
fn invalid_feature(room: Room, at: Int, reason: Str) -> Invalid {
  kind = room.features[at].kind
  invalid(path_of(kind, room.features[..at].count(feature => feature.kind == kind)), reason)
}
