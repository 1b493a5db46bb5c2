// Finds the aisles and wheelchair spaces that have no way. A way is a route along which a circle
// can slide through the aisles and a doorway. How a pew gets to an aisle is a path, in runs.stet.
import ./barriers { Barriers }
import ./geometry { Rect }
import ./room { Room }
import ./shape { Shape }
import ./strokes { Frame, Place, Span, Stroke }
import ./sweep { Lane, Sweep, pitch }

const radius = 300  // of the circle that has to get out

// A narrower way may be missed. A sweep needs a pitch to spare, and so does the step from a
// doorway's sweep to the room's.
pub const sure_width = 2 * radius + 2 * pitch

// A part of an aisle needs a way if it has room for a circle of this radius.
const roomy_radius = 375

// The position of the first feature that has no way, or is an aisle with a roomy part that has
// none.
pub fn first_without_way(room: Room) -> Int? {
  chart = Chart(room)
  room.features.find_where(feature => match feature.kind {
    :aisle => not chart.serves_aisle(feature.shape)
    :wheelchair_space => not chart.serves_space(feature.shape, room)
    :exit | :obstacle | :pillar => false
  })
}

// Where the circle can go in the aisles.
type Chart {
  barriers: Barriers,
  swept: Sweep,
  served: Set<Int>,      // the regions of the aisles that have a way
  stranded: List<Lane>,  // the lanes of those that don't
}

fn Chart.new(room: Room) -> Chart {
  barriers = Barriers(room)
  swept = Sweep(barriers.all(), room.outline.bounds, radius)
  thresholds = room.shapes_of(:exit).flat_map(doorway => thresholds_of(doorway, barriers))
  at_doorways = Set.of(thresholds.filter_map(place => swept.region_at(place)))

  // No region crosses a barrier, so one place tells whether it's in the aisles or somewhere else.
  var is_aisle = Map<Int, Bool>(), served = Set<Int>(), stranded = List<Lane>()
  for lane in swept.lanes {
    if not is_aisle.get_or_insert_by(lane.region, () => is_open_aisle(lane.middle(), room)) {
      continue
    }

    if at_doorways.has(lane.region) { served.add(lane.region) } else { stranded.push(lane) }
  }

  Chart { barriers, swept, served, stranded }
}

fn is_open_aisle(place: Place, room: Room) -> Bool {
  spot = Shape([place.rounded()])
  room.features.any(feature => feature.kind == :aisle and feature.shape.meets(spot, pitch))
    and room.outline.meets(spot, 0)
    and not room.features.any(
      feature => feature.kind is :pillar | :obstacle and feature.shape.meets(spot, 0)
    )
}

// Places from which the circle can pass through the doorway, on either side of it. It has half a
// pitch to spare at each, so that a sweep in any direction has a region there.
fn thresholds_of(doorway: Shape, barriers: Barriers) -> List<Place> {
  depth = roomy_radius + pitch
  near = barriers.near(doorway.bounds.grown(2 * depth))

  // The circle is through once its centre is on the line, since that's where it's widest.
  var places = List<Place>()
  for edge in doorway.edges {
    line = Stroke.of(edge)
    frame = Frame.along(line)
    jambs = [line.from, line.to].map(end => frame.view_of(Stroke { from: end, to: end }))
    window = Rect { left: 0, right: strokes.nearest(line.length()), front: 0, back: depth }
    seen = near.seen_in(frame).near(window.grown(depth))
    approach = Sweep(seen.before_doorway() + jambs, window, radius)
    through = Set.of(approach.lanes_between(0, 0).map(lane => lane.region))

    whole = seen.all()
    for lane in approach.lanes {
      if not through.has(lane.region) { continue }

      for span in strokes.free_spans(whole, F64(lane.y), lane.span, F64(radius + pitch / 2)) {
        places.push(frame.to_plan(span.middle(), F64(lane.y)))
      }
    }
  }

  places
}

fn Chart.serves_aisle(self, aisle: Shape) -> Bool {
  bounds = aisle.bounds.grown(pitch)
  lanes = @swept.lanes_between(bounds.front, bounds.back)
  lanes.any(lane => @served.has(lane.region) and is_in(aisle, lane.span, F64(lane.y)))
    and not @has_stranded_room(aisle)
}

// A circle is in an aisle if its centre is. That may be between two lines, or in a bridged gap.
fn is_in(aisle: Shape, span: Span, y: F64) -> Bool {
  Stroke.level(span, y).may_touch(aisle.bounds.grown(pitch))
    and aisle.meets(Shape([span.left, span.right].map(x => Place { x, y }.rounded())), pitch)
}

fn Chart.has_stranded_room(self, aisle: Shape) -> Bool {
  lanes = @stranded.filter(lane => is_in(aisle, lane.span, F64(lane.y)))
  if lanes.is_empty() { return false }

  reach = roomy_radius + 3 * pitch
  near = @barriers.near(aisle.bounds.grown(reach))
  lanes.any(lane => {
    around = Stroke.level(lane.span, F64(lane.y)).bounds().grown(reach)
    has_room(near.near(around).all(), aisle, lane.span, F64(lane.y), F64(pitch) / 2.0)
  })
}

// Whether the roomy circle fits in the aisle, with its centre level with the span and within
// `slack` of `y`. If it does, one that's smaller by the slack fits at `y`. So this halves the slack
// wherever that one fits, until it's too small to matter.
fn has_room(barriers: [Stroke], aisle: Shape, within: Span, y: F64, slack: F64) -> Bool {
  strokes.free_spans(barriers, y, within, F64(roomy_radius) - slack).any(span => {
    if slack < 0.2 { return is_in(aisle, span, y) }

    half = slack / 2.0
    has_room(barriers, aisle, span, y - half, half)
      or has_room(barriers, aisle, span, y + half, half)
  })
}

// The circle starts in the middle of the space. By the edge of the window it has left the space
// behind, so it has come to one of the aisles' regions, or else to a doorway.
fn Chart.serves_space(self, space: Shape, room: Room) -> Bool {
  Rect { left, right, front, back } = space.bounds
  window = space.bounds.grown(roomy_radius + 2 * pitch)
  barriers = @barriers.opened_to(space, room)
  around = Sweep(barriers.all(), window, radius)
  start = around.region_at(Place { x: F64(left + right) / 2.0, y: F64(front + back) / 2.0 })
    else panic("a wheelchair space is open floor, with room for the circle")

  around.lanes.any(lane => lane.region == start and @has_way_from(lane))
    or room.shapes_of(:exit).any(doorway => {
      doorway.bounds.overlaps(window)
        and thresholds_of(doorway, barriers).any(place => around.region_at(place) == start)
    })
}

fn Chart.has_way_from(self, lane: Lane) -> Bool {
  @swept.lanes_between(lane.y, lane.y)
    .any(other => other.span.overlaps(lane.span) and @served.has(other.region))
}
