// Finds the aisles and wheelchair spaces that have no way. A way is a route along which a circle
// can slide through the aisles and a doorway. How a pew gets to an aisle is a path, in runs.stet.
//
// This is in floating point, and none of it is proved. So each margin says what it has to cover.
import ./aisles
import ./barriers { Barriers }
import ./geometry { Rect }
import ./room { Room }
import ./shape { Shape }
import ./strokes { Frame, Place, Span, Stroke }
import ./sweep { Lane, Sweep, pitch }

const radius = 300  // of the circle that has to get out

// A narrower way may be missed. A sweep needs a pitch to spare, and so does the step from a
// doorway's sweep to the room's.
pub const sure_width = 2 * radius + 2 * pitch

// With its centre this far from a doorway's line or a wheelchair space, a circle of the sure width
// is wholly clear of it, and of any gap that's bridged there.
const clear_distance = sure_width / 2 + aisles.tolerance

// How far back from a doorway the circle is followed. The last line of a sweep may be up to a pitch
// short of its window's edge, and has to be at the clear distance.
const approach_depth = clear_distance + pitch

// How far the circle is followed out of a wheelchair space. Once it's clear of the space, it's on a
// lane that the aisles' own sweep has too. That takes the same depth, and this has a pitch to
// spare.
const leaving_distance = approach_depth + pitch

// A circle is in an aisle if its centre is this near it, as NOTES.md says. That allows for a centre
// that's in a bridged gap, and for the 25 mm from there to the nearest line of the sweep.
const aisle_margin = 50

// A part of an aisle needs a way if it has room for a circle of this radius.
const roomy_radius = 375

// Barriers that are further than this from an aisle, or from a lane, can't touch the roomy circle
// there. Its centre may be `aisle_margin` outside the aisle, or half a pitch off the lane. The rest
// is to spare, which only costs time.
const roomy_reach = roomy_radius + aisle_margin + 2 * pitch

// The roomy circle's radius is tried to within this. A part that's 749 mm wide is short by 0.5 mm
// of radius, and its borders give it back about 0.1, so this tells it from one of 750 mm.
const roomy_precision = 0.2

// The position of the first feature that has no way, or is an aisle with a roomy part that has
// none.
pub fn first_without_way(room: Room) -> Int? {
  chart = Chart(room)
  room.features.find_where(feature => match feature.kind {
    :aisle => not chart.serves_aisle(feature.shape)
    :wheelchair_space => not chart.serves_space(feature.shape, room)
    :exit | :obstacle | :pillar => false
  })
}

// Where the circle can go in the aisles.
type Chart {
  barriers: Barriers,
  swept: Sweep,
  served: Set<Int>,      // the regions of the aisles that have a way
  stranded: List<Lane>,  // the lanes of those that don't
}

fn Chart.new(room: Room) -> Chart {
  barriers = Barriers(room)
  swept = Sweep(barriers.all(), room.outline.bounds, radius)
  thresholds = room.shapes_of(:exit).flat_map(doorway => thresholds_of(doorway, barriers))
  at_doorways = Set.of(thresholds.filter_map(place => swept.region_at(place)))

  // No region crosses a barrier, so one place tells whether it's in the aisles or somewhere else.
  var is_aisle = Map<Int, Bool>(), served = Set<Int>(), stranded = List<Lane>()
  for lane in swept.lanes {
    if not is_aisle.get_or_insert_by(lane.region, () => is_open_aisle(lane.middle(), room)) {
      continue
    }

    if at_doorways.has(lane.region) { served.add(lane.region) } else { stranded.push(lane) }
  }

  Chart { barriers, swept, served, stranded }
}

fn is_open_aisle(place: Place, room: Room) -> Bool {
  spot = Shape([place.rounded()])
  room.features.any(feature => feature.kind == :aisle and feature.shape.meets(spot, aisle_margin))
    and room.outline.meets(spot, 0)
    and not room.features.any(
      feature => feature.kind is :pillar | :obstacle and feature.shape.meets(spot, 0)
    )
}

// Places from which the circle can pass through the doorway, on either side of it.
fn thresholds_of(doorway: Shape, barriers: Barriers) -> List<Place> {
  // The circle's centre is within the approach's depth, and its radius is less than that again.
  near = barriers.near(doorway.bounds.grown(2 * approach_depth))

  // A doorway has two edges, which go there and back, so each has a different side ahead of it.
  doorway.edges.flat_map(edge => thresholds_ahead_of(Stroke.of(edge), near))
}

// This turns the plan so that the doorway's line is on the x axis, and looks where y is positive.
fn thresholds_ahead_of(line: Stroke, barriers: Barriers) -> List<Place> {
  frame = Frame.along(line)
  jambs = [line.from, line.to].map(end => frame.view_of(Stroke { from: end, to: end }))
  window = Rect { left: 0, right: strokes.nearest(line.length()), front: 0, back: approach_depth }
  seen = barriers.seen_in(frame).near(window.grown(approach_depth))

  lanes = lanes_to_doorway(seen.before_doorway() + jambs, window)
  places_with_slack(lanes, seen.all()).map(place => frame.to_plan(place.x, place.y))
}

// The lanes from which the circle can bring its centre onto the x axis. It's then through the
// doorway, since that's where it's widest.
fn lanes_to_doorway(barriers: [Stroke], window: Rect) -> List<Lane> {
  approach = Sweep(barriers, window, radius)
  through = Set.of(approach.lanes_between(0, 0).map(lane => lane.region))
  approach.lanes.filter(lane => through.has(lane.region))
}

// Places on these lanes where the circle has half a pitch to spare, so that a sweep in any
// direction has a region there.
fn places_with_slack(lanes: [Lane], barriers: [Stroke]) -> List<Place> {
  lanes.flat_map(lane => {
    strokes.free_spans(barriers, F64(lane.y), lane.span, F64(radius + pitch / 2))
      .map(span => Place { x: span.middle(), y: F64(lane.y) })
  })
}

fn Chart.serves_aisle(self, aisle: Shape) -> Bool {
  bounds = aisle.bounds.grown(aisle_margin)
  lanes = @swept.lanes_between(bounds.front, bounds.back)
  lanes.any(lane => @served.has(lane.region) and is_in(aisle, lane.span, F64(lane.y)))
    and not @has_stranded_room(aisle)
}

// Whether a circle is in the aisle, with its centre somewhere on this span.
fn is_in(aisle: Shape, span: Span, y: F64) -> Bool {
  Stroke.level(span, y).may_touch(aisle.bounds.grown(aisle_margin))
    and aisle.meets(Shape([span.left, span.right].map(x => Place { x, y }.rounded())), aisle_margin)
}

fn Chart.has_stranded_room(self, aisle: Shape) -> Bool {
  lanes = @stranded.filter(lane => is_in(aisle, lane.span, F64(lane.y)))
  if lanes.is_empty() { return false }

  near = @barriers.near(aisle.bounds.grown(roomy_reach))
  lanes.any(lane => {
    around = Stroke.level(lane.span, F64(lane.y)).bounds().grown(roomy_reach)
    has_room(near.near(around).all(), aisle, lane.span, F64(lane.y), F64(pitch) / 2.0)
  })
}

// Whether the roomy circle fits in the aisle, with its centre level with the span and within
// `slack` of `y`. If it does, one that's smaller by the slack fits at `y`. So this halves the slack
// wherever that one fits, until it's too small to matter.
fn has_room(barriers: [Stroke], aisle: Shape, within: Span, y: F64, slack: F64) -> Bool {
  strokes.free_spans(barriers, y, within, F64(roomy_radius) - slack).any(span => {
    if slack < roomy_precision { return is_in(aisle, span, y) }

    half = slack / 2.0
    has_room(barriers, aisle, span, y - half, half)
      or has_room(barriers, aisle, span, y + half, half)
  })
}

// The circle starts in the middle of the space. By the edge of the window it has left the space
// behind, so it has come to one of the aisles' regions, or else to a doorway.
fn Chart.serves_space(self, space: Shape, room: Room) -> Bool {
  Rect { left, right, front, back } = space.bounds
  window = space.bounds.grown(leaving_distance)
  barriers = @barriers.opened_to(space, room)
  around = Sweep(barriers.all(), window, radius)
  start = around.region_at(Place { x: F64(left + right) / 2.0, y: F64(front + back) / 2.0 })
    else panic("a wheelchair space is open floor, with room for the circle")

  around.lanes.any(lane => lane.region == start and @has_way_from(lane))
    or room.shapes_of(:exit).any(doorway => {
      doorway.bounds.overlaps(window)
        and thresholds_of(doorway, barriers).any(place => around.region_at(place) == start)
    })
}

fn Chart.has_way_from(self, lane: Lane) -> Bool {
  @swept.lanes_between(lane.y, lane.y)
    .any(other => other.span.overlaps(lane.span) and @served.has(other.region))
}
