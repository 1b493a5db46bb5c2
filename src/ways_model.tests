// Looks for ways slowly and plainly, with the tape measure alone. It sets posts along everything
// that's in the way, and moves a circle from cell to cell of a fine grid.
import math { tau }
import ./geometry { Point, Rect }
import ./measure { Figure }
import ./sketch { Sketch }

const cell = 25

// A grid can't be exact, so there's one search whose ways have to count, and one that misses none
// that may. Each has its circle's radius, and half of the widest gap that it bridges.
data Search { radius: F64, half_gap: F64 }

const strict = Search { radius: 351.0, half_gap: 12.501 }
const lenient = Search { radius: 275.0, half_gap: 12.7 }

pub type Verdict = has_way | has_none | too_near_to_tell

// The name of each aisle and then each wheelchair space, and what's found of it.
pub fn verdicts(drawn: Sketch) -> List<(Text, Verdict)> {
  aisles = drawn.aisles.map(aisle => aisle.figure())
  var found = aisle_verdicts(drawn, aisles)
  for at, area in drawn.wheelchair_spaces {
    space = area.figure()
    [is_good, is_possible] = [strict, lenient].map(search => {
      grid = Grid(drawn, aisles + [space], search)
      grid.reached().any(place => is_well_inside(place, space))
    }) else panic("there are two searches")

    found.push(("wheelchair_spaces[{at}]", verdict(is_good, not is_possible)))
  }

  found
}

fn is_well_inside(place: Point, space: Figure) -> Bool {
  measure.keeps_away(Rect.around([place]).grown(351), space, 0, inside: true)
}

fn aisle_verdicts(drawn: Sketch, aisles: [Figure]) -> List<(Text, Verdict)> {
  (tight, loose) = (Grid(drawn, aisles, strict), Grid(drawn, aisles, lenient))
  (surely, maybe) = (tight.reached(), loose.reached())

  List.filled_by(aisles.size, at => {
    near = loose.room.keys().filter(place => distance(aisles[at], place) <= 80.0)
    inside = near.filter(place => distance(aisles[at], place) <= 0.0)

    is_good = inside.any(place => surely.has(place) and tight.room[place] >= strict.radius)
      and near.all(place => surely.has(place) or loose.room[place] < 355.0)
    is_bad = not near.any(place => maybe.has(place))
      or inside.any(place => not maybe.has(place) and tight.room[place] > 376.0)
    ("aisles[{at}]", verdict(is_good, is_bad))
  })
}

fn verdict(is_good: Bool, is_bad: Bool) -> Verdict {
  if is_good { :has_way } else if is_bad { :has_none } else { :too_near_to_tell }
}

fn distance(figure: Figure, place: Point) -> F64 {
  figure.distance_from(F64(place.x), F64(place.y))
}

// At a doorway, a post that's no more than `sill` short of the line isn't in the way.
data Post { x: F64, y: F64, radius: F64, sill: F64 }

fn Post.room_at(self, place: Point) -> F64 {
  (dx, dy) = (@x - F64(place.x), @y - F64(place.y))
  (dx * dx + dy * dy).sqrt() - @radius
}

// Points every 20 mm or less along the figure's sides, moved out and in by `offset`.
fn border(figure: Figure, offset: F64) -> List<(F64, F64)> {
  var places = List<(F64, F64)>()
  for at, from in figure.corners {
    to = figure.corners[(at + 1) % figure.corners.size]
    (x, y, dx, dy) = (F64(from.x), F64(from.y), F64(to.x - from.x), F64(to.y - from.y))
    length = dx.hypot(dy)
    steps = (length / 20.0).ceil().to_int_clamped()
    for step in 0..steps {
      along = F64(step) / F64(steps)
      for side in [offset / length, -offset / length] {
        places.push((x + along * dx + side * dy, y + along * dy - side * dx))
      }
    }

    (reach, turns) = (F64(figure.radius) + offset, 8 + figure.radius / 3)
    for step in 0..turns {
      angle = tau * F64(step) / F64(turns)
      places.push((x + reach * angle.cos(), y + reach * angle.sin()))
    }
  }

  places.dedup()
  places
}

type Grid {
  radius: F64,
  posts: List<Post>,
  doorways: List<Figure>,
  room: Map<Point, F64>,  // for each cell of the floor, the largest radius that fits, up to 400
}

// The circle keeps to these figures.
fn Grid.new(drawn: Sketch, floors: [Figure], search: Search) -> Grid {
  outline = drawn.floor().outline
  solids = (drawn.pillars + drawn.obstacles).map(area => area.figure())

  var posts = border(outline, 0.0).map(((x, y)) => Post { x, y, radius: 0.0, sill: 25.1 })
  for (x, y) in solids.flat_map(solid => border(solid, 0.0)) {
    posts.push(Post { x, y, radius: 0.0, sill: 0.75 })
  }

  for (x, y) in floors.flat_map(floor => border(floor, search.half_gap + 0.001)) {
    if floors.all(floor => floor.distance_from(x, y) > search.half_gap) {
      posts.push(Post { x, y, radius: search.half_gap, sill: search.half_gap })
    }
  }

  bounds = Rect.around(outline.corners)
  var room = Map<Point, F64>()
  for y in bounds.front.round_up(cell)..bounds.back by cell {
    level = posts.filter(post => (post.y - F64(y)).abs() < 420.0)
    for x in bounds.left.round_up(cell)..bounds.right by cell {
      place = Point { x, y }
      is_floor = floors.any(floor => distance(floor, place) <= 13.0)
        and distance(outline, place) <= 0.0
        and solids.all(solid => distance(solid, place) > 0.0)
      if not is_floor { continue }

      var most = 400.0
      for post in level {
        if (post.x - F64(x)).abs() < 420.0 { most = min(most, post.room_at(place)) }
      }

      room[place] = most
    }
  }

  doorways = drawn.doorways().map(doorway => doorway.figure())
  Grid { radius: search.radius, posts, doorways, room }
}

// The cells from which the circle gets out.
fn Grid.reached(self) -> Set<Point> {
  var passable = Set<Point>(), reached = Set<Point>(), to_follow = List<Point>()
  for place, room in @room {
    left_to_go = @doorways.filter_map(doorway => @depth_in(doorway, place)).min()
    if room >= @radius or left_to_go is not none { passable.add(place) }
    if left_to_go is some(depth) and depth <= 55.0 { to_follow.push(place) }
  }

  while to_follow.pop() is some(place) {
    if reached.has(place) or not passable.has(place) { continue }

    reached.add(place)
    for dx in [-cell, 0, cell] {
      for dy in [-cell, 0, cell] { to_follow.push(Point { x: place.x + dx, y: place.y + dy }) }
    }
  }

  reached
}

// If the circle is partway through this doorway, how far its centre still is from the line.
fn Grid.depth_in(self, doorway: Figure, place: Point) -> F64? {
  [from, to] = doorway.corners else panic("a doorway has two ends")
  (dx, dy) = (F64(to.x - from.x), F64(to.y - from.y))
  (px, py, width) = (F64(place.x - from.x), F64(place.y - from.y), dx.hypot(dy))
  (along, depth) = ((px * dx + py * dy) / width, (py * dx - px * dy) / width)
  if depth.abs() > @radius + 50.0 or not (0.0 <= along <= width) { return none }
  if min(along, width - along).hypot(depth) < @radius { return none }

  side = if depth < 0.0 { -1.0 } else { 1.0 }
  fits = @posts.all(post => {
    post.room_at(place) >= @radius
      or side * ((post.y - F64(from.y)) * dx - (post.x - F64(from.x)) * dy) / width <= post.sill
  })

  if fits { depth.abs() } else { none }
}
