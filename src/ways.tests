// These tests give the reader whole surveys, and look at what it refuses.
import random
import ./churches { square }
import ./measure
import ./refusal
import ./sketch { Area, Circle, Exit, Position, Sketch }
import ./ways_model

fn rectangle(left: Int, front: Int, right: Int, back: Int) -> Area {
  :rectangle((left, front), (right, back))
}

fn disc(x: Int, y: Int, diameter: Int) -> Area { :circle(Circle { at: (x, y), diameter }) }

fn door(x: Int, y: Int, to_x: Int, to_y: Int) -> Exit { Exit { line: ((x, y), (to_x, to_y)) } }

// The item that's refused for having no way, or "accepted", or else the whole of another refusal.
fn outcome(drawn: Sketch) -> Text {
  refused = refusal.of(drawn.text()) else return "accepted"
  if refused.is_for_no_way() { refused.item } else { refused.message }
}

// The survey turned about the origin, to the nearest millimetre. It has no wheelchair spaces.
fn turned(drawn: Sketch, degrees: Int) -> Sketch {
  angle = F64(degrees).to_radians()
  Sketch {
    ..drawn,
    outline: drawn.outline.map(corner => turn(corner, angle)),
    aisles: drawn.aisles.map(area => turn_area(area, angle)),
    exits: drawn.exits.map(exit => Exit {
      line: (turn(exit.line.0, angle), turn(exit.line.1, angle)),
    }),
    pillars: drawn.pillars.map(area => turn_area(area, angle)),
    obstacles: drawn.obstacles.map(area => turn_area(area, angle)),
  }
}

fn turn_area(area: Area, angle: F64) -> Area {
  if area is :circle(circle) {
    return :circle(Circle { ..circle, at: turn(circle.at, angle) })
  }

  :polygon(area.figure().corners.map(corner => turn((corner.x, corner.y), angle)))
}

fn turn(position: Position, angle: F64) -> Position {
  (x, y) = (F64(position.0), F64(position.1))
  (
    (x * angle.cos() - y * angle.sin()).round().to_int_clamped(),
    (x * angle.sin() + y * angle.cos()).round().to_int_clamped(),
  )
}

type Pinch =
  | screen
  | pillar
  | partition
  | waist
  | join
  | join_over_a_gap
  | join_beside_a_wider_gap
  | narrow_doorway
  | doorway_to_one_side
  | doorway_outside_the_wall
  | porch
  | slanted_aisle

// The square room, where the first aisle's only way is this wide at one place.
fn pinched(pinch: Pinch, width: Int) -> Sketch {
  var drawn = square
  (x, back) = (4600 - width, rectangle(3400, 4000, 4600, 8000))
  match pinch {
    :screen => drawn.obstacles = [rectangle(0, 4000, x, 4005), rectangle(4600, 4000, 8000, 4005)]
    :pillar => drawn.pillars = [disc(x - 500, 4000, 1000)]
    :partition => drawn.outline += [(0, 4020), (x, 4020), (x, 4000), (0, 4000)]
    :waist =>
      drawn.aisles = [:polygon([(3400, 0), (4600, 0), (4600, 8000), (3400, 8000), (x, 4000)])]
    :join => drawn.aisles = [rectangle(x, 0, x + 1200, 4000), back]
    :join_over_a_gap => drawn.aisles = [rectangle(x, 0, x + 1200, 3977), back]
    :join_beside_a_wider_gap => drawn.aisles = [
      :polygon([(3400, 0), (4600, 0), (4600, 4000), (x, 4000), (x, 3973), (3400, 3973)]),
      back,
    ]
    :narrow_doorway => drawn.exits = [door(3500, 7000, 3500 + width, 7000)]
    :doorway_to_one_side => drawn.exits = [door(x, 8000, x + 1200, 8000)]
    :doorway_outside_the_wall => {
      drawn.aisles = [rectangle(3400, 0, 4600, 9000)]
      drawn.exits = [door(4600, 8023, x, 8023)]
    }
    :porch => {
      drawn.aisles = [rectangle(3400, 0, 4600, 6977)]
      drawn.obstacles = [rectangle(x, 7000, 4600, 8000)]
      drawn.exits = [door(x, 7000, 4600, 7000)]
    }
    :slanted_aisle => {
      // This meets the wall at 30 degrees.
      drawn.aisles = [
        :polygon([
          (0, 5113),
          (0, 5113 - width * 1155 / 1000),
          (5000 + 2 * width, 8000),
          (5000, 8000),
        ]),
      ]
      drawn.exits = [door(4800, 8000, 7000, 8000)]
    }
  }

  drawn
}

type Degrees = Int where 0 <= it < 360
type TooNarrow = Int where 455 <= it <= 588

test "a way of 700 mm counts and one under 590 mm doesn't, whatever pinches it" (
  degrees: Degrees,
  too_narrow: TooNarrow,
) {
  pinch = each(Pinch.all)
  expect outcome(turned(pinched(pinch, each(702, 750)), degrees)) == "accepted"
  expect outcome(turned(pinched(pinch, too_narrow), degrees)) == "aisles[0]"
}

// What narrows the opening from a wheelchair space onto its aisle.
type SpacePinch = short_aisle | screen | wider_gap

// The square room, with a wheelchair space that's `gap` from the aisle, and whose only way onto it
// is this wide.
fn with_pinched_space(pinch: SpacePinch, width: Int, gap: Int) -> Sketch {
  var drawn = Sketch {
    ..square,
    wheelchair_spaces: [rectangle(2500 - gap, 1600, 3400 - gap, 3000)],
  }

  y = 3000 - width
  match pinch {
    :short_aisle => drawn.aisles = [rectangle(3400, y, 4600, 8000)]
    :screen => drawn.obstacles = [rectangle(3400, 1000, 3401, y), rectangle(3400, 3000, 3401, 3500)]
    :wider_gap => {
      // In front of the opening, the aisle is 26 mm from the space, which is too far to bridge.
      x = 3426 - gap
      drawn.aisles = [:polygon([(x, 0), (4600, 0), (4600, 8000), (3400, 8000), (3400, y), (x, y)])]
    }
  }

  drawn
}

test "a wheelchair space needs as wide a way onto its aisle" (too_narrow: TooNarrow) {
  (pinch, gap) = (each(SpacePinch.all), each(0, 25))
  expect outcome(with_pinched_space(pinch, each(700, 750), gap)) == "accepted"
  expect outcome(with_pinched_space(pinch, too_narrow, gap)) == "wheelchair_spaces[0]"
}

// A room of 4 m square, whose aisles, doorways and wheelchair space meet in all sorts of places.
fn clutter(seed: u32) -> Sketch {
  var rng = random.new(seed)
  (left, width) = (1200 + rng.below(400), 700 + rng.below(700))
  (right, front, back) = (left + width, rng.below(2000), 4000 + [0, 0, -25, 300][rng.below(4)])
  var drawn = Sketch {
    ..square,
    outline: [(0, 0), (4000, 0), (4000, 4000), (0, 4000)],
    aisles: [rectangle(left, front, right, back)],
    exits: [door(left + rng.below(500) - 300, 4000, right + rng.below(400) - 100, 4000)],
  }

  for _ in 0..rng.below(3) {
    (x, y) = (right + [-400, 0, 25][rng.below(3)], front - 400 + rng.below(2000))
    (length, depth) = (800 + rng.below(1500), 2 * (300 + rng.below(400)))
    drawn.aisles.push(match rng.below(4) {
      0 => disc(x + depth / 2 - rng.below(400), y + depth / 2, depth)
      1 => :polygon([(x, y), (x + length, y + rng.below(1500) - 500), (x, y + depth + 400)])
      else => rectangle(x, y, x + length, y + depth)
    })

    if rng.chance(0.3) {
      drawn.exits.push(door(x + 100, y + 450, x + 200 + rng.below(800), y + 900))
    }
  }

  for _ in 0..rng.below(3) {
    (x, y) = (400 + rng.below(3400), rng.below(3900))
    if rng.chance(0.5) {
      drawn.pillars.push(disc(x, y, 1 + rng.below(600)))
    } else {
      drawn.obstacles.push(rectangle(x, y, x + 1 + rng.below(2000), y + 1 + rng.below(100)))
    }
  }

  rng.shuffle(edit drawn.aisles)
  if rng.chance(0.5) { drawn = turned(drawn, rng.below(360)) }

  // A wheelchair space is slid sideways until it meets an aisle, if there's room for it there.
  (y, size, step) =
    (drawn.outline[2].1 / 2 - rng.below(2000), 750 + rng.below(300), 1 + rng.below(25))
  for x in -6000..6000 by step {
    space = rectangle(x, y, x + size, y + 1000)
    if not drawn.aisles.any(aisle => measure.meet(aisle.figure(), space.figure())) { continue }

    if drawn.floor().allows_wheelchair(Rect.around(space.figure().corners)) {
      drawn.wheelchair_spaces.push(space)
    }

    break
  }

  drawn
}

test "the first item that a plain search finds no way from is refused" (seed: u32) {
  set_time_limit(120s)
  drawn = clutter(seed +% u32(each(0..4)))
  found = refusal.of(drawn.text())

  // No way is looked for in a survey that has another fault.
  if found is some(refused) and not refused.is_for_no_way() { return }

  for (item, verdict) in ways_model.verdicts(drawn) {
    if found?.item == item {
      expect verdict != :has_way
      return
    }

    expect verdict != :has_none
  }
}

// How far a part is moved, in millimetres, so that it falls differently on the sweep's lines.
type Shift = Int where 0 <= it < 360

test "a part with no way is refused just if it has room for a circle of 750 mm" (shift: Shift) {
  (size, expected) = each((750, "aisles[0]"), (749, "accepted"))
  (x, y) = (3000 + shift, 1000 + shift)
  var drawn = Sketch { ..square, exits: [door(x, 8000, x + 750, 8000)] }
  drawn.obstacles = [rectangle(0, y + size, 8000, y + size + 1)]

  // The part is a square, or a strip that runs across the plan or along it.
  drawn.aisles = [
    each(
      rectangle(x, y, x + size, 8000),
      rectangle(100, y, 7900, 8000),
      rectangle(x, 0, x + size, 8000),
    ),
  ]

  expect outcome(drawn) == expected
}

test "an aisle may taper to a point, run into the chancel or a wall, or hold a pillar" {
  var drawn = square
  drawn.aisles = [
    rectangle(3400, -2000, 4600, 9000),
    :polygon([(4600, 5600), (8000, 6000), (4600, 6400)]),
    rectangle(-3000, 3000, 3400, 4000),
  ]

  drawn.obstacles = [rectangle(2000, 0, 6000, 2000)]
  drawn.pillars = [disc(3650, 5000, 400)]
  expect outcome(turned(drawn, each(0, 30, 90))) == "accepted"
}

test "aisles that are side by side make one wide way, and a screen across both is found" {
  var drawn = Sketch {
    ..square,
    aisles: [rectangle(3500, 0, 3975, 8000), rectangle(4000, 0, 4475, 8000)],
  }

  expect outcome(drawn) == "accepted"

  drawn.obstacles = [rectangle(0, 4000, 8000, 4001)]
  expect outcome(drawn) == "aisles[0]"
}

test "an aisle that's wholly under an obstacle has no way, even to a doorway on its face" {
  var drawn = square
  drawn.aisles.push(rectangle(4600, 1000, 6000, 2500))
  drawn.obstacles = [rectangle(4600, 1000, 6000, 2500)]
  drawn.exits.push(door(4600, 1000, 4600, 2500))
  expect outcome(drawn) == "aisles[1]"
}

test "a doorway's ends may be at its aisle's corners" (degrees: Degrees) {
  drawn = Sketch { ..square, exits: [door(3400, 8000, 4600, 8000)] }
  expect outcome(turned(drawn, degrees)) == "accepted"
}

test "a doorway that gives no way isn't refused, and doesn't block one" {
  var drawn = square
  drawn.exits += [door(3900, 4000, 4100, 4000), door(4600, 2000, 5600, 2000)]
  expect outcome(drawn) == "accepted"

  _ = drawn.exits.remove(0)
  expect outcome(drawn) == "aisles[0]"
}

test "a doorway inside the room counts, whether it's across its aisle, beside it or along it" {
  exit =
    each(door(3500, 1000, 4500, 1000), door(4625, 1000, 4625, 1750), door(4000, 1000, 4000, 1750))

  expect outcome(Sketch { ..square, exits: [exit] }) == "accepted"
}

test "a gap before a doorway is only bridged if nothing stands in it" {
  var drawn = Sketch { ..square, aisles: [rectangle(3400, 0, 4600, 7975)] }
  expect outcome(drawn) == "accepted"

  drawn.obstacles = [rectangle(3000, 7999, 5000, 8000)]
  expect outcome(drawn) == "aisles[0]"
}

test "an exit that meets no aisle is refused before any way is looked for" {
  var drawn = Sketch { ..square, obstacles: [rectangle(0, 4500, 8000, 4600)] }
  drawn.exits.push(door(0, 1000, 0, 2000))
  expect outcome(drawn).starts_with("exits[1]: meets no aisle")
}

test "no way leads through a wheelchair space, from another space or from an aisle" {
  var drawn = Sketch { ..square, aisles: [rectangle(3400, 3000, 4600, 8000)] }
  drawn.wheelchair_spaces = [rectangle(2500, 3000, 3400, 4400), rectangle(2500, 1600, 3400, 3000)]
  expect outcome(drawn) == "wheelchair_spaces[1]"

  // This aisle has a wide side on each space, and a corner on the other aisle.
  drawn.wheelchair_spaces[1] = rectangle(3400, 1600, 4300, 3000)
  drawn.aisles.push(rectangle(2500, 1600, 3400, 3000))
  expect outcome(drawn) == "aisles[1]"
}

test "a wheelchair space may lead straight across a strip of aisle to a doorway" {
  var drawn = Sketch { ..square, wheelchair_spaces: [rectangle(1000, 6000, 1900, 7550)] }
  drawn.aisles.push(rectangle(0, 7550, 4600, 8000))
  expect outcome(drawn) == "wheelchair_spaces[0]"

  drawn.exits.push(door(1000, 8000, 1900, 8000))
  expect outcome(drawn) == "accepted"
}
