// Follows the aisles from the exits, to find anything that they don't join up.
import ./room { Feature, Room }

pub const tolerance = 25  // things that come this near to each other meet

// The joining up that rule 13 of NOTES.md asks for. The 25 is the README's promise, so it doesn't
// follow `tolerance`.
pub spec fn join_everything(room: Room) -> Bool {
  every feature in room.features {
    match feature.kind {
      :aisle => any count: Int { leads_out(feature, count, room) }
      :exit | :wheelchair_space => any aisle in room.features {
        aisle.kind == :aisle and aisle.shape.reaches(feature.shape, 25)
      }
      :obstacle | :pillar => true
    }
  }
}

// This begins a chain of `count` aisles, in which each meets the next and the last meets an exit.
spec fn leads_out(feature: Feature, count: Int, room: Room) -> Bool {
  decreases count

  if count <= 0 { return feature.kind == :exit }
  feature.kind == :aisle and any next in room.features {
    feature.shape.reaches(next.shape, 25) and leads_out(next, count - 1, room)
  }
}

// The position of the first feature that's an aisle with no chain to an exit, or is an exit or a
// wheelchair space that meets no aisle.
pub fn first_cut_off(room: Room) -> Int? {
  claim if result is some(at) { 0 <= at < room.features.size } else { join_everything(room) }

  counts = count_aisles_to_exit(room)
  for at, feature in room.features {
    is_joined = match feature.kind {
      :aisle => counts[at] is not none
      :exit | :wheelchair_space => room.features.any(other => is_aisle_that_meets(other, feature))
      :obstacle | :pillar => true
    }

    if not is_joined { return at }
  }

  none
}

// For each feature, how many aisles there are in some chain from it to an exit, if it has one.
fn count_aisles_to_exit(room: Room) -> List<Int?> {
  claim result.size == room.features.size
  claim every at, slot in result {
    if slot is some(count) { count >= 0 and leads_out(room.features[at], count, room) }
  }

  var counts = room.features.map(feature => if feature.kind == :exit { some(0) } else { none })
  var to_follow = List.filled_by(counts.size, at => at).filter(at => counts[at] is not none)
  while to_follow.pop() is some(reached) {
    count = counts[reached] else panic("only what's been reached is followed")
    for at, feature in room.features {
      if counts[at] is none and is_aisle_that_meets(feature, room.features[reached]) {
        counts[at] = count + 1
        to_follow.push(at)
      }
    }
  }

  counts
}

fn is_aisle_that_meets(feature: Feature, other: Feature) -> Bool {
  feature.kind == :aisle and feature.shape.meets(other.shape, tolerance)
}
