// All that the estimator says about one church.
import ./design { Design, Dimension }
import ./room { Room }
import ./runs { Entry }

pub data Job {
  room: Room,
  design: Design,
  spacing: Spacing,
  sections: Sections,
  way_out: List<Entry> = [],  // empty if the survey has no such table
}
  where spacing.min >= design.depth + room.legroom,
    design.seat_width + sections.overlength <= sections.max_length

pub type Step = Int where 1 <= it <= 20_000
pub type SetupCost = Int where 0 <= it <= 1_000_000
pub type Overlength = Int where 0 <= it <= 300

// The distances to try from the front of one row to the front of the next. Both the spacing and
// the first row's place move by `step`.
pub data Spacing { min: Dimension, max: Dimension, step: Step = 10 }
  where min <= max, "min is above max"

pub data Sections {
  max_length: Dimension,       // the delivery limit
  setup_cost: SetupCost = 10,  // setting up for a size takes as much work as this many sections
  overlength: Overlength = 0,  // each section is made this much too long, and is cut on site
}

// A section still has its overlength when it comes through the door.
pub fn Job.max_section_seats(self) -> Int {
  (@sections.max_length - @sections.overlength) / @design.seat_width
}

// A plan is made under one entry of the table, or under none if there's no table.
pub spec fn Job.may_use(self, entry: Entry?) -> Bool {
  if entry is some(chosen) { @way_out.has(chosen) } else { @way_out.is_empty() }
}

pub fn Job.legroom_under(self, entry: Entry?) -> Size {
  claim result >= @room.legroom and (result == @room.legroom or result == entry?.legroom)
  claim if entry is some(chosen) { result >= chosen.legroom }

  if entry is some(chosen) { max(@room.legroom, chosen.legroom) } else { @room.legroom }
}

pub fn Job.room_under(self, entry: Entry?) -> Room {
  claim identical(result, Room { ..@room, legroom: @legroom_under(entry) })

  Room { ..@room, legroom: @legroom_under(entry) }
}
