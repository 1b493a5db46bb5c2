// All that the estimator says about one church.
import ./design { Design, Dimension }
import ./room { Room }

pub data Job { room: Room, design: Design, spacing: Spacing, sections: Sections }
  where spacing.min >= design.depth + room.legroom, design.seat_width <= sections.max_length

pub type Step = Int where 1 <= it <= 20_000
pub type SetupCost = Int where 0 <= it <= 1_000_000

// The distances to try from the front of one row to the front of the next. Both the spacing and
// the first row's place move by `step`.
pub data Spacing { min: Dimension, max: Dimension, step: Step = 10 }
  where min <= max, "min is above max"

pub data Sections {
  max_length: Dimension,       // the delivery limit
  setup_cost: SetupCost = 10,  // setting up for a size takes as much work as this many sections
}

pub fn Job.max_section_seats(self) -> Int { @sections.max_length / @design.seat_width }
