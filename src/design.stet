// The measurements that all the pews share. A pew is a bench of whole seats between two ends.

// Lengths are in millimetres. The lower limit catches one that was given in inches or centimetres.
pub type Dimension = Int where 200 <= it <= 20_000
pub type Allowance = Int where 0 <= it <= 20_000
pub type SeatCount = Int where 1 <= it <= 10_000

pub data Design {
  seat_width: Dimension,
  depth: Dimension,
  end_width: Allowance,
  max_span: Dimension,  // the longest stretch of bench that can go without a support
  min_seats: SeatCount = 2,
}

pub fn Design.length_of(self, seats: Int) -> Int { @end_width + seats * @seat_width + @end_width }

// The seats of the longest pew that fits in `width`, or none if that's too few to be worth making.
pub fn Design.seats_within(self, width: Int) -> Int? {
  claim (result is none) == (width < 2 * @end_width + @min_seats * @seat_width)
  claim if result is some(seats) {
    seats * @seat_width <= width - 2 * @end_width < (seats + 1) * @seat_width
  }

  seats = (width - 2 * @end_width).floor_div(@seat_width)
  if seats >= @min_seats { seats } else { none }
}
