#!/bin/sh
# Lays out the largest room under a table of twelve entries, trying every millimetre. Each row has
# space for 2,489 seats between its two aisles.
set -eu

entries=
for at in $(seq 0 11); do
  counts="\"one_aisle\": $((7 + at)), \"two_aisles\": $((14 + 2 * at))"
  entries="$entries${entries:+,}{\"legroom\": $((400 + 10 * at)), $counts}"
done

"$PROGRAM" - > report <<END
{
  "outline": [[-250000, -250000], [250000, -250000], [250000, 250000], [-250000, 250000]],
  "aisles": [
    {"rectangle": [[-250000, -250000], [-249000, 250000]]},
    {"rectangle": [[249000, -250000], [250000, 250000]]}
  ],
  "exits": [{"line": [[-250000, 250000], [250000, 250000]]}],
  "wheelchair_spaces": [],
  "clearances": {
    "legroom": 400, "wall": 0, "pillar": 0, "obstacle": 0, "exit": 2000, "wheelchair_space": 0
  },
  "pew": {"seat_width": 200, "depth": 500, "end_width": 45, "max_span": 1200},
  "row_spacing": {"min": 900, "max": 1010, "step": 1},
  "sections": {"max_length": 3000},
  "way_out": [$entries]
}
END

# The 498 m in front of the exit's clearance take 493 rows of 36, or 553 full ones with no table.
grep -qx '17,748 seats in 493 pews, and 0 wheelchair spaces' report
grep -qx 'Way out: 510 mm legroom, at most 18 seats to one aisle or 36 between two' report
grep -qx '1,358,669 seats given up for the way out' report
