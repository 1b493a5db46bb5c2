#!/bin/sh
# Lays out a room whose coordinates and lengths are at the survey's limits, where the geometry's
# products are largest.
set -eu

"$PROGRAM" - > report <<'END'
{
  "outline": [[-250000, -250000], [250000, 250000], [-250000, 250000]],
  "aisles": [],
  "exits": [{"line": [[-250000, -250000], [250000, 250000]]}],
  "wheelchair_spaces": [],
  "pillars": [{"circle": {"at": [250000, 250000], "diameter": 250000}}],
  "clearances": {
    "legroom": 10000, "wall": 20000, "pillar": 20000, "obstacle": 20000, "exit": 20000,
    "wheelchair_space": 20000
  },
  "pew": {"seat_width": 20000, "depth": 10000, "end_width": 20000, "max_span": 20000},
  "row_spacing": {"min": 20000, "max": 20000, "step": 1},
  "sections": {"max_length": 20000, "setup_cost": 1000000}
}
END

# Each pew has to be 20 m from the left wall, the back wall, the diagonal and the pillar's rim.
awk '
  is_pew {
    pews++; left = $2; front = $3; right = left + $4; back = front + 10000
    if (left < -230000 || back > 230000 || front - right < 20000 * sqrt(2) ||
        (250000 - right) ^ 2 + (250000 - back) ^ 2 < 145000 ^ 2) { print "too near: " $0; failed = 1 }
  }
  $1 == "Pew" { is_pew = 1 }
  END { if (pews != 18) { print pews " pews"; failed = 1 }; exit failed }
' report
