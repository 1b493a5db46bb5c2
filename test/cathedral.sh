#!/bin/sh
# Lays out a nave of 40 m by 120 m with 56 pillars, trying every millimetre, and checks that the
# printed totals and workshop list agree with the printed pews.
set -eu

pillars=
for y in $(seq 21000 7000 112000); do
  for x in -14000 -7000 7000 14000; do
    pillars="$pillars${pillars:+,}{\"circle\": {\"at\": [$x, $y], \"diameter\": 1500}}"
  done
done

"$PROGRAM" - > report <<END
{
  "outline": [
    [-6000, 0], [6000, 0], [20000, 18000], [20000, 120000], [-20000, 120000], [-20000, 18000]
  ],
  "aisles": [{"rectangle": [[-1000, 0], [1000, 120000]]}],
  "exits": [{"line": [[-900, 120000], [900, 120000]]}],
  "wheelchair_spaces": [{"rectangle": [[1000, 0], [1900, 1400]]}],
  "pillars": [$pillars],
  "clearances": {
    "legroom": 400, "wall": 100, "pillar": 100, "obstacle": 0, "exit": 2000, "wheelchair_space": 0
  },
  "pew": {"seat_width": 500, "depth": 500, "end_width": 45, "max_span": 1200},
  "row_spacing": {"min": 900, "max": 1100, "step": 1},
  "sections": {"max_length": 3000}
}
END

awk '
  function check(is_right, what) { if (!is_right) { print "wrong " what; failed = 1 } }
  { gsub(",", "") }
  / seats in / { total_seats = $1; total_pews = $4 }
  $3 == "section" { listed[$4] = $1; sizes++ }
  $2 == "support" { listed["support"] = $1 }
  $3 == "end" { listed[$2] = $1 }
  is_pew {
    pews++; seats += $5; used["left"]++; used["right"]++
    for (at = 6; at == 6 || $(at - 1) == "+"; at += 2) { used[$at]++; check($at <= 3000, "length") }
    if ($NF != "-") used["support"] += NF - at + 2
  }
  $1 == "Pew" { is_pew = 1 }
  END {
    check(seats == total_seats && pews == total_pews && seats > 8000, "totals")
    check(sizes <= 3, "number of sizes")
    for (part in used) check(listed[part] == used[part], "count of " part)
    for (part in listed) check(part in used, "part " part)
    exit failed
  }
' report
