#!/bin/sh
# Looks for ways in the largest room, with 100 km of aisles and 100 wheelchair spaces. Each
# aisle that runs to the back has a pillar in it, which leaves 750 mm.
set -eu

aisles='{"rectangle": [[-250000, 248000], [250000, 250000]]}' pillars= spaces=
for x in $(seq -250000 2500 247500); do
  aisles="$aisles, {\"rectangle\": [[$x, -250000], [$((x + 1200)), 248000]]}"
  at="[$((x + 250)), $((x / 2))]"
  pillars="$pillars${pillars:+,}{\"circle\": {\"at\": $at, \"diameter\": 400}}"
  if [ "$x" -lt 0 ]; then
    spaces="$spaces${spaces:+,}{\"rectangle\": [[$((x + 1200)), 9000], [$((x + 2100)), 10400]]}"
  fi
done

survey() {
  cat <<END
{
  "outline": [[-250000, -250000], [250000, -250000], [250000, 250000], [-250000, 250000]],
  "aisles": [$aisles],
  "exits": [{"line": [[-250000, 248500], [-250000, 249250]]}],
  "wheelchair_spaces": [$spaces],
  "pillars": [$pillars],
  "obstacles": [$1],
  "clearances": {
    "legroom": 400, "wall": 0, "pillar": 0, "obstacle": 0, "exit": 200, "wheelchair_space": 0
  },
  "pew": {"seat_width": 500, "depth": 500, "end_width": 50, "max_span": 1200},
  "row_spacing": {"min": 20000, "max": 20000, "step": 20000},
  "sections": {"max_length": 2000},
  "way_out": [{"legroom": 400, "one_aisle": 9, "two_aisles": 18}]
}
END
}

survey '' | "$PROGRAM" - > report
grep -q 'and 100 wheelchair spaces$' report

# This screen seals off 750 mm at the front of the last aisle.
code=0
survey '{"rectangle": [[247500, -249250], [250000, -249249]]}' | "$PROGRAM" - 2> message || code=$?
test "$code" = 2
grep -q 'aisles\[200\]: has no way' message
