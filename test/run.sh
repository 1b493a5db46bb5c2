#!/bin/sh
# Tries the built program, $PROGRAM, on a real file and on a pipe.
set -eu

cat > hall.json <<'END'
{
  "outline": [[0, 0], [5400, 0], [5400, 9000], [0, 9000]],
  "aisles": [{"rectangle": [[2100, 0], [3300, 9000]]}],
  "exits": [],
  "wheelchair_spaces": [{"rectangle": [[1200, 0], [2100, 1400]]}],
  "clearances": {
    "legroom": 400, "wall": 0, "pillar": 0, "obstacle": 0, "exit": 900, "wheelchair_space": 0
  },
  "pew": {"seat_width": 500, "depth": 500, "end_width": 50, "max_span": 1200},
  "row_spacing": {"min": 900, "max": 1000},
  "sections": {"max_length": 2000}
}
END

# Ten rows have eight seats each, and two of them give up two seats to the wheelchair space.
"$PROGRAM" hall.json > report
grep -qx '76 seats in 20 pews, and 1 wheelchair space' report
cat hall.json | "$PROGRAM" - | diff - report

code=0
"$PROGRAM" missing.json 2> message || code=$?
test "$code" = 2
grep -q 'no such file or folder' message

if [ -c /dev/full ]; then
  code=0
  "$PROGRAM" hall.json > /dev/full 2> message || code=$?
  test "$code" = 3
  grep -q 'the output is incomplete' message
fi
