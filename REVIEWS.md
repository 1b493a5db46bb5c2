# Reviews

## 2027-01-08, at 04e5ca7

**No bug found.** Five gaps and a slow case are listed below, for the owner to decide.

### What was tried
- The 23 given cases. All match.
- 5,422 random surveys against a separately written search, with slanted and round aisles, recesses,
  far-off origins, `way_out` and `overlength`. Every pew's place and seats, the ties, the seats given
  up and the sections to make agreed, and every joint and span was supported. Another 21,157
  accepted surveys gave no panic, and 2,161 sketches showed every pew and joint.
- `overlength` at and past its limits, in the wrong types, and on each side of the delivery limit
  for one, two and three seats.
- Repeated and misspelled fields, two shapes in one area, a byte-order mark, UTF-16, deep nesting,
  a survey twice or inside another, and the chapel cut short at every byte. A link, a pipe, a full
  disk, and the report fed back in.
- The smallest room, a 250 m fan with sections of 20 m, and an apse of 5,000 walls.

### For the owner to decide
Each of these follows the rules as they're written, but could hurt a user. Worst first. Cases 1 to 5
change this survey, which has 96 seats, and each exits with 0 and no warning.

```json
{"outline": [[0, 0], [8000, 0], [8000, 8000], [0, 8000]],
 "aisles": [{"rectangle": [[3400, 0], [4600, 8000]]}],
 "exits": [{"line": [[3500, 8000], [4500, 8000]]}],
 "wheelchair_spaces": [],
 "clearances": {"legroom": 400, "wall": 0, "pillar": 0, "obstacle": 0, "exit": 200,
                "wheelchair_space": 0},
 "pew": {"seat_width": 500, "depth": 500, "end_width": 50, "max_span": 1200},
 "row_spacing": {"min": 900, "max": 900},
 "sections": {"max_length": 2000},
 "way_out": [{"legroom": 400, "one_aisle": 9, "two_aisles": 18}]}
```

1. **Should an aisle that's wholly blocked still lead out?** Add a screen from wall to wall,
   `"obstacles": [{"rectangle": [[0, 4500], [8000, 4600]]}]`. The report has 84 seats and "0 seats
   given up for the way out", though 60 are sealed off from the only door. It's the same if the
   aisle is drawn through a wall of the outline. README.md says that aisles are taken as drawn.
2. **Should pews be allowed to box in a wheelchair space?** Add the space
   `{"rectangle": [[2500, 1600], [3400, 3000]]}`, and make the aisles the rectangles
   `[[3400, 3000], [4600, 8000]]`, `[[7000, 0], [8000, 8000]]` and `[[3400, 7200], [8000, 8000]]`.
   The space meets an aisle at just a corner, which passes the `way_out` check. The program then
   puts pews on all four sides, so its way to the aisle is 400 mm wide, and counts the space. One
   that's parted from its aisle by a 20 mm screen passes too. Without `way_out`, nothing is checked.
3. **Should a doorway inside the room count as a way out?** README.md says to draw a screen's or a
   porch's doorway there. Make the only exit `{"line": [[3500, 1000], [4500, 1000]]}`. All 96 seats
   have a "way out" of a room with no door in its walls. If the room also has a real door, an aisle
   that reaches only the inner one is still accepted.
4. **Should a wheelchair space have a least size?** Give one of 90 by 140, as if in centimetres:
   `{"rectangle": [[3310, 1800], [3400, 1940]]}`. The report has 96 seats "and 1 wheelchair space",
   with pews where the wheelchair was meant to go. At 900 by 1400 it has 88 seats.
5. **Should a survey need an exit?** With `"exits": []` and no `way_out`, a plan is printed, and no
   door is kept clear.
6. **Is a slow search at 1 mm steps acceptable?** The survey in test/cathedral.sh takes 1 s, and
   about 20 s with twelve `way_out` entries. With a round apse of 360 walls too, it takes 84 s, and
   with side and cross aisles as well, about three minutes. At the default step those two take 10 s
   and 16 s, for the same number of seats. README.md warns of the table's cost. A room of 500 m
   square, with every spacing from 400 to 20,000 mm at 1 mm steps, was stopped after over three
   minutes.
