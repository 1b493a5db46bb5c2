# Reviews

## 2027-01-08, at 04e5ca7

**No bug found.** Five gaps and a slow case are listed below, for the owner to decide.

### What was tried
- The 23 given cases. All match.
- 5,422 random surveys against a separately written search, with slanted and round aisles, recesses,
  far-off origins, `way_out` and `overlength`. Every pew's place and seats, the ties, the seats given
  up and the sections to make agreed, and every joint and span was supported. Another 21,157
  accepted surveys gave no panic, and 2,161 sketches showed every pew and joint.
- `overlength` at and past its limits, in the wrong types, and on each side of the delivery limit
  for one, two and three seats.
- Repeated and misspelled fields, two shapes in one area, a byte-order mark, UTF-16, deep nesting,
  a survey twice or inside another, and the chapel cut short at every byte. A link, a pipe, a full
  disk, and the report fed back in.
- The smallest room, a 250 m fan with sections of 20 m, and an apse of 5,000 walls.

### For the owner to decide
Each of these follows the rules as they're written, but could hurt a user. Worst first. Cases 1 to 5
change this survey, which has 96 seats, and each exits with 0 and no warning.

```json
{"outline": [[0, 0], [8000, 0], [8000, 8000], [0, 8000]],
 "aisles": [{"rectangle": [[3400, 0], [4600, 8000]]}],
 "exits": [{"line": [[3500, 8000], [4500, 8000]]}],
 "wheelchair_spaces": [],
 "clearances": {"legroom": 400, "wall": 0, "pillar": 0, "obstacle": 0, "exit": 200,
                "wheelchair_space": 0},
 "pew": {"seat_width": 500, "depth": 500, "end_width": 50, "max_span": 1200},
 "row_spacing": {"min": 900, "max": 900},
 "sections": {"max_length": 2000},
 "way_out": [{"legroom": 400, "one_aisle": 9, "two_aisles": 18}]}
```

1. **Should an aisle that's wholly blocked still lead out?** Add a screen from wall to wall,
   `"obstacles": [{"rectangle": [[0, 4500], [8000, 4600]]}]`. The report has 84 seats and "0 seats
   given up for the way out", though 60 are sealed off from the only door. It's the same if the
   aisle is drawn through a wall of the outline. README.md says that aisles are taken as drawn.
2. **Should pews be allowed to box in a wheelchair space?** Add the space
   `{"rectangle": [[2500, 1600], [3400, 3000]]}`, and make the aisles the rectangles
   `[[3400, 3000], [4600, 8000]]`, `[[7000, 0], [8000, 8000]]` and `[[3400, 7200], [8000, 8000]]`.
   The space meets an aisle at just a corner, which passes the `way_out` check. The program then
   puts pews on all four sides, so its way to the aisle is 400 mm wide, and counts the space. One
   that's parted from its aisle by a 20 mm screen passes too. Without `way_out`, nothing is checked.
3. **Should a doorway inside the room count as a way out?** README.md says to draw a screen's or a
   porch's doorway there. Make the only exit `{"line": [[3500, 1000], [4500, 1000]]}`. All 96 seats
   have a "way out" of a room with no door in its walls. If the room also has a real door, an aisle
   that reaches only the inner one is still accepted.
4. **Should a wheelchair space have a least size?** Give one of 90 by 140, as if in centimetres:
   `{"rectangle": [[3310, 1800], [3400, 1940]]}`. The report has 96 seats "and 1 wheelchair space",
   with pews where the wheelchair was meant to go. At 900 by 1400 it has 88 seats.
5. **Should a survey need an exit?** With `"exits": []` and no `way_out`, a plan is printed, and no
   door is kept clear.
6. **Is a slow search at 1 mm steps acceptable?** The survey in test/cathedral.sh takes 1 s, and
   about 20 s with twelve `way_out` entries. With a round apse of 360 walls too, it takes 84 s, and
   with side and cross aisles as well, about three minutes. At the default step those two take 10 s
   and 16 s, for the same number of seats. README.md warns of the table's cost. A room of 500 m
   square, with every spacing from 400 to 20,000 mm at 1 mm steps, was stopped after over three
   minutes.

## 2027-01-08, at e372e87

**No bug found.** The code is the same as at 04e5ca7, so this looks where that review didn't. Six
more gaps are listed for the owner, and the six above still stand.

### What was tried
- 1,653 random surveys of rooms up to 120 m wide, with transepts, buttresses, partitions and curved
  walls, U-shaped and star-shaped obstacles, and delivery limits up to 12 m. The seats, spacing,
  offset, least work and warning about the way in all agreed with a separately written search.
- The 1,640 of those that have a plan, and 1,542 again with a table, changed in ways that shouldn't
  matter: the outline reversed and closed, features repeated and shuffled, entries reordered, the
  origin moved, and the room mirrored. Those with no `overlength` gave the same report, byte for
  byte, as a build from before that ticket.
- 3,287 sketches of such rooms. Each showed every pew, wall and feature in its place. In a room
  that's 100 m wide, a short pew's one character can hide a post, as NOTES.md allows.
- Wrong arguments, a folder, odd file names, closed streams, a slow pipe, CRLF, and numbers with
  points, exponents or too many digits. Refusals named the right feature of several.
- Time, in a nave of 40 m by 100 m with five entries: 4 s with 52 piers of 96 sides, 14 s with
  1,000 posts, and 16 s with four curved aisles of 1,000 corners. Choosing among sections of up to
  100 seats took under 1 s.

### For the owner to decide
Each follows the rules as they're written, and exits with 0 and no warning. Worst first. They
change the survey of 96 seats above.

7. **Should an aisle have a least width?** Make the aisle `[[4000, 0], [4001, 8000]]`. The report
   has 112 seats and "0 seats given up for the way out", though the pews stand 1 mm apart and only
   the back row can reach the door. One of 120 mm, as if in centimetres, gives the same count. Its
   sketch looks like a narrow aisle. A doorway under 200 mm is refused, but an aisle isn't.
8. **Should aisles that touch at a corner lead out?** Make them `[[2200, 0], [3400, 4200]]` and
   `[[3400, 4200], [4600, 8000]]`. Pews are put on both sides of the join, so the 52 seats in front
   all leave by a 400 mm gap between pews 4.2 and 5.1, which the table allows for at most 18. A
   doorway is the same: move it to `[[4600, 8000], [5600, 8000]]`, where just one end touches the
   aisle, and a pew stands across its whole width, 800 mm in. Case 2 is this gap for a wheelchair.
9. **Should a pillar that's wholly outside the room be refused?** With a `pillar` clearance of 300,
   mistype `{"circle": {"at": [500, 4000], "diameter": 600}}` as being at `[-500, 4000]`. It's
   accepted because its clearance reaches the room, and a pew is put through the real pillar.
10. **Should a doorway's line be allowed to leave the room?** Make the outline
    `[[0, 0], [8000, 0], [8000, 4000], [5000, 4000], [5000, 8000], [0, 8000]]`, leave out `way_out`,
    and give the exit `[[5000, 8000], [8000, 4000]]`, as if a wrong corner was copied. It passes,
    though all but its ends are outdoors, so the real door has no clearance. The sketch shows it.
11. **Should the report warn when an overlength turns every pew into single seats?** With a
    `max_length` of 1000, the list has 48 two-seat sections. Add an `overlength` of 40, and it has
    96 one-seat sections. This bears on the open question in NOTES.md.
12. **Should rows start afresh behind a cross aisle?** Add the aisle `[[0, 2700], [8000, 4200]]`.
    The report has 72 seats, since all rows share one offset. There's room for 84 at the same
    spacing, with rows at 400, 1300 and 2200, and at 4200, 5100, 6000 and 6900.
