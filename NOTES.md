# Notes

## Rules that must always hold
Comments in src/ cite these by number.

Of every plan:

1. No pew stands outside the room, or in an aisle, an exit or a required clearance.
2. A wheelchair space stays where the estimator put it. It's never given up for seats, or counted as
   one.
3. Every pew has its legroom, which with `way_out` is the one that's printed. It may lie in an aisle
   or a clearance, but has no wall, pillar, obstacle, wheelchair space or other pew in it.
4. Every seat that's counted is a whole seat, within one pew.
5. Every section is made exactly `overlength` longer than it's fitted, and fits the delivery limit
   at that length. As cut, a pew's sections add up to that pew.
6. Every joint has a support under it.
7. The workshop list has exactly the parts for the pews on the plan.
8. No spacing and offset that's tried gives more seats, or as many with fewer one-seat sections.
   With `way_out`, that's over all its entries, and after the cuts.

Of every survey that gets a plan:

9. Every doorway is at least 200 mm wide, and has no end more than 25 mm outside the room.
10. No wheelchair space is in an aisle or an exit's clearance.
11. Every aisle is at least 450 mm wide, and every wheelchair space is at least 750 mm on each side.

With `way_out`:

12. Every counted seat is in a run that's open to an aisle, and within the printed limit.
13. Every aisle and wheelchair space is joined by aisles to an exit, and has a way of at least
    450 mm to a doorway. So does every part of an aisle that's 750 mm wide.

## Other rules

### Reading a survey
- A survey with several faults is refused for the first, in this order:
  - the JSON, and each field's own limits
  - a spacing under the depth plus the legroom, and then a delivery limit that's too short
  - the shape and place of the outline, and then of each aisle, exit, obstacle, pillar and
    wheelchair space
  - with `way_out`, an aisle, exit or wheelchair space that isn't joined up, and then the table
  - the size of each aisle, and then of each wheelchair space
  - with `way_out`, the ways
- A survey is refused if it has an unknown field, a `way_out` that's null, a polygon that crosses
  itself, a feature whose bounding box and clearance are wholly outside the room, or a wheelchair
  space that isn't on open floor.
- Coordinates are within 250 m of 0, and the pew's measurements, clearances, spacings and delivery
  limit are at most 20 m. Seat width, depth, span, legroom and exit clearance are at least 200 mm,
  which catches other units.
- A circle's odd diameter is rounded up, but a round aisle of 449 mm is still too narrow.

### Ways
- A circle is in an aisle if its centre is, or is within 50 mm of it. The rest of it may lie in
  other aisles, so those that are side by side make one wide way.
- A circle has passed through a doorway once its centre is on the line, with both ends of the line
  outside it. Those ends don't stop a circle that's only going by.

### Placing pews
- All rows share one spacing and offset, across any aisle. A transept needs a survey of its own.
- Offsets begin where a row first has the `legroom` and `wall` clearances from the very front of the
  outline, whatever legroom a `way_out` entry asks for.
- A clearance is a straight-line distance in every direction, and a pew may stand exactly at it. An
  aisle has none, so draw it as wide as it has to be.
- A pew with an aisle at just one end stands against it. Any other stands as near the middle of the
  room as it can. That goes for one that's shortened under `way_out` too.
- If seats, one-seat sections and work tie, fewer sizes win, then sizes that are more alike, then
  wider spacing, then the smaller offset, and then the `way_out` entry whose own legroom is greater.

### Paths and runs
- Without `way_out`, a pew with no straight path to an aisle is counted, even if a screen seals it
  off. A warning names it, with its seats. An aisle anywhere in the pew's own legroom is enough to
  avoid the warning, though it doesn't open a run unless it reaches the end.
- A path is as deep as the legroom, so a blockage in any part of that depth ends it. An aisle that
  only touches the legroom isn't in it.
- When a pew goes for falling below `min_seats`, its other seats count toward the cut. Three pews of
  2 with a limit of 4 keep two, and not one.

### Parts
- A section has the fewest supports that `max_span` allows, evenly spaced.
- Ends and supports are fitted on site, so they're outside the delivery limit.

### The floor plan
- The floor plan has at most 150 columns, and a line of it is no deeper than a pew. The list of pews
  has the exact places.
- A pew's end gives up its character to anything else that's drawn there, but every pew keeps at
  least one.
- The floor plan shows every doorway, and every part of a feature that's in the room, to within two
  columns and a line. If several need one character, it goes to an exit, and then to a wheelchair
  space, a pillar, an obstacle, a wall and an aisle.
