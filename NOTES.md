# Notes

## Open questions about the spec
- Should a part of an aisle that's under 750 mm wide need a way too? The ticket only asks it of
  wider parts, so that an aisle can taper. So a screen across an aisle of 700 mm isn't refused, and
  the seats behind it are counted.

## Rules that must always hold
1. No pew stands outside the room, or in an aisle, an exit or a required clearance.
2. A wheelchair space is never given up for seats.
3. Every pew has its legroom, with no wall, pillar or other pew in it.
4. Every seat that's counted is a whole seat, within one pew.
5. Every section fits the delivery length limit as it's made, with its `overlength`. As cut, a pew's
   sections add up to that pew.
6. Every joint has a support under it.
7. The workshop list has exactly the parts for the pews on the plan. Every section on it is made
   exactly `overlength` longer than it's fitted.
8. No plan is printed for a survey with a doorway that's under 200 mm wide, or has an end more than
   25 mm outside the room.
9. No wheelchair space that's counted is in an aisle or an exit's clearance.
10. No plan with as many seats, on the spacings and offsets tried, needs fewer one-seat sections.
    With `way_out`, that's over all its entries, and after the cuts.

With `way_out`:

11. Every counted seat has the printed legroom, in a run that's open to an aisle and within the
    printed limit.
12. Every aisle and wheelchair space is joined by aisles to an exit.
13. No entry, spacing and offset tried leaves more seats.

Of the survey itself:

14. No plan is printed with an aisle under 450 mm wide, or a wheelchair space under 750 mm on either
    side.
15. With `way_out`, no plan is printed if an aisle, any part of one that's 750 mm wide, or a
    wheelchair space has no way to a doorway that's even 450 mm wide.

## Other rules
- The `overlength` counts toward the delivery limit, since a section is cut after it has come
  through the door. A survey is refused if one seat and the overlength are over the limit.
- The estimator places the wheelchair spaces, and they're never moved or counted as seats.
- Without `way_out`, a pew with no straight path to an aisle is counted, even if a screen seals it
  off. A warning names it, with its seats. A wheelchair space blocks a path too.
- A path is as deep as the legroom, so a blockage in any part of that depth ends it. An aisle that
  only touches the legroom isn't in it.
- A run's end is open only if the aisle is at the very end of its legroom or beyond it.
- A pew goes as soon as it falls below `min_seats`, and its other seats count toward the cut. Three
  pews of 2 with a limit of 4 keep two, and not one.
- A circle is in an aisle if its centre is, or is within 50 mm of it. The rest of it may lie in
  other aisles, so those that are side by side make one wide way.
- A circle has passed through a doorway once its centre is on the line, with both ends of the line
  outside it. Those ends aren't in the way of a circle that's only going by.
- An aisle or a wheelchair space is refused for its size after the survey's other faults, and before
  any way is looked for.
- All rows are straight, face one way, and share one spacing and offset, across any aisle. A
  transept needs a survey of its own.
- Ends and supports are fitted on site, so they're outside the delivery limit.
- Only a doorway's ends are measured against the outline. The line between them may leave the room.
- A clearance is a straight-line distance in every direction, and a pew may stand exactly at it. An
  aisle has none, so draw it as wide as it has to be.
- Legroom may lie in an aisle or a clearance, but not in an obstacle or a wheelchair space.
- If seats, one-seat sections and work tie, fewer sizes win, then sizes that are more alike, then
  wider spacing, then the smaller offset, and then the `way_out` entry whose own legroom is greater.
- Offsets begin where a row first has the `legroom` and `wall` clearances from the very front of the
  outline, whatever legroom a `way_out` entry asks for.
- A pew with an aisle at just one end stands against it. Any other stands as near the middle of the
  room as it can. That goes for one that's shortened for the way out too.
- A section has the fewest supports that `max_span` allows, evenly spaced.
- A circle's odd diameter is rounded up, but a round aisle of 449 mm is still too narrow.
- A survey is refused if it has an unknown field, a polygon that crosses itself, a feature whose
  bounding box and clearance are wholly outside the room, a wheelchair space that isn't on open
  floor, or a spacing under the depth plus the legroom.
- A `way_out` that's empty or null is refused, and isn't taken as no table.
- Coordinates are within 250 m of 0, and the pew's measurements, clearances, spacings and delivery
  limit are at most 20 m. Seat width, depth, span, legroom and exit clearance are at least 200 mm,
  which catches other units.
- The floor plan is a sketch of at most 150 columns. The list of pews has the exact places.
- A line of the sketch is no deeper than a pew. A pew's end gives way to anything else that's drawn
  there, but every pew keeps at least one character.
- The sketch shows every doorway, and every part of a feature that's in the room, to within two
  columns and a line. If several need one character, it goes to an exit, and then to a wheelchair
  space, a pillar, an obstacle, a wall and an aisle.
