# Notes

## Rules that must always hold
1. No pew stands outside the room, or in an aisle, an exit or a required clearance.
2. A wheelchair space is never given up for seats.
3. Every pew has its legroom, with no wall, pillar or other pew in it.
4. Every seat that's counted is a whole seat, within one pew.
5. Every section fits the delivery length limit, and a pew's sections add up to that pew.
6. Every joint has a support under it.
7. The workshop list has exactly the parts for the pews on the plan.
