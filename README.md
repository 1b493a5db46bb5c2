# Church Pew Layout

Fits rows of pews around a church's aisles and pillars, and divides them into at most three sizes
of section that fit through the door. It prints a floor plan, a seat count, a workshop list, and
each pew's place, sections and supports.

    stet build
    tmp/main examples/chapel.json

That report begins:

```text
FLOOR PLAN
The front is at the top. A character is about 179 mm wide and 450 mm deep.

             ##########################################
            ##  XXXXXXXXXXXXXXXXXXXXXXXXXXXXXXXXXXXX  ##
           ##     XXXXXXXXXXXXXXXXXXXXXXXXXXXXXXXX     ##
         ###        XXXXXXXXXXXXXXXXXXXXXXXXXXXX        ###
        ##               WWWWW........                    ##
       ## [=======|=====]WWWWW........[=====|=======|====] ##
      ##                 WWWWW........                      ##
    ### [=======|=======]     ........[=====|=======|====]   ###
   ##                         ........                         ##
  ##   [=======|=======|=====]........[=======|========|====]   ##
 ##                           ........                           ##
##  [=======|========|=======]........[=======|========|=======]  ##
#                             ........                             #
#[=======]     [=======|=====]........[=======|=====]     [=======]#
#        OOOOO                ........                OOOOO        #
#  [====] OOOO [=======|=====]........[=======|=====] OOOO [====]  #
#                             ........                             #
#[========|====|=======|=====]........[=======|=====|=======|=====]#
#                             ........                             #
#[========|====|=======|=====]........WWWWW[=====|=======|====]    #
#                             ........WWWWW                        #
#[========|====|=======|=====]........WWWWW[=======|=======]       #
#..................................................................E
#..................................................................E
##############################EEEEEEEE#############################E

[==|==] pew, with a joint   . aisle   W wheelchair space   E exit
O pillar   X obstacle   # wall

SEAT COUNT
142 seats in 22 pews, and 2 wheelchair spaces
9 rows at a spacing of 900 mm
Check the way in to 21 seats. These pews have no straight path to an aisle:
  1.1  2.1  6.1  6.4  9.2

WORKSHOP LIST
Make  Part
  32  3-seat section, 1500 mm long, supported at 750
  23  2-seat section, 1000 mm long
  65  support
  22  left end
  22  right end
```

Pass `-` to read standard input. The exit code is 1 if no pew fits, 2 if the survey can't be read
or is wrong, and 3 if the output was lost.

## The survey

Start from a copy of [examples/chapel.json](examples/chapel.json). Lengths are whole millimetres.
A point is `[x, y]`, with x to the right and y toward the back. Rows run along x and face the front.

| Field | What it holds |
|-|-|
| `outline` | The floor's corners, in order around the room |
| `aisles` | A list of areas |
| `exits` | A list of doorways, each `{"line": [point, point]}` |
| `wheelchair_spaces` | A list of rectangles |
| `pillars`, `obstacles` | Optional lists of areas. An obstacle is anything else in the way, such as the chancel |
| `clearances` | The `legroom` in front of a pew, and its least distance from a `wall`, `pillar`, `obstacle`, `exit` and `wheelchair_space`. All six are needed |
| `pew` | `seat_width`, `depth`, each end's `end_width`, the `max_span` between supports, and the `min_seats` in a pew (default 2) |
| `row_spacing` | The `min` and `max` from one row's front to the next, and the `step` between the spacings and offsets to try (default 10) |
| `sections` | The delivery limit, `max_length`, and a `setup_cost` (default 10): another size is used only if it's needed, or saves more than that many sections |

An area is `{"rectangle": [corner, opposite corner]}`, `{"circle": {"at": point, "diameter": 600}}`
or `{"polygon": [point, point, point, …]}`.

The layout with the most seats wins. Of those, the one that's least work to make wins, counting one
for each section and `setup_cost` for each different size.

## What's proved, checked and tested

**Proved,** for every plan that's made:
- A pew's length is exactly its counted whole seats and its two ends.
- A pew's sections add up to its seats, and each fits the delivery limit.
- Every joint has a support, and no stretch longer than `max_span` goes without one.
- The tally of sections, supports and ends is exact for the pews that it's given.
- When the distance test passes a pew and an edge, no point of one is nearer the other than asked.

**Checked on every run,** before anything is printed: each pew is inside the room, is clear of every
aisle, exit, wheelchair space and clearance, and has its legroom, with no other pew in it or in the
pew's own place. That check is built on the proved distance test. The rest of it is only tested:
which clearance applies, what's inside a shape, and overlaps where the clearance is 0.

**Only tested:** that no spacing and offset on the steps has more seats, that no other three sizes
are less work, reading the survey, the warning about the way in, and the printed text and drawing.
