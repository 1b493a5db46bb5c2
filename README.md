# Church Pew Layout

This command helps a pew maker to quote for a church. You give it a *survey*, which is a JSON file
that describes the floor, the pews and the clearances that local rules require. It fits rows of pews
around the aisles and pillars, and divides them into at most three sizes of section that fit through
the door. It prints a floor plan, a seat count, a workshop list, and each pew's place, sections and
supports.

Before you quote from a plan, read its [limits](#limits), and
[what's proved and what's only tested](#whats-proved-checked-and-tested).

## Running it

You need the Stet toolchain. From this folder, build the program and run it on the sample chapel:

    stet build
    tmp/main examples/chapel.json

It prints this, and then a list of the 22 pews:

```text
FLOOR PLAN
The front is at the top. A character is about 179 mm wide and 450 mm deep.

             ##########################################
            ## XXXXXXXXXXXXXXXXXXXXXXXXXXXXXXXXXXXXXX ##
           ##    XXXXXXXXXXXXXXXXXXXXXXXXXXXXXXXXXX    ##
         ###      XXXXXXXXXXXXXXXXXXXXXXXXXXXXXXXX      ###
        ##               WWWWW........                    ##
       ## [=======|=====]WWWWW........[=====|=======|====] ##
      ##                 WWWWW........                      ##
    ### [=======|=======]     ........[=====|=======|====]   ###
   ##                         ........                         ##
  ##   [=======|=======|=====]........[=======|========|====]   ##
 ##                           ........                           ##
##  [=======|========|=======]........[=======|========|=======]  ##
#                             ........                             #
#[=======]     [=======|=====]........[=======|=====]     [=======]#
#        OOOOO                ........                OOOOO        #
#  [====] OOOO [=======|=====]........[=======|=====] OOOO [====]  #
#                             ........                             #
#[========|====|=======|=====]........[=======|=====|=======|=====]#
#                             ........                             #
#[========|====|=======|=====]........WWWWW[=====|=======|====]    #
#                             ........WWWWW                        #
#[========|====|=======|=====]........WWWWW[=======|=======]       #
#..................................................................E
#..................................................................E
##############################EEEEEEEE#############################E

[==|==] pew, with a joint   . aisle   W wheelchair space   E exit
O pillar   X obstacle   # wall

SEAT COUNT
142 seats in 22 pews, and 2 wheelchair spaces
9 rows at a spacing of 900 mm
Check the way in to 21 seats. These pews have no straight path to an aisle:
  1.1  2.1  6.1  6.4  9.2

WORKSHOP LIST
Make  Part
  32  3-seat section, 1500 mm long, supported at 750
  23  2-seat section, 1000 mm long
  65  support
  22  left end
  22  right end
```

The warning names each pew by its row and its place from the left, so 6.4 is the fourth pew in the
sixth row. A *path* goes straight along a row's legroom, which is the clear floor in front of it.

To read the survey from standard input, pass `-` in place of the file. The exit code is 0 if a plan
was printed, 1 if no pew fits or none has a way out, 2 if the survey can't be read or is wrong, and
3 if the output was lost. A closed pipe, as after `| head`, ends it with 141.

## The survey

Start from a copy of [examples/chapel.json](examples/chapel.json). Lengths are whole millimetres.
A point is `[x, y]`, with x to the right and y toward the back. Rows run along x and face the front.

- **`outline`** lists the floor's corners, in order around the room.
- **`aisles`** is a list of areas. An aisle is refused if the whole of it, as drawn, fits between
  two parallel lines that are less than 450 mm apart, in any direction.
- **`exits`** is a list of doorways, each written `{"line": [point, point]}`. A doorway's clearance
  is measured from that line, so draw it on the wall's inner face, or inside the room for a screen
  or a porch. It's refused if its ends are less than 200 mm apart, or if either is outside the room
  by more than 25 mm, in a straight line to the outline.
- **`wheelchair_spaces`** is a list of rectangles. A space is refused if either side is under
  750 mm, if it overlaps an aisle, or if it's nearer to an exit than the `exit` clearance. It may
  touch an aisle, or stand exactly at the clearance.
- **`pillars`** and **`obstacles`** are optional lists of areas. An obstacle is anything else that
  takes up floor, such as the chancel.
- **`clearances`** gives the `legroom` in front of a pew, and its least distance from a `wall`,
  `pillar`, `obstacle`, `exit` and `wheelchair_space`. All six are needed.
- **`pew`** gives the `seat_width`, the `depth`, each end's `end_width`, the `max_span` between
  supports, and the `min_seats` in a pew, which is 2 by default.
- **`row_spacing`** gives the `min` and `max` distance from one row's front to the next. The program
  tries each spacing, and each *offset*, which is how far back the first row is moved. Both go up by
  `step`, which is 10 by default.
- **`sections`** gives the delivery limit, `max_length`, and a `setup_cost`, which is 10 by default.
  Another size is used only if it's needed, avoids a one-seat section, or saves more than that many
  sections. An optional `overlength` makes every section long, for
  [cutting on site](#cutting-on-site).
- **`way_out`** is an optional table that limits the seats on one path to an aisle, by legroom.
  [The way out](#the-way-out) describes it.

An area is `{"rectangle": [corner, opposite corner]}`, `{"circle": {"at": point, "diameter": 600}}`
or `{"polygon": [point, point, point, …]}`.

Draw an aisle to every exit and wheelchair space. Nothing else keeps pews from shutting them off,
and it's only checked with `way_out`.

## How a layout is chosen

The layout with the most seats wins. Next comes the fewest one-seat sections in the whole plan,
whatever `setup_cost` is. Then the one that's least work to make wins, counting one for each section
and `setup_cost` for each different size. One seat counts among the three sizes, and in a longer pew
a one-seat section comes last.

## Cutting on site

Old floors are never true, so sections can be made a little long, and cut to fit in the church. Give
`sections` an `overlength` of 0 to 300 mm. The default is 0. It's added once to every section, even
one that's a whole pew, and not to ends or supports. With 40, the workshop list has lines like
these:

       8  3-seat section, 1540 mm long, cut to 1500 on site, supported at 750
      12  2-seat section, 1040 mm long, cut to 1000 on site

The extra takes no floor and needs no support. Supports are measured on the section as cut, and the
drawing and the list of pews show everything as cut.

**The overlength counts toward the delivery limit,** since a section comes through the door before
it's cut. So those 3-seat sections need a `max_length` of 1540, and with less, the pews are made
from shorter ones. A survey is refused if one seat and the overlength exceed `max_length`.

## The way out

Local rules limit the seats that share a path to an aisle, and allow more where there's more
legroom. To count only seats that keep those rules, add their table to the survey:

```json
"way_out": [{"legroom": 350, "one_aisle": 9, "two_aisles": 18},
            {"legroom": 400, "one_aisle": 11, "two_aisles": 22}]
```

It has 1 to 12 entries, in any order, no two with the same legroom. Legroom is 200 to 20,000 mm. The
counts are 1 to 10,000, and `two_aisles` is at least `one_aisle`.

One entry governs the whole plan. Every pew has its legroom, or the `legroom` clearance if that's
greater. Each entry is tried on the usual spacings and offsets, apart from spacings that are too
tight for it. Layouts rank as above, by what's left after the cuts below. If all else ties, the
entry with more legroom wins.

Neighbouring pews form one *run* unless an aisle or a blockage lies between their legrooms. A
blockage is a wall, pillar, obstacle or wheelchair space. A run's end is *open* if the legroom there
overlaps an aisle, or does when it's carried straight on along the row, before any blockage.

| Open ends | What the run keeps |
|-|-|
| None | Nothing |
| One | At most `one_aisle` seats. They come off the pew that's farthest from that end |
| Two | At most `two_aisles` seats. Each comes off the longest pew, or the leftmost of those |

A pew that falls below `min_seats` goes altogether. Runs are judged once, before any cut, and the
report shows only what's left. It gains two lines, which for the chapel with that table are:

    Way out: 400 mm legroom, at most 11 seats to one aisle or 22 between two
    21 seats given up for the way out

The second is how many more seats the same survey has without `way_out`.

Two things *meet* if they overlap, or are at most 25 mm apart in a straight line. With `way_out`, a
survey is refused if an aisle meets no doorway's line, itself or through a chain of aisles that
meet, if an exit or a wheelchair space meets no aisle, or if no entry fits any spacing that's tried.

### Ways through the aisles

A path only takes people from a pew to an aisle. From there they need a *way*. A way is a route
along which a circle can slide until it passes through a doorway's line, and its width is the
circle's diameter. It keeps to the aisles, inside the room, and off pillars and obstacles. Gaps of
up to 25 mm are bridged, if nothing stands in them. The width counts everywhere, including where
aisles join and at the doorway.

**The limit is 600 mm.** It's measured in steps of 50 mm, so a way that's close to it may or may not
count. One of 700 mm always does, and one under 590 mm never does.

With `way_out`, if nothing else is wrong with a survey, it's refused for the first aisle that has no
way, or has a part with room for a circle of 750 mm that has none. An aisle may still taper to a
point, run into the chancel or a wall, or hold a pillar that leaves room to pass. Failing that, it's
refused for the first wheelchair space with no way that begins inside it and goes directly onto an
aisle. No other way leads through a wheelchair space.

A doorway that's too narrow to be a way out, or only touches an aisle, isn't itself refused.

## Limits

The program doesn't know the local minimum widths, so those are the estimator's to judge. It also
has these limits:

- **A doorway inside the room counts as a way out,** whatever is beyond it. Only a doorway's ends
  are measured against the outline, so the line between them may leave the room.
- **Without `way_out`, a survey may have no exit.** A plan is still printed, and no door is kept
  clear.
- **A pillar outside the room is accepted if its clearance reaches in.** So a mistyped pillar can go
  unnoticed, and a pew can be put where the real one stands.
- **A large `way_out` table at 1 mm steps is slow.** Twelve entries take over twelve times as long
  as none, which can be minutes in a cathedral with curved walls. The default `step` of 10 mm is
  much quicker.
- **A part of an aisle that's too narrow for the 750 mm circle needs no way of its own.** So a
  screen across a 700 mm aisle isn't refused, and the seats behind it are counted.

## What's proved, checked and tested

A proved statement holds for every input. A tested one has been tried on many, but not on all.

**Proved,** for every survey that's accepted:
- Once the JSON is decoded, the outline, features, clearances and other numbers are kept as given.
  Only a circle may grow, by 1 mm.
- Every doorway is at least 200 mm wide, and each end is in the room or within 25 mm of its outline.
- Every wheelchair space is at least 750 mm on each side, and none is in an aisle or an exit's
  clearance.
- With `way_out`, every aisle is joined to a doorway by aisles that meet, and every doorway and
  wheelchair space meets an aisle. **That doesn't prove that anyone can get through.** The search
  for ways is only tested.

**Proved,** for every plan that's made:
- A pew's length is exactly its counted whole seats and its two ends.
- As cut, a pew's sections add up to its seats, and each is a whole number of seats. Each fits the
  delivery limit with its overlength still on, and the plan has at most three sizes.
- No pew has more one-seat sections than its length and the delivery limit force on it.
- Every joint has a support, and no stretch longer than `max_span` goes without one.
- The tally behind the workshop list counts the pews' sections, supports and ends exactly. It puts a
  section's supports where the pews have them. The length to make is exactly `overlength` more than
  the length as cut.

**Proved,** of the search, which tries spacings and offsets in steps of `step`:
- No spacing and offset gives more seats, or as many seats with fewer one-seat sections. The search
  comes back empty only if none gives a seat.
- With `way_out`, that holds across all the entries, and the plan is governed by one of them. Its
  seats and those given up add up to the most that the search finds without the table.

Those two rules compare rows as the program fills them. It's only tested that a row gets every seat
that fits, and loses no more than it should for the way out.

**Checked on every run,** before anything is printed:
- Each pew is inside the room, and is clear of every aisle, exit, wheelchair space and clearance.
  No two pews overlap.
- Each pew has its legroom, with no wall, pillar, obstacle, wheelchair space or other pew in it.
  With `way_out`, that legroom is at least the entry's.
- With `way_out`, each run that's left has an open end, and is within the entry's limit for its open
  ends. Each pew has a straight path to an aisle, with no blockage in it.

It's proved that a plan which passes this check keeps those rules. For the last rule, the proof
trusts the program to tell where an aisle is in a row's legroom, and where a blockage parts two
runs. If a plan didn't pass, the command would stop with a panic and print no plan.

**Only tested,** with no proof:
- A valid survey is accepted, with the defaults given above. One that's wrong in any other respect
  is refused for its first fault, and that includes an aisle that's under 450 mm wide.
- The search for ways finds which aisles and wheelchair spaces have one. The tests pinch a way to
  known widths at any angle, and compare small, cluttered rooms with a slow search on a grid.
- The offsets begin at the right place, and the rows stand at the printed spacing.
- The aisles and blockages that part runs are found, the right seats come off a run, and each pew
  stands at the right place in its gap.
- No other sizes are less work, ties are broken as NOTES.md says, and a pew's sections are in order.
- The command doesn't panic, since the search always finds sizes, and its plans pass the check.
- The warning about pews with no path, the printed text and drawing, and the exit codes are right.

The broadest tests give the command random surveys as text, with and without `way_out` and an
overlength, and read its report back. They measure the printed pews against the survey's own
numbers, build them from the printed workshop list, and compare them with a slow search that has its
own geometry. Those rooms have six walls, coarse steps and at most ten features, or about twenty
with a table. The drawings of those without one are measured too, and trimming is also tried in
rooms of up to sixteen walls. Scripts in test/ try a cathedral, the largest room and the largest
table, at 1 mm steps, and the ways along 100 km of aisles.

## Changing it

[NOTES.md](NOTES.md) has the rules that must always hold, and the finer ones that this page leaves
out. These commands run the proofs, and then the tests and scripts:

    stet prove --thorough
    stet test --thorough --scripts

src/main.stet calls `survey` to read the file, `plan` to make and check a plan, and `report` to
print it. The search is in `layout`, which fills each row with `rows`, cuts it with `runs`, and
chooses the sizes with `catalogue`. A file whose name ends in `_rules` has the terms that its
module's claims use. Those, the slow models and the tape measure in measure.tests may look like
copies of the code, but they're kept separate so that one slip can't change both.
