# truelen

Recovers the true proportions of a flat fossil from slanted photos. You give it pixel positions for
known points and for the ends of bones. It solves each photo's perspective in exact fractions, chains
photos through shared landmarks, and prints flattened coordinates, lengths, totals and ratios. It can
also draw the fossil, flattened and true to scale, for you to trace over.

    stet build
    tmp/main examples/hindlimb.txt

Part of what that prints:

    Bones, in mm
    bone   length  moves  if this click is 1 px off
    femur  51.307  0.143  card3 in overview
    tibia  70.787  0.167  card3 in overview
    foot   41.523  0.287  card3 in overview

    Totals, in mm
    total   length  moves  if this click is 1 px off
    leg    163.616  0.596  card3 in overview

    Ratios
    bones          ratio  moves  if this click is 1 px off
    tibia / femur  1.380  0.003  knee in overview
    foot / femur   0.809  0.004  card3 in overview

    Checks, in pixels
    reference             off by  allowed  verdict
    card-dot in overview    0.40     8.41  agrees
    knee in foot            0.23    30.77  agrees

With no file, it reads standard input. `--digits N` sets the decimal places, and `--exact` prints
fractions and square roots. It exits with 0 if all is well, 1 if the report has flags, 2 if the
input is refused, and 3 if the output couldn't be written.

## The input
| Line | Meaning |
|-|-|
| `known POINT X Y` | A point's position on the slab, such as a corner of the scale card. |
| `unit UNIT` | The known positions are true sizes, in this unit. |
| `length POINT POINT NUMBER UNIT` | Or else: they give only a shape, and this one distance is true. |
| `photo NAME` | Starts a photo. |
| `click POINT X Y` | A point's pixel position in that photo. Use the same name in every photo. |
| `trace NAME X Y X Y ...` | A line through two or more pixels of that photo, such as a bone's outline. |
| `bone NAME POINT POINT` | A bone and its two ends. |
| `total NAME BONE BONE ...` | Two or more bones to add up, such as a neck's vertebrae. They needn't touch. |
| `ratio BONE BONE` | A ratio to give. With none of these, each bone is compared with the first. |

A name is one word, a number looks like `12`, `-0.75` or `3/8`, and a word that starts with `#` begins
a comment. Write a length as one number, such as `33/16` or `2.0625`: a `length` line's unit can't
begin with a digit, though `unit 5mm` is fine. Only 0 to 9 count as digits, so `2 ½in` is read as 2 of
a unit called "½in". With neither `unit` nor `length`, you get only ratios:

    grep -v '^unit' examples/hindlimb.txt | tmp/main

A photo needs four *references*: points that are known, or that another photo has placed. The next
photo to be solved is always the first in the file that has four, and if one never gets four, the
survey is refused. Four of them define its mapping, and every other one is checked. The four are
chosen like this:

1. The references fall into groups: the known points, and then each earlier photo's landmarks, from
   the photo that placed the most of them. Within a group they go as this photo lists them. **Only a
   group's first twelve are candidates,** so don't list a ruler's ticks ahead of everything else.
2. A four is *usable* unless three of it are on one line, in the photo or on the slab, or no camera
   could see it that way, as when two corners are swapped.
3. The first group's candidates are tried. While they hold no usable four, the next group's are added.
4. The usable four whose smallest triangle has the largest area in the photo is taken. A tie goes to
   the four whose first member comes earliest, then its second, and so on.

If no four is usable, the survey is refused, with what's wrong with the photo's first four. If
there's a fifth reference, swapped corners may leave some other four usable. A check then usually
disagrees, or a later photo is refused for lack of references, because the wrong mapping's horizon hid
them. But some swaps pass every check.

A four is *thin* if, in the photo, one of it is no further from the line through two others than a
fiftieth of the distance between those two. It's still used, but its photo is flagged, even if nothing
is measured there. A four that's almost thin can be poor without a flag, so spread your landmarks out.

## The report
- **moves** is the furthest that a number goes when any one click is moved to a neighbouring pixel,
  diagonals included. It's the larger of what happens if each photo keeps its four, and what a fresh
  run shows, whatever fours and order of photos that takes. `unbounded` means that one pixel leaves
  the number unmeasured in either. Several clicks that are off at once can move it further.
- **Totals** add up their bones' lengths, so they need a known length. A total's move is its own, and
  is often much less than its bones' moves added up. `--exact` writes the bones' exact lengths in the
  line's order, as in `sqrt(61) + 10 + 10`. A `total` line may stand anywhere, and may share its name
  with a point, a bone or a trace, but not with another total. It can't list a bone twice. A total
  isn't a bone, so it can't be in a `ratio` or in another total, and it isn't drawn.
- **Checks** cover every reference beyond the four. One disagrees if it's further off than `allowed`,
  which is twice the sum of what a pixel's error in each click could do, with the fours kept. Either
  it or one of the four is wrong. A large allowance, as at the end of a long chain, means that the
  check says little. The verdict is `can't tell` if the allowance has no bound, or if it lets a
  reference be off by more than a tenth of the four's *span*, the longest distance between two of
  their clicks.
- **Flags** list references that don't agree, clicks on or beyond the horizon, unbounded moves,
  photos that are mirror images of the first, thin fours, known points that no photo clicks, and
  last, traces that reach the horizon.

A check can't see every mistake. Keep the dot off the card's diagonals and centre lines, as the example
does. A dot on one of those can fit exactly with the corners misnamed, though the lengths are then
wrong. Wherever the dot is, some swaps of corners or landmarks pass every check.

A misspelt click on a known point is flagged if no other click has its right name. A misspelt shared
landmark can't be noticed: it's taken for a new point, and its check is lost.

The slab has to be flat, with the card lying in its plane. Lens distortion isn't corrected.

## The drawing
    tmp/main --svg examples/hindlimb.txt > hindlimb.svg
    tmp/main --svg --scale 1/2 examples/hindlimb.txt > half-size.svg

`--svg` prints an SVG in place of the report. The refusals and the exit code are the report's, and
its flags go to standard error. The drawing has five groups: the traces, the bones, the points, their
names, and a scale bar. Print it at 100%, and check the bar with a ruler.

- **Traces** are flattened by their own photo's mapping. Their pixels aren't clicks, so they get no
  rows or moves. A pixel on or beyond the horizon is left out, and the trace breaks there and is
  flagged. A piece of one pixel isn't drawn. A pixel just short of the horizon isn't flagged, and
  can land very far off. So one stray pixel can make the page huge or, with no known length, the
  fossil tiny.
- **Size.** The fossil is life-size, times any `--scale`, such as `1/4` or `2.5`. The unit has to be
  mm, cm, m or in. With no known length, the longer side is 180 mm, a note replaces the bar, and
  `--scale` is refused.
- **The page** has 20 mm on every side, and is at least 90 mm wide. Its numbers are in millimetres,
  rounded to `--digits` places, so `--exact` is refused.
- **Which way up.** The slab's x runs to the right. Its y runs down, or up if down would mirror the
  first photo solved.

## What's proved, and what's tested
These rules are proved for every run that finishes, except where they say otherwise. Their numbers
are those in NOTES.md. Two steps are only tested, for all of them:

- **Reading your file.** The proofs start from the survey as it was read. So it's only tested that
  reading a `trace` or `total` line leaves the other lines alone.
- **Writing the final text.** For a report, the proofs stop at the numbers and verdicts in each row.
  Setting the rows out as tables, with their names, titles and units, is only tested. For a drawing,
  they stop at what's to be drawn, and how a position is rounded. Writing the SVG is only tested, so
  check the printed bar with a ruler.

1. **The four points.** Every photo is solved once, from four of its own clicks, and those land
   exactly on their positions. A known point is shown at the position it was given.
2. **Three on a line.** No report comes from a four with three on one line, in the photo or on the
   slab. Each photo takes the best usable four of its candidates, by the rule above, and is refused
   for its four only if they hold none. Which references are candidates is only tested. A refused
   survey prints no report, and exits with 2. A thin four always means a flag, and so exit code 1,
   for a report or a drawing. That each such photo is named is only tested.
3. **The horizon.** A point that isn't known is measured only from a click on the slab's side of the
   horizon, and is exactly where that click lands. It's "not measured" just when no photo has such a
   click, and then so is any length, total or ratio that needs it. Two pixels of a trace are joined
   just when they're next to each other in it, and both are on the slab's side. Every click on or
   beyond its photo's horizon gets the flag for that, whether or not it's a reference, and a trace
   that reaches the horizon always means a flag. What those flags say is only tested.
4. **Only ratios.** Without a known length, the report has no table of points, scale, bones or
   totals, and its table of ratios holds only ratios.
5. **Exact numbers.** Each point, length, total and ratio that's asked for has a row, with its exact
   value, or that value rounded once. A total is the sum of its bones' exact lengths. If nothing that
   you entered has any error, those values are the real ones, at any slant and down any chain.
6. **Moves.** Moving one click to a neighbouring pixel changes no point, length, total or ratio by
   more than its row says, whether each photo keeps its four or you run it afresh. That's before
   rounding, so two printed values can be a last digit or so further apart. A row says `unbounded`
   only if such a move leaves the number unmeasured.
7. **Checks.** Every reference beyond a photo's four has a row that says how far off it is. It's
   flagged if that's more than `allowed`, or more than a tenth of the span, and then it never agrees.
   **That `allowed` is small enough to catch a bad reference is only tested.** An exact fit agrees,
   unless its allowance has no bound. A reference never disagrees if it's in view and only one click,
   a pixel off, keeps it from fitting the same fours. A known point that no photo clicks always means
   a flag, and a report with any flag exits with 1 once it's written.
8. **True to scale.** Before rounding, every distance in the drawing is the slab's times one factor.
   With a known length, that's life size times `--scale`. The drawing never mirrors the first photo
   solved, and has just the points and bones that have positions. A trace is drawn where its own
   photo's mapping puts its pixels. A survey that gets a report is refused a drawing only for its
   unit, or for `--scale` with no known length.
9. **Traces.** A trace changes nothing in the report's tables.
10. **Totals.** A total changes no photo's four, nothing in the drawing, and the value of no point,
    scale, length or ratio. That the other rows' moves, the checks and the flags stay the same is
    only tested. The order of its bones changes neither its rounded value, nor how far any one moved
    click shifts it. That its row then shows the same move and the same click is only tested.

Checked on every call: the library's common factors and whole square roots aren't proved, so the
program checks them, and stops if one is wrong. It also stops if anything would be placed in the
drawing's left or top margin.

Also only tested:
- That a move is no larger than it needs to be, and which click it names.
- Which photo places a point, when a moved click brings it back from beyond two photos' horizons.
- That `allowed` is twice the sum of the clicks' effects. It's proved to be no less than any one.
- The order of a table's rows, the wording and order of the flags, and that `--svg` sends the flags to
  standard error.
- Flagging a mirrored photo, and that `--exact` gives lowest terms.
- The page's size, the 180 mm, the scale bar, and where names go.
- That a run finishes without a crash.

Lengths are compared with random cameras' true ones. The fours, printed numbers, moves, verdicts, each
photo's flags and the drawings are compared with a separate, plain model in test/reference.py, which
needs Python 3.

## Speed
A few photos take a few hundredths of a second. Fractions lengthen with each link of a chain, so a
single chain with 30 points in each photo takes about 1 s for 10 photos, 7 s for 20 and 35 s for 35.
They lengthen far faster if photo after photo has to mix references from several others, so let each
share four landmarks that one earlier photo placed. Otherwise the time can double with each photo.

A total is added up again for each click that moves it, so its time grows with the square of its
bones: about 0.1 s for 80 bones in one photo, 1.5 s for 300 and 10 s for 1,000. But 300 that are clicked
exactly along one line, and add up to just the known `length`, take over a minute.

Drawing three photos with 20,000 traced pixels takes about 0.2 s, and with a million, about 5 s. A
drawing needs the report's flags, so it's never quicker than the report.

Photos that share only known points take about as long together as one at a time. With a checkerboard
of 9 by 6 known corners in each, that's about 5 s for 100 photos, and 35 s for 400.

If a slip changes a four, only the photos that it reaches are solved again. It costs a whole run only
if it takes a shared landmark across a horizon, gets the survey refused, or is the first to make a
move unbounded. The search for a four is slow only if it needs many groups: 60 landmarks on one line,
from five photos, with two off it from a sixth, took 12 s.
