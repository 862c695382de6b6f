# truelen

A slanted photo distorts a fossil, so you can't measure its bones with a ruler on the screen. truelen
undoes the slant, for a fossil that lies flat in a slab. You tell it where a scale card and the ends
of the bones are in your photos. It gives you the bones' true lengths and ratios, and says how far a
small error of yours could change each one. It can also draw the fossil, flattened and true to scale,
for you to trace over.

## A first example
Lay a card of a known size on the slab, and take a photo. In an image editor, read off the pixel
position of each corner of the card, and of each end of a bone. Write them in a text file, which is
called a *survey*. This one is examples/one-photo.txt:

```
# A scale card of 80 by 50 mm, with a dot on it, lies on the slab.
unit mm
known card1 0 0
known card2 80 0
known card3 80 50
known card4 0 50
known dot 20 35

# These are the pixels at which the card and three joints appear in the photo.
photo leg
click card1 420 2700
click card2 2035 2771
click card3 2094 1970
click card4 615 1881
click dot 948 2134
click hip 1153 1086
click knee 1978 932
click ankle 2950 1406

bone femur hip knee
bone tibia knee ankle
```

A `known` line says where a point really is on the slab, and a `click` line says where it is in the
photo. From this folder, build the program and run it:

```sh
stet build
tmp/main examples/one-photo.txt
```

It prints this *report*:

```
Photos
photo  defined by
leg    card1, card2, card3, card4

Points, in mm
point        x        y  moves  if this click is 1 px off
card1    0.000    0.000      0
card2   80.000    0.000      0
card3   80.000   50.000      0
card4    0.000   50.000      0
dot     20.000   35.000      0
hip     19.997  110.148  0.227  card4 in leg
knee    68.026  128.196  0.303  card3 in leg
ankle  129.286   95.403  0.391  card3 in leg

Bones, in mm
bone   length  moves  if this click is 1 px off
femur  51.307  0.143  card3 in leg
tibia  69.485  0.160  card3 in leg

Ratios
bones          ratio  moves  if this click is 1 px off
tibia / femur  1.354  0.003  knee in leg

Checks, in pixels
reference   off by  allowed  verdict
dot in leg    0.40     8.41  agrees
```

The card's four corners were enough to undo the slant. The femur is 51.307 mm long, and the tibia is
1.354 times as long. If any one click were a pixel off, the femur's length would move by at most
0.143 mm. The dot wasn't needed, so it served as a check, and it agrees with the corners. If anything
had looked wrong, the report would have ended with a list of warnings, which are called *flags*.

With no file, the program reads standard input. `--digits N` sets the number of decimal places, and
`--exact` prints fractions and square roots instead. It exits with 0 if all is well, 1 if the report
has flags, 2 if the input is refused, and 3 if the output couldn't be written.

## Writing a survey
| Line | Meaning |
|-|-|
| `known POINT X Y` | This point, such as a corner of the card, is at this position on the slab. |
| `unit UNIT` | The known positions are true sizes, in this unit. |
| `length POINT POINT NUMBER UNIT` | Or else the known positions give only a shape, and this one distance is true. |
| `photo NAME` | The clicks and traces that follow are in this photo. |
| `click POINT X Y` | This point is at this pixel. Use the same name for it in every photo. |
| `trace NAME X Y X Y ...` | Draw a line, such as a bone's outline, through these two or more pixels. |
| `bone NAME POINT POINT` | This bone has these two ends. |
| `total NAME BONE BONE ...` | Add up these two or more bones, such as a neck's vertebrae. They needn't touch. |
| `ratio BONE BONE` | Give this ratio. With no such line, each bone is compared with the first. |

A name is one word, a number looks like `12`, `-0.75` or `3/8`, and a word that starts with `#` begins
a comment.

A `unit` or a `length` line gives the survey a *known length*. With neither, you get only ratios.

Write a length as one number, such as `33/16` or `2.0625`. A `length` line is refused if its unit
begins with 0 to 9, as in `2 1/16in`, though `unit 5mm` is fine. Nothing else counts as a digit, so
**`2 ½in` is read as 2 of a unit called "½in".**

A `total` line may stand anywhere, and may share its name with a point, a bone or a trace, but not
with another total. It can't list a bone twice. A total isn't a bone, so it can't be in a `ratio` or
in another total, and it isn't drawn.

### Several photos
Only one photo has to show the card. Pick four or more *landmarks*, such as pits or cracks in the
rock, and click them in two photos. Once the first photo has placed them on the slab, they do the
card's job for the second. Photos that are tied together like this make a *chain*.
examples/hindlimb.txt is a chain of two, with traces and a total.

### How a photo is solved
To *solve* a photo is to find its *mapping*, the rule that takes each pixel to its place on the slab.
That needs four *references*, which are clicked points that are known, or that another photo has
placed. The next photo to be solved is always the first in the file that has four. If some photo
never gets four, the survey is refused.

Just four references define the mapping, and this page calls them the photo's *four*. The report
lists them under "defined by", and checks every other reference against them. They're chosen like
this:

1. The references fall into groups. The known points are the first group. Then come each earlier
   photo's landmarks, starting with the photo that placed the most of them. Within a group, they go
   as this photo lists them. **Only a group's first twelve are *candidates* for the four,** so don't
   list a ruler's ticks ahead of everything else.
2. A four is *usable* unless three of it are on one line, in the photo or on the slab, or no camera
   could see it that way, as when two corners are swapped.
3. The first group's candidates are tried. While they hold no usable four, the next group's are added.
4. Any three of a four make a triangle in the photo. The usable four whose smallest triangle has the
   largest area is taken. A tie goes to the four whose first member comes earliest, then its second,
   and so on.

If no four is usable, the survey is refused, and the message says what's wrong with the photo's first
four.

A four is *thin* if, in the photo, one of it is no further from the line through two others than a
fiftieth of the distance between those two. Thinness plays no part in the choice. A thin four is
still used, but its photo is flagged, even if nothing is measured there.

If the slab went on for ever, a slanted photo would show it ending at a line, its *horizon*. A pixel
on or beyond that line can't be a point of the slab, so nothing is measured from it. Another photo
may still measure the same point.

## Reading the report
**Moves.** The "moves" column is the furthest that a number goes when any one click is moved to a
neighbouring pixel, diagonals included. Each such move is tried in two ways, and the larger result is
shown. In one, every photo keeps its four. The other is a *fresh run*, as if you had edited the
survey and run it again, which may choose other fours or another order of photos. `unbounded` means
that one pixel leaves the number unmeasured in either. Several clicks that are off at once can move a
number further.

**Totals.** A total adds up its bones' lengths, so it needs a known length. It's rounded once, so it
can differ from the sum of the printed lengths. Its move is its own, and is often much less than its
bones' moves added up. `--exact` writes the bones' exact lengths in the line's order, as in
`sqrt(61) + 10 + 10`.

**Checks.** Every reference beyond a photo's four has a row. "off by" is how far its click is from
where the mapping expects it. "allowed" is its *allowance*, which is twice the sum of what a pixel's
error in each click could do while the fours are kept. There are three verdicts:

- `DISAGREES` means that it's further off than that. Either it or one of the four is wrong.
- `can't tell` means that the allowance has no bound, or that the reference is within it, but is off
  by more than a tenth of the four's *span*, the longest distance between two of their clicks. Far
  from a small card, that can happen to careful clicks.
- `agrees` means that neither is so.

**Flags.** These are flagged: references that don't agree, clicks on or beyond the horizon, photos
that are mirror images of the first one solved, thin fours, unbounded moves, bones of no length, known
points that no photo clicks, and last, traces that reach the horizon.

## Drawing the fossil
```sh
tmp/main --svg examples/hindlimb.txt > hindlimb.svg
tmp/main --svg --scale 1/2 examples/hindlimb.txt > half-size.svg
```

`--svg` prints an SVG drawing in place of the report. The refusals and the exit code are the
report's, and its flags go to standard error. The drawing has five groups of shapes: the traces, the
bones, the points, their names, and a scale bar. Print it at 100%, and check the bar with a ruler.

- **Traces** are flattened by their own photo's mapping. Their pixels aren't clicks, so they get no
  rows or moves. A pixel on or beyond the horizon is left out, and the trace breaks there and is
  flagged. A piece of one pixel isn't drawn.
- **The fossil** is life-size, times any `--scale`, such as `1/4` or `2.5`. The unit has to be mm, cm,
  m or in. With no known length, the longer side is 180 mm, a note replaces the bar, and any
  `--scale` is refused.
- **The page** has 20 mm on every side, and is at least 90 mm wide. Its numbers are in millimetres,
  rounded to `--digits` places, so `--exact` is refused.
- **The slab's x** runs to the right. Its y runs down, or up if down would mirror the first photo
  solved.

## Limits
A report with no flags can still be wrong, so keep these in mind.

**When you take the photos**
- The slab has to be flat, with the card lying in its plane. Lens distortion isn't corrected.
- A photo with only four references isn't checked, and the report doesn't name it. So give each photo
  a fifth.
- Keep the card's dot off its diagonals and centre lines, as the examples do. A dot on one of those
  can fit exactly with the corners misnamed, though the lengths are then wrong.
- Spread your landmarks out. A four that's almost thin can be poor without a flag.
- Errors grow down a chain, and a large move isn't flagged unless it's unbounded. Read the moves,
  even if you only want the drawing, which doesn't show them.

**When you write the survey**
- A pixel's y has to run down from the top of the photo, or the drawing is mirrored. Some tools count
  from the bottom, and the program can't tell.
- Pixels with many decimals slow a chain, so round them.
- A photo that's listed too early can get a good survey refused. If four ticks of a ruler are its
  only references so far, it's refused for those, though a later photo would have placed its
  landmarks. List each close-up after the photos that it relies on.
- `total femur tibia foot`, with its name forgotten, is a total called femur, of just the tibia and
  the foot.
- A misspelt click on a known point is flagged if no other click has its right name. A misspelt
  shared landmark can't be noticed: it's taken for a new point, and its check is lost.
- A traced pixel just short of the horizon isn't flagged, and can land very far off. So one stray
  pixel can make the page huge or, with no known length, the fossil tiny.

**When you read the checks**
- An allowance is generous, and a large one, as at the end of a long chain, means that the check says
  little. In examples/hindlimb.txt, the second click on the knee still agrees when it's 30 pixels off.
- If two corners or landmarks are swapped, a fifth reference may leave some other four usable. A check
  then usually disagrees, or a later photo is refused for lack of references, because the wrong
  mapping's horizon hid them. But some swaps pass every check.

## What's proved, and what's only tested
The compiler proves the rules below for every survey and every run that finishes, except where they
say otherwise. What's only tested has been tried on many surveys, but not on all. The rules have the
same numbers as in NOTES.md. For all of them, the first step and the last are only tested:

- **Reading your file.** The proofs start from the survey as it was read. So it's only tested that
  reading a `trace` or `total` line leaves the other lines alone.
- **Writing the final text.** For a report, the proofs stop at the numbers and verdicts in each row.
  Setting the rows out as tables, with their names, titles and units, is only tested. For a drawing,
  they stop at what's to be drawn, and how a position is rounded. Writing the SVG is only tested.

1. **The four points.** Every photo is solved once, from four of its own clicks, and those land
   exactly on their positions. A known point is shown at the position it was given.
2. **Three on a line.** No report comes from a four with three on one line, in the photo or on the
   slab. Each photo takes the best usable four of its candidates, by the rule above, and is refused
   for its four only if they hold none. Which references are candidates is only tested. A refused
   survey prints no report, and exits with 2. A thin four always means a flag, and so exit code 1,
   for a report or a drawing. That each such photo is named is only tested.
3. **The horizon.** A point that isn't known is measured only from a click on the slab's side of the
   horizon, and is exactly where that click lands. It's "not measured" just when no photo has such a
   click, and then so is any length, total or ratio that needs it. Two pixels of a trace are joined
   just when they're next to each other in it, and both are on the slab's side. Every click on or
   beyond its photo's horizon gets the flag for that, whether or not it's a reference, and a trace
   that reaches the horizon always means a flag. What those flags say is only tested.
4. **Only ratios.** Without a known length, the report has no table of points, scale, bones or
   totals, and its table of ratios holds only ratios.
5. **Exact numbers.** Each point, length, total and ratio that's asked for has a row, with its exact
   value, or that value rounded once. A total is the sum of its bones' exact lengths. If nothing that
   you entered has any error, those values are the real ones, at any slant and down any chain.
6. **Moves.** Moving one click to a neighbouring pixel changes no point, length, total or ratio by
   more than its row says, whether each photo keeps its four or you run it afresh. That's before
   rounding, so two printed values can be a last digit or so further apart. A row says `unbounded`
   only if such a move leaves the number unmeasured.
7. **Checks.** Every reference beyond a photo's four has a row that says how far off it is. If that's
   more than its allowance, or more than a tenth of the span, it never agrees, and it's flagged.
   **That the allowance is small enough to catch a bad reference is only tested.** An exact fit
   agrees, unless its allowance has no bound. A reference never disagrees if it's in front of the
   camera and only one click, a pixel off, keeps it from fitting the same fours. A known point that
   no photo clicks always means a flag, and a report with any flag exits with 1 once it's written.
8. **True to scale.** Before rounding, every distance in the drawing is the slab's times one factor.
   With a known length, that's life size times `--scale`. The drawing never mirrors the first photo
   solved, and has just the points and bones that have positions. A trace is drawn where its own
   photo's mapping puts its pixels. A survey that gets a report is refused a drawing only for its
   unit, or for `--scale` with no known length.
9. **Traces.** A trace changes nothing in the report's tables.
10. **Totals.** A total changes no photo's four, nothing in the drawing, and the value of no point,
    scale, length or ratio. That the other rows' moves, the checks and the flags stay the same is
    only tested. The order of its bones changes neither its rounded value, nor how far any one moved
    click shifts it. That its row then shows the same move and the same click is only tested.

Three things aren't proved, but are checked on every call, and the program stops if one is wrong. They
are the common factors and the whole square roots that Stet's library works out, and that nothing is
placed in the drawing's left or top margin.

These are also only tested:
- A move is no larger than it needs to be, and names the right click.
- The right photo places a point that a moved click brings back from beyond two photos' horizons.
- An allowance is twice the sum of the clicks' effects. It's proved to be no less than any one.
- A table's rows are in the right order, the flags have the right words and order, and `--svg` sends
  them to standard error.
- A mirrored photo is flagged, and `--exact` gives lowest terms.
- The page's size, the 180 mm, the scale bar and the names' positions are right.
- A run finishes without a crash.

The tests compare lengths with the true ones under random cameras. They also compare the fours, the
printed numbers, the moves, the verdicts, each photo's flags and the drawings with those of a
separate, plain model in test/reference.py, which needs Python 3.

## Speed
A few photos take a few hundredths of a second. Nothing is rounded along the way, so the fractions
get longer with each photo of a chain. A chain with 30 points in each photo takes about 1 s for 10
photos, 7 s for 20 and 35 s for 35. With pixels such as `3988.3566762203222`, the 20 take two minutes.
If photo after photo has to mix references from several others, the time can double with each one,
and there's no warning. So let each share four landmarks that one earlier photo placed.

A total is added up again for each click that moves it, so its time grows with the square of its
bones. It takes about 0.1 s for 80 bones in one photo, 1.5 s for 300 and 10 s for 1,000. But 300 that
are clicked exactly along one line, and add up to just the known `length`, take over a minute.

Drawing three photos with 20,000 traced pixels takes about 0.2 s, and with a million, about 5 s. A
drawing needs the report's flags, so it's never quicker than the report.

Photos that share only known points take about as long together as one at a time. With a checkerboard
of 9 by 6 known corners in each, that's about 5 s for 100 photos, and 35 s for 400.

If moving a click by a pixel changes a four, only the photos that depend on it are solved again. The
whole survey is solved again only if that takes a shared landmark across a horizon, gets the survey
refused, or is the first to make a move unbounded. The search for a four is slow only if it needs many
groups: 60 landmarks on one line, from five photos, with two off it from a sixth, took 12 s.

## For programmers
NOTES.md has the rules that a change must keep. To check one, run `stet prove --thorough`, and then
`stet test --thorough --scripts`. These are the files in src/ to start from:

| File | What it does |
|-|-|
| parser.stet | It reads a survey. |
| acceptance.stet | It solves a survey or refuses it, using chain.stet, four.stet and mapping.stet. |
| figures.stet | It works out each point, length, total and ratio. |
| sensitivity.stet | It finds their moves. Its first comment says how the files for that fit together. |
| checks.stet | It judges the references beyond each four. |
| report.stet | It puts a report together from tables.stet and flags.stet. |
| drawing.stet | It lays out the drawing, which svg.stet writes. |

A claim is next to the code that it's about. The longer sets of definitions that claims use are in
src/specs/, and the lemmas are in src/proofs/. A module's tests are beside it, and src/end_to_end/
tests the whole command, with a file for each subject.
