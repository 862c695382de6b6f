# truelen

Recovers the true proportions of a flat fossil from slanted photos. You give it pixel positions for
known points and for the ends of bones. It solves each photo's perspective in exact fractions, chains
photos through shared landmarks, and prints flattened coordinates, lengths and ratios.

    stet build
    tmp/main examples/hindlimb.txt

Part of what that prints:

    Bones, in mm
    bone   length  moves  if this click is 1 px off
    femur  51.307  0.143  card3 in overview
    tibia  70.787  0.167  card3 in overview
    foot   41.523  0.287  card3 in overview

    Ratios
    bones          ratio  moves  if this click is 1 px off
    tibia / femur  1.380  0.003  knee in overview
    foot / femur   0.809  0.004  card3 in overview

    Checks, in pixels
    reference             off by  allowed  verdict
    card-dot in overview    0.60     9.36  agrees
    knee in foot            0.23    30.77  agrees

With no file, it reads standard input. `--digits N` sets the decimal places, and `--exact` prints
fractions and square roots. It exits with 0 if all is well, 1 if the report ends with flags, 2 if the
input is refused, and 3 if the output couldn't be written.

## The input
| Line | Meaning |
|-|-|
| `known POINT X Y` | A point's position on the slab, such as a corner of the scale card. |
| `unit UNIT` | The known positions are true sizes, in this unit. |
| `length POINT POINT NUMBER UNIT` | Or else: they give only a shape, and this one distance is true. |
| `photo NAME` | Starts a photo. |
| `click POINT X Y` | A point's pixel position in that photo. Use the same name in every photo. |
| `bone NAME POINT POINT` | A bone and its two ends. |
| `ratio BONE BONE` | A ratio to give. With none of these, each bone is compared with the first. |

A name is one word, a number looks like `12`, `-0.75` or `3/8`, and a word that starts with `#` begins
a comment. With neither `unit` nor `length`, you get only ratios:

    grep -v '^unit' examples/hindlimb.txt | tmp/main

A photo needs four *references*: points that are known, or that another photo has placed. Four of
them define its mapping. Known points are taken first, and then those from the photo that placed the
most, each in the order you listed them, so list four that are far apart first. They're refused if
three are on one line, or if no camera could see them that way, as when two corners are swapped.

## The report
- **moves** is the furthest that a number goes when any one click is moved to a neighbouring pixel,
  diagonals included. Several clicks that are off at once can move it further. `unbounded` means that
  one pixel is enough to make it unmeasurable.
- **Checks** cover every reference beyond the four. One disagrees if it's further off than `allowed`,
  which is twice the sum of what a pixel's error in each click could do. Either it or one of the four
  is wrong. A large allowance, as at the end of a long chain, means that the check says
  little.
- **Flags** list references that disagree, points on or beyond the horizon, unbounded moves, and photos
  that are mirror images of the first.

The slab has to be flat, with the card lying in its plane. Lens distortion isn't corrected.

## What's proved, and what's tested
Proved, for every run that finishes:
- In each solved photo, the four defining clicks land exactly on their positions, and a known
  position is never changed.
- Four defining points are refused if three are on one line, in the photo or on the slab. Otherwise
  they're accepted just when their four triangles are all mirrored in the photo, or none is.
- Every other point that gets a position has it from a click on the slab's side of the horizon, and is
  exactly where that click lands. Straight lines stay straight.
- Without a known length, the figures chosen for the report are all ratios. Printing them is only
  tested.

Checked on every call: a common factor that's divided out leaves no remainder.

Only tested: reading the input, choosing the four points, lengths, ratios, rounding, moves, checks and
flags. Lengths are compared with random cameras' true ones. The printed numbers and verdicts are
compared with a separate, plain model in test/reference.py, which needs Python 3.

## Speed
A few photos take a few hundredths of a second. Fractions lengthen with each link of a chain, so a
single chain with 30 points in each photo takes about 1 s for 10 photos, 7 s for 20 and 35 s for 35.
They lengthen far faster if photo after photo has to mix references from several others, so let each
share four landmarks that one earlier photo placed.
