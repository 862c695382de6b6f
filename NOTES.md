# Notes

## Rules that must always hold
1. The four points that define a photo land exactly on their known positions.
2. No three of those four are on one line, in the photo or on the slab, and a photo that has no
   usable four is refused. If its four is thin, I get a flag and exit code 1, for a drawing as for a
   report.
3. A click or a traced pixel on or beyond its photo's horizon is always flagged. Nothing is measured
   or drawn from it, and no traced line bridges the gap.
4. Without a known length, I get only ratios, and no coordinates or lengths in made-up units. A
   drawing then shows only the shape, and says so.
5. A number is worked out exactly and rounded once, so the slant of a photo, or the number of photos
   in a chain, never changes a bone's length.
6. If I move one click by a pixel and get a report again, no point, length, total or ratio has moved
   further than my first report said.
7. A reference that disagrees with the others is flagged, and one that fits them is not. One that's
   off by more than a tenth of its four's span never "agrees".
8. Before rounding, every distance between drawn points or traced pixels is the slab's times one
   factor, which is my scale if a length is known. The drawing never mirrors the first photo solved.
9. A trace changes no number in the report.
10. A `total` line changes no other row of the report, and nothing in the drawing. The order of its
    bones changes neither its value nor its moves.

## Other rules
- Names are case-sensitive. A name, a known position or a scale that's given twice is refused, as is
  a second click on one point in one photo. A trace may share its name with a point, a bone or
  another photo's trace.
- A `length` line doesn't rescale the coordinates. The report gives the true length of one unit. The
  line is refused if an end is beyond the horizon, or if both ends are at one place.
- If two earlier photos placed equally many of a photo's references, the group of the one that's
  first in the file comes first. "defined by" and the checks are in the order of the groups.
- A landmark keeps the place that its first solved photo gave it, and nothing is averaged. A trace is
  flattened by its own photo alone, so it can just miss a landmark that another photo placed.
- References beyond a photo's four may lie on a line, as a ruler's ticks do. One that the mapping
  puts behind the camera disagrees. One that's clicked beyond the horizon is checked as usual, so it
  can agree and yet have the horizon's flag.
- A bone of no length is flagged. No ratio divides by it, and it adds 0 to a total.
- A total adds no flag: if its move is unbounded, so is one of its bones', for the same click. With
  no known length it isn't shown, but its line is still checked.
- If two clicks move a number equally far, the earlier one is named. A fresh run that's refused adds
  nothing to a move.
- While each photo keeps its four, a moved click may bring a point back from beyond an earlier
  photo's horizon. That photo then places it, and the jump counts as a move. If it takes a point
  beyond the horizon of the photo that placed it, the move is unbounded, even if a later photo shows
  the point.
- Moves are worked out to 24 decimal places, always rounding up, and stay decimals under `--exact`.
  A move is shown as 0 only if nothing changes at all. Other decimals are rounded to the nearest,
  with a tie going away from zero.
- A photo's own flags go in this order: its clicks on or beyond the horizon, as it lists them, then
  its being a mirror image, and then its four being thin. Known points that no photo clicks are
  flagged just before the traces, in the order of the `known` lines.
- Under `--svg`, standard error has each flag on a line of its own, with no heading. A refusal of the
  report's comes ahead of any for the unit or for `--scale`.
- In a drawing, a trace's piece of one pixel doesn't count towards the size of the page. The scale
  bar's label is exact, whatever `--digits` is. A character of a name that XML forbids (U+FFFE or
  U+FFFF) becomes U+FFFD.
