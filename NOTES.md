# Notes

## Open questions
- **Should a `length` line's unit be refused if it begins like a number in some other way?** Only the
  digits 0 to 9 are. So `length a b 2 ½in` is still 2 of a unit called "½in", and the same goes for
  `.5in` and `-1/16in`.

## Rules that must always hold
1. The four points that define a mapping land exactly on their known positions.
2. The four that define a photo never have three on one line, whether in the photo or on the slab.
   A photo that has no usable four is refused.
3. A point on or beyond the slab's horizon is never measured.
4. Without a known length, I get only ratios. A drawing then shows only the shape, and says so.
5. A number is worked out exactly and rounded once, so the slant of a photo, or the number of photos
   in a chain, never changes a bone's length.
6. If I move one click by a pixel and get a report again, no point, length, total or ratio has moved
   further than my first report said.
7. A reference that disagrees with the others is flagged, and one that fits them is not.
8. Before rounding, every distance between drawn points or traced pixels is the slab's times one
   factor, which is my scale if a length is known. The drawing never mirrors the first photo solved.
9. A pixel on or beyond its photo's horizon is never drawn, and no line bridges the gap.
10. A trace changes no number in the report.
11. The order of a total's bones changes neither its value nor its moves.
12. A `total` line changes no other row of the report, and nothing in the drawing.
13. If a photo's four is thin, I get a flag and exit code 1, for a drawing as for a report.
14. A reference that's off by more than a tenth of its four's span never "agrees".
15. Every click on or beyond its photo's horizon is flagged.

## Other rules
- Without a known length, a report has no coordinates and no lengths, not even in made-up units.
- A `length` line doesn't rescale the coordinates. The report gives the true length of one unit.
- References beyond a photo's four are only checked, so they may lie on a line, as a ruler's ticks do.
- A mosaic is exact, however long that takes. No landmark is rounded, and there's no warning.
- The next photo to be solved is the first in the file that has four references. If one never gets
  four, or has no usable four when its turn comes, the whole survey is refused.
- If two earlier photos placed equally many of a photo's references, the group of the one that's
  first in the file comes first. "defined by" and the checks are in the order of the groups.
- Thinness plays no part in choosing a four, so a thin one is taken even if another isn't thin.
- A photo's own flags go in this order: its clicks on or beyond the horizon, as it lists them, then
  its being a mirror image, and then its four being thin.
- Swapped corners aren't named as such if a fifth reference makes some other four usable.
- A landmark keeps the place that its first solved photo gave it. Nothing is averaged, and a known
  point is always at its known position.
- A point beyond one photo's horizon may still be measured by another photo. A reference that's
  beyond it is checked as usual, so it can agree and yet have the horizon's flag.
- A `length` is refused if an end is beyond the horizon, or if both ends are at one place.
- A known point that no photo clicks is flagged, even if a bone or a `length` uses it. Those flags
  come last but for the traces', in the order of the `known` lines.
- A bone of no length is flagged, and no ratio divides by it.
- With no known length, there's no table of totals and no flag for that. Their lines are still checked.
- A total is the exact sum rounded once, so it can differ from the sum of its bones' printed lengths.
- A total is "not measured" if any of its bones is. A bone of no length adds 0.
- A total adds no flag. If its move is unbounded, so is one of its bones', for the same click.
- A move is the larger of two, and a tie names the earlier click. One is what a fresh run shows,
  which adds nothing if that run is refused. In the other, each photo keeps its four. If the click
  then brings a point back from beyond an earlier photo's horizon, that photo places it, and the
  jump counts as a move. If it takes a point beyond the horizon of the photo that placed it, the move
  is unbounded, even if a later photo shows the point.
- A move bounds the exact numbers. Each coordinate is rounded by itself, so two printed points can be
  a last digit or so further apart than the move.
- Moves are worked out to 24 decimal places, always rounding up, and stay decimals under `--exact`.
  A move is shown as 0 only if nothing changes at all.
- Other decimals are rounded to the nearest, with a tie going away from zero.
- An allowance is generous: in the example, the second click on the knee agrees when it's 30 pixels
  off. It's twice the sum of the clicks' effects because errors compound.
- A reference that the mapping puts behind the camera disagrees. One whose allowance has no bound is
  flagged as "can't tell". So is one that's within its allowance, but off by more than a tenth of the
  span, even if every click is within a pixel, as can happen far from a small card.
- Names are case-sensitive. A name, a known position or a scale that's given twice is refused, as is
  a second click on one point in one photo.
- A trace may share its name with a point, a bone or another photo's trace.
- A trace is flattened by its own photo alone, so it can just miss a landmark that another placed.
- A traced pixel just short of the horizon isn't flagged. It's drawn where it lands, however far off.
- A piece of one pixel doesn't count towards the size of the page.
- A survey that the report would refuse gets that refusal under `--svg` too, ahead of any for its
  unit or for `--scale`. With no known length, even `--scale 1` is refused.
- Under `--svg`, standard error has each flag on a line of its own, with no heading.
- The scale bar's label is exact, whatever `--digits` is.
- In a drawing, a character of a name that XML forbids (U+FFFE or U+FFFF) becomes U+FFFD.
