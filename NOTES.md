# Notes

## Open questions about the spec
None.

## Rules that must always hold
1. A cell's count is the number of listed photographs whose frames contain it.
2. Adding a photograph never lowers any count.
3. A plan passes only if every cell inside the survey boundary has the required coverage.
4. No spot in a cell is credited with a photograph that doesn't show it.
5. Ground of unknown height is never taken as covered.
6. The older checker's opinion never changes the verdict over the terrain.
7. A plan with a camera at or below the known ground under it never gets a verdict.
8. A plan with an unknown field never gets a verdict.
9. A plan that's written as a repair is accepted and passes, when it's checked over the same terrain.
10. A repair keeps the boundary, camera and required count, and every original photograph, moved only
    by the climb.
11. No existing file is ever changed.
12. With `--whole-meters`, an added photograph is never more than a meter from its place in east, north
    or altitude.
13. No added photograph is over unknown ground, or less than 30 m above the ground, without a warning.
14. A photograph is left unrounded only if no whole meters would do for it in the written plan.

## Other rules
- A frame contains a cell only when the whole cell is in it, taken as a level square at the cell's
  height. So cells that are large beside a footprint can fail a plan that a finer grid passes.
- A count is of frames, and lines of sight aren't traced. Where a gap is above the cameras, the report
  still gives a shortfall, though only flying higher would close it.
- A cell that the boundary only touches is outside it.
- A seabed at -500 m or lower, or a site whose local datum is far from sea level, shows as holes until
  it's shifted.
- The corner that shows a grid to be in degrees is the outer one, even if the header gives a center, and
  it's rounded to six decimals first.
- A grid's last line needn't end in a newline. A grid with the wrong total, or a height that isn't a
  number, is refused for that and not for how its lines are laid out.
- The photographs "on either side" of a gap are the one whose frame comes nearest to showing its
  thinnest cell, and the one that comes nearest from the opposite side. If none misses it from there,
  the nearest is named alone, whatever pairs there are on the other sides.
- The older checker is legacy/flat_overlap.py, written here from the usual formulas for forward and
  side overlap. The file formats are the ones in README.md.
- No number in the report is a negative zero.
- Lengths are rounded to a micrometer, and so is each line of the grid, by itself. A frame's edge
  counts as inside it.
- To keep the arithmetic exact, positions are within 100,000 km of 0, altitudes within 1,000 km,
  cells at least 1 mm wide, focal lengths 1 mm to 10 m, and a sensor's sides 0.001 mm to 1 m.
- A cell with no height has a count of 0. So does one that's level with every camera, or above them.
- A height matches `NODATA_value` if they're the same as 32-bit floats, or are both NaN. Any other
  that isn't a number has the grid refused.
- A boundary that crosses itself includes all the ground that it winds around, except where two
  loops that run opposite ways overlap.
- Where an outline doubles back along itself, as in a spike, that stretch puts no cell inside it.
- A plan that names two photographs alike is refused. Two at one position both count.
- A `name` or a `note` that isn't text, even null, has the plan refused.
- Only one unknown field is named, and it's reported ahead of a field that's missing or wrong.
- A plan with a bad boundary and a camera in the ground is refused for its boundary.
- A plan that can't be judged is reported on standard error, and the others are still judged.
- The older checker averages the known heights inside the boundary. If there are none, or it raises
  an exception, the table says "no verdict" for it. It rejects a plan with no two photographs on a line.
- Thin cells that touch, even at a corner, are one gap, but cells with no height make their own. A
  gap's worst cell has the fewest photographs, and of those is the highest.
- A frame that's off diagonally is on both of the sides where it falls short. If it's the nearest, it's
  named on the one where it falls shorter. Two sides are opposite if they're about 135 degrees apart, or
  more.
- If a cell has near misses both along a line and between lines, the narrower pair is named. A pair
  that's crosswise to the nearest frame counts only if both of its frames are squarely beside the cell.
- Only the first 26 listed gaps get letters. A letter is left off the map if it's beyond the edge, or
  another has its square. A gap's letter comes before a camera's, and then the larger gap's.
- A place for an added photograph is rounded to a micrometer, and a half goes up. Two photographs have
  the same east and north if they do to a micrometer. A place off the grid, or over a hole, is usable.
- A camera on the grid's outer edge isn't off the grid, so that alone gets no warning.
- No climb is tried that would take a camera above 1,000 km, since that plan would be refused. The
  report still gives the limit in use.
- Only photographs' names count as names that the plan already has. An added photograph has no note.
- A climb is a length, so it's written without commas, as in "1500 m". A count has them.
- OUT has one photograph or corner on each line, and its fields in the order that they were given. An
  altitude keeps the decimals that it's written with, but one that's negative or has an exponent may
  be rounded to a micrometer.
- Anything at OUT has the run refused, even a folder or a broken link, and even if the plan needs no
  repair. So does a file that appears there while the repair is being worked out.
- OUT is written whole or not at all, before the report is printed. Its folder isn't created.
- `--max-climb` without `--repair` has its range checked, and changes nothing.
- With `--whole-meters`, every added photograph goes to the nearest meters if that plan is accepted and
  passes. Otherwise they're moved one at a time, in the plan's order. Each goes to the closest position
  in whole meters, within rule 12, that's above the ground and loses no cell that would then be thin.
  A cell that a photograph only gains by moving isn't counted. Ties go east, then north, then up.
- Then the first unrounded photograph that has whole meters, within rule 12, at which the plan as it
  stands is accepted and passes, goes to the closest of them, with the same ties. That's repeated until
  there's none. One that's been rounded isn't moved again.
- A photograph that's still unrounded stays at its place, since a passing repair with decimals is better
  than none. The report gives it to a micrometer, as OUT does, and a line after the list, before any
  warnings, says how many are left unrounded.
