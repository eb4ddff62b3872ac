# Notes

## Rules that must always hold
1. A cell's count is the number of listed photographs whose frames contain it.
2. Adding a photograph never lowers any count.
3. A plan passes only if every cell inside the survey boundary has the required coverage.
4. No spot in a cell is credited with a photograph that doesn't show it.
5. Ground of unknown height is never taken as covered.
6. The older checker's opinion never changes the verdict over the terrain.
7. A plan with a camera at or below the known ground under it never gets a verdict.
8. A plan with an unknown field never gets a verdict.
9. A plan that's written as a repair is accepted and passes, when it's checked over the same terrain.
10. A repair keeps the boundary, camera and required count, and every original photograph, moved only
    by the climb.
11. No existing file is ever changed.
12. With `--whole-meters`, an added photograph is never more than a meter from its place in east, north
    or altitude.
13. No added photograph is over unknown ground, or less than 30 m above the ground, without a warning.
14. A photograph is left unrounded only if no whole meters would do for it in the written plan.

## Other rules
These are the ones that neither SPEC.md nor README.md gives.

### Numbers
- Lengths are rounded to a micrometer, and so is each line of the grid, by itself.
- To keep the arithmetic exact, positions are within 100,000 km of 0, altitudes within 1,000 km,
  cells at least 1 mm wide, focal lengths 1 mm to 10 m, and a sensor's sides 0.001 mm to 1 m.
- In the report, a count has commas and a length doesn't, as in "1500 m". No number is a negative zero.

### Grids
- A height matches `NODATA_value` if they're the same as 32-bit floats, or are both NaN. Any other
  that isn't a number has the grid refused.
- A grid seems to be in degrees if its cells are under 0.02, and its outer lower left corner, rounded to six
  decimals, has an east from -180 to 360 and a north from -90 to 90. A grid in meters that fits that has to be
  shifted, along with its plans, and so does one whose real heights would be read as holes.
- Blank lines are ignored, the last newline is optional, and rows may be wrapped or run together. A grid with
  the right total of numbers is refused for its lines in just two cases:
  - The heights are on exactly `nrows` lines, and those don't all hold `ncols`. The message names the first
    that doesn't, counting the file's lines from 1.
  - `ncols` and `nrows` differ, and the heights are on exactly `ncols` lines of `nrows` each.

### Plans
- A plan is refused if it names two photographs alike, or if a `name` or a `note` isn't text, even if it's
  null. Otherwise names and notes change no answer.
- Only one unknown field is named, ahead of any that's missing or wrong. Its path counts from 0, as in
  `"lines[0].photos[2].heading"`.
- A camera is over every cell that it touches, so one on the grid's outer edge isn't off the grid. One that's
  off the grid, or only over holes, isn't in the ground.
- The message about cameras in the ground names the first, and counts them all, inside the boundary or not.
  A bad boundary is reported ahead of them.
- A plan that can't be judged is reported on standard error, and the others are still judged.

### Counts
- A frame's edge counts as inside it. A cell has to be in it whole, so cells that are large beside a
  footprint can fail a plan that a finer grid passes.
- A cell that's level with every camera, or above them, has a count of 0.
- A boundary may cross itself. A cell that it only touches is outside it, and a stretch where it doubles back
  along itself, as in a spike, puts no cell inside.
- The older checker averages the known heights inside the boundary. If there are none, or it raises
  an exception, the table says "no verdict" for it. It rejects a plan with no two photographs on a line.

### Gaps
- Thin cells that touch, even at a corner, are one gap, but cells with no height make their own. A
  gap's worst cell has the fewest photographs, and of those is the highest.
- The photographs "on either side" of a gap are the one whose frame comes nearest to showing its worst cell,
  and the nearest from the opposite side, which is about 135 degrees away or more.
  - If none misses it from there, the nearest is named alone, whatever pairs there are on the other sides.
  - Otherwise a narrower pair that's crosswise to those is named instead, if both of its frames are squarely
    beside the cell.
  - A frame that's off diagonally is on both of the sides where it falls short. If it's the nearest, it's
    named on the one where it falls shorter.
- Only the first 26 listed gaps get letters. A letter is left off the map if it's beyond the edge, or
  another has its square. A gap's letter comes before a camera's, and then the larger gap's.

### Repairs
- Without `--repair`, `--max-climb` and `--whole-meters` change nothing, though the first has its range checked.
- A place is rounded to a micrometer, and a half goes up. There's none between neighbors that have the same
  east and north, to a micrometer. A place is usable unless it's in the ground after the climb.
- Places are chosen one at a time, until the plan passes. Each is the usable one whose frame contains the most
  cells that are still thin. On a tie, halfway places come first, and then the plan's order.
- An added photograph has no note. Its name is that of the original before it, with `a`, `b` or `c` for how far
  along it is, and then `+` for as long as another photograph has that name.
- With `--whole-meters`, the same repair is worked out, and then only its added photographs are rounded:
  1. They all go to the nearest meters, if that plan is accepted and passes. A half goes up, so -2.5 becomes -2.
  2. Otherwise each in the plan's order goes to the closest whole meters, within rule 12, that are above the
     ground and lose no cell that would then be thin. A cell that's only gained by moving isn't counted. Ties
     go east, then north, then up.
  3. Then the first unrounded one that has whole meters, within rule 12, at which the plan as it stands is
     accepted and passes, goes to the closest, with the same ties. That's repeated until there's none.
  4. Any that are left stay at their places, and the report gives them to a micrometer, as the new plan does.
- After the list of added photographs, the report says how many are left unrounded, then gives the warnings,
  and then "Climbing alone". If there's no repair, it says why. The limit that it names is `--max-climb`, even
  if the ceiling of 1,000 km was reached first.
- Warnings go by positions in the new plan, and by the highest known cell under a camera. They change neither
  the repair nor the exit code, and the original photographs get none.
- The new plan has one photograph or corner on each line, and its fields in the order that they were given. An
  altitude keeps the decimals that it's written with, but one that's negative or has an exponent may
  be rounded to a micrometer.
- The new plan is written whole or not at all, before the report is printed. Its folder isn't created.
- `--repair` is refused with exit code 2 if there's a second plan, or anything at its path, even a folder or a
  broken link, and even if the plan needs no repair. So it is if a file appears there during the repair.
