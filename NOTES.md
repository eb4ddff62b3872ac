# Notes

## Open questions about the spec
- **When does a frame contain a cell?** Only when it shows the whole cell, taken as a level square
  at the cell's height. Testing just the center would pass a plan with a gap between two centers.
  The cost is that cells which are large beside a footprint can fail a plan that a finer grid passes.
- **Which cells are inside the boundary?** Every cell with any area inside it, so that a narrow
  corridor can't slip between the centers. A cell that it only touches is outside.
- **Does a ridge hide the ground behind it?** No. The spec counts frames that contain a cell, so
  lines of sight aren't traced, and nobody checks that the aircraft clears the ground.
- **Which photographs are "on either side"?** The one whose frame comes nearest to showing a gap's
  thinnest cell, and the one that comes nearest from the opposite side.
- **Where is the older checker?** None was supplied, so it's written here first, from the usual
  formulas for forward and side overlap. No file formats were given either: README.md has ours.

## Rules that must always hold
1. A cell's count is the number of listed photographs whose frames contain it.
2. Adding a photograph never lowers any count.
3. A plan passes only if every cell inside the survey boundary has the required coverage.
4. No spot in a cell is credited with a photograph that doesn't show it.
5. Ground of unknown height is never taken as covered.
6. The older checker's opinion never changes the verdict over the terrain.
