# Photo overlap over hills

An aerial photograph covers less where the ground rises, so a flight that has enough overlap at the
average ground height can leave gaps on a ridge. This command projects a grid of elevations into each
downward-facing photograph, and counts the photographs that contain each cell. It sets that verdict
beside the older Python checker's, and maps the gaps, with the photographs on either side. It can
also repair a failing plan, without changing its route.

## Limits
A plan can pass in spite of any of these.
- Ground that's hidden behind a cliff counts as covered. A count is of frames, and lines of sight
  aren't traced.
- Only the camera positions are checked against the ground, with no margin. The path between them isn't.
- An unnamed marker that could be land, such as 0 or -99, is taken as ground.
- A grid in degrees is caught only if its cells are under 0.02, and its corner could be a longitude and
  a latitude (see Inputs). A coarser one is read as meters, and so is one in feet.
- Heights in the wrong cells are caught only if each row has its own line. In a grid whose rows are wrapped
  or run together, a height may be missing from one row and added to another, or `ncols` and `nrows` may be
  swapped. A grid that has both mistakes is accepted too, and so is one that's cut off inside its last height.
- Where two loops of a boundary run opposite ways, their overlap is left out of the survey.

## Running it
The build needs Python 3.11 or later and a C compiler. Keep tmp/main.foreign beside the program.

    stet build
    tmp/main examples/hills.asc examples/original.json examples/revised.json --map-size 22

```text
Plan                    Avg ground  Forward   Side  Old checker  Terrain  Thin cells
examples/original.json       371 m    62.2%  33.4%  approved     FAIL     16 of 1,028
examples/revised.json        371 m    72.7%  52.0%  approved     pass     0 of 1,028

examples/original.json was approved on flat ground, but leaves gaps.

== examples/original.json needs 2 photographs of each cell ==

      . . . . . . . . . . . . . . . . . . .
    . . . . . . . . . . . . 1 . . . . . . .
  . . . . . . . . . . . .a. 1 . . .a. . . .
. . . . . . . . . . . . . . 1 . . . . . . .
. . . . . . . . . . . . . . 1A. . . . . . .
. . . . . . . . . . . . . . 1 . . . . . . .
. . . . . . . . . . . . 1 . . . . . . . . .
. . . . . . . . . . . . 1B. . . . . . . . .
. . . . . . . . . . . 1 1 . . . . . . . . .
. . . . . . . . . .b. . . . .b. . . . . . .
. . . . . . . . . . . . . . . . . . . . . .
. . . . . . . . . . . . . . . . . . . . . .

North is up. Squares are 100 m, and the top left corner is east 430100, north 5211300.
. covered   0-9 too few photographs (+ is 10 or more)   ? no height
A a gap's worst cell   a the cameras on either side of it

Gap A: 9 cells, down to 1 photograph at east 431575, north 5210875, height 680 m
  to the west: L2-05, whose frame is 40.8 m short
  to the east: L2-03, whose frame is 50.8 m short
Gap B: 7 cells, down to 1 photograph at east 431325, north 5210525, height 662 m
  to the east: L1-07, whose frame is 14.4 m short
  to the west: L1-05, whose frame is 64.4 m short
```

A square of the map shows the worst of its cells. `--map-size N` sets the most squares on a side (48),
and `--gaps N` how many gaps are listed (26). The exit code is 0 if every plan passes over the
terrain, 1 if one fails, 2 if an input is bad, and 3 if the report or a repair couldn't be written.

A grid of 25 million cells with 27,000 photographs took about 12 seconds and 800 MB.

Every cell of the grid is counted, even outside the boundary, so cropping the grid speeds up a small plot
under a large flight. A 50 m plot under 1,720 photographs took 52 seconds on a grid of 25 million cells,
and under a second on that grid cropped to the plot. But a camera that's then off the grid isn't checked
against the ground, and one that a repair adds there gets the warning about unknown height.

The older checker also runs by itself, on a plan and some ground heights:

    python3 legacy/flat_overlap.py examples/original.json 300 450

## Repairing a plan
    tmp/main examples/hills.asc examples/original.json --repair repaired.json

The report is about the plan as given, and so is the exit code. It ends with:

```text
== Repair ==

Climb 0 m and add 2 photographs.
  L1-05b at east 431160, north 5210330, altitude 1400
  L2-03b at east 431720, north 5211070, altitude 1400
Climbing alone would take more than 100 m.
Wrote repaired.json.
```

A repair raises every camera by one whole number of meters, and adds photographs on the existing lines.
- **Places.** A photograph may be added a quarter, half or three quarters of the way from one to the next
  on a line, unless those have the same east and north. A place climbs with the rest, and isn't usable
  while it's at or below the ground.
- **The climb** is the least at which the plan would pass with all of its usable places. `--max-climb N`
  limits it, from 0 to 10000 (100).
- **The photographs** are chosen one at a time, until the plan passes. Each is the place whose frame
  contains the most cells that are still thin. On a tie, halfway places come first, and then the plan's
  order. That needn't give the fewest photographs.
- **A name** is that of the original photograph before it, with `a`, `b` or `c` for how far along it is,
  and then `+` for as long as the name is taken.

A repair keeps no margin from the ground, so read its warnings, which come just before "Climbing alone":

    Warning: Ab is over ground of unknown height.
    Warning: Ab is less than 30 m above the ground.

The first is for an added camera that's off the grid or over a hole, and the second goes by the highest
known cell that it's over. A camera is over every cell that it touches, at its position in the new plan.
Warnings change neither the repair nor the exit code, and the original photographs get none.

The new plan keeps everything else, including names, notes and the two overlap fields. Nothing is
written if the plan passes, has a hole inside its boundary, or can't be repaired within the limit, and the
report says which. If the file exists already, or there's more than one plan, the run is refused with
exit code 2.

A survey of 360,000 cells and 12,000 photographs, with 12,000 thin cells, took about a second. One of 25
million cells, with 19 million thin, took 34 seconds and 3.8 GB. Time and memory also grow with
`required_photos`: the smaller survey took 7 seconds and 1 GB when that was 10,000.

### Whole meters
For typing into a flight planner, add `--whole-meters`. The same repair is worked out, and then each added
photograph's east, north and altitude go to the nearest meter, in the report and in the new plan. A half
goes up, so -2.5 becomes -2. The original photographs aren't rounded. Without `--repair`, the option
changes nothing.

The new plan still has to pass. If the nearest meters would leave a cell thin, or put a camera in the
ground, a photograph goes to other whole meters, at most a meter from its place in each of the three. So
an altitude of 100.4 may become 101. If none of those will do, with the others where the new plan has them,
it keeps its decimals, and the report says:

    1 photograph is left unrounded, so that the plan passes.

Of 2,207 photographs added over uneven peaks, 26 were rounded the other way and 3 were left unrounded.

## Inputs
Both files are in meters, in one projected coordinate system, with heights from one datum.

**The terrain** is an Esri ASCII grid, such as examples/hills.asc. It must cover the whole boundary.
A cell is a hole if it holds the grid's `NODATA_value`, or a height that no land has: -500 m or lower,
or 9,000 m or higher. A hole inside the boundary fails the plan.

A grid is refused if it seems to have been misread:
- **It's in degrees.** Its cell size is under 0.02, and its lower left corner has an east from -180 to 360
  and a north from -90 to 90. A grid in meters that fits that has to be shifted, along with its plans.
- **A row is the wrong length.** The heights are on exactly `nrows` lines, and those don't all hold `ncols`.
  The message names the first that doesn't, counting the file's lines from 1.
- **`ncols` and `nrows` are swapped.** They differ, and the heights are on exactly `ncols` lines of `nrows` each.

Blank lines are ignored. Otherwise rows may be wrapped or run together, so long as the total is right.

**A plan** is JSON:

    {
      "camera": {"focal_length_mm": 50, "sensor_along_mm": 36, "sensor_across_mm": 54},
      "boundary": [[430100, 5210100], [430300, 5210100], [430300, 5210400]],
      "required_photos": 2,
      "lines": [
        {"heading": 90, "photos": [
          {"name": "L1-01", "east": 430100, "north": 5210330, "altitude": 1400},
          {"name": "L1-02", "east": 430380, "north": 5210330, "altitude": 1400}
        ]}
      ]
    }

- The sensor's sides are along the direction of flight and across it.
- `boundary` is a polygon of [east, north] corners. Each cell with any area inside it must be wholly
  within the frames of `required_photos` photographs.
- `heading` is in degrees clockwise from the grid's north. `altitude` is above the datum, and not
  above the ground.
- A plan is refused if any camera is at or below a cell that it's over, inside the boundary or not.
  On an edge or a corner, a camera is over every cell that it touches. One that's off the grid, or
  only over holes, is accepted. The message names the first such photograph, and counts them all.
- The older checker asks for 60% forward and 30% side overlap, unless the plan has its own
  `forward_overlap` or `side_overlap`. It expects parallel lines, listed in order across the site.
- The plan, the camera, a line and a photograph may each have a `name` and a `note`, which hold text
  and change nothing. A photograph must have its `name`, which the report uses.
- A plan with any other field, or with one of these in another place, is refused. The message names
  the field and its place, counting from 0, as in `"lines[0].photos[2].heading"`.

## What's proved
These hold for every terrain and plan, once they've been read. A cell is taken as a level square, and
a spot is a position in whole micrometers.

**Counts**
- Each cell's count is the number of listed photographs whose frames contain it.
- A frame contains a cell exactly when its height is known, and every spot of it projects onto the
  sensor.
- Adding a photograph, anywhere in the list, never lowers any count.

**Verdicts**
- If a plan passes, every spot that its boundary goes around has a known height, and is within the
  frames of the required number of photographs. That leaves out the overlap of two loops that run
  opposite ways.
- A plan passes exactly when every cell that's found to be inside the boundary has the required count.
  That each of those cells really has some area inside is only tested.
- A plan is given no verdict exactly when its boundary leaves the grid, no cell is found inside it, or
  a camera is at or below a cell of known height that it's over or touches.
- The older checker's answer doesn't change a verdict, or whether there is one.
- A run's outcome is "all pass" only if every plan was judged and passed, "some fail" only if a plan
  failed, and "bad input" only if the terrain, a plan or the use of `--repair` was refused. Turning those
  into the exit codes 0, 1 and 2 is only tested.

**Repairs**
- No existing file is changed, and no file is written without `--repair`.
- A plan that's written is accepted, and passes over the same terrain. This is checked on every repair:
  the program stops, and writes nothing, if a cell is still thin or the text doesn't read back as the
  plan that was worked out. That it never has to stop is only tested.
- A repaired plan has the same boundary and required count, and every original photograph, changed only
  by the climb.
- An added photograph is a quarter, half or three quarters of the way between neighbors on one line, to
  half a micrometer. It has their camera and heading, and climbs with them. With `--whole-meters`, it's
  within a meter of that place in east, north and altitude.
- Rounding keeps the added photographs' names, lines and order, and leaves each either in whole meters or
  unmoved. They all go to the nearest meters, unless that would put one in the ground or leave a cell
  thin. That `--whole-meters` turns rounding on, and has it look at the right cells, is only tested.
- With `--whole-meters`, a photograph is left unrounded only if every position in whole meters, within a
  meter of its place, would put it in the ground or make the new plan fail.
- A repair has a warning for each added photograph that's off the grid or over a hole, and for each that's
  less than 30 m above a cell that it's over. It has no false ones. Printing them, once each and in order,
  is only tested.
- The climb is the least that passes with all the usable places, and "climbing alone" is the least that
  passes with none.
- A repair is found for every failing plan, unless it has a hole inside its boundary, or no climb within
  the limit would pass and leave every altitude within 1,000 km.

Three things about repairs are only tested: that no usable place is missed, that a repair that's found
gets saved in the file that you named, and that the report gives the same climb and added photographs
as that file.

**Holes**
- Every height that's kept from a grid is between -500 m and 9,000 m, and a number beyond those isn't
  moved into that range. So a marker such as -9999 or -32768 is never taken for ground. Converting each
  number to micrometers, putting it in its cell, and recognizing a `NODATA_value` within that range are
  only tested.

**The report**
- The table's totals are the numbers of thin cells and of cells found inside, and the first is 0
  exactly when the plan passes.
- The sizes of a plan's gaps add up to its number of thin cells.
- The map's squares take in every cell that's found inside, and the symbol that's chosen for a square
  with a thin cell is never "covered" or blank. Printing all of these is only tested.

The proofs are about calls that finish. They don't rule out a crash, or running out of memory.

## What's only tested
- Reading the files, placing the grid's cells, and turning headings into directions. The proofs take
  these as given, so they're tried on generated files as well as examples.
- Which grids are refused for being in degrees, or for how their heights are spread over lines. The first
  is tried at each limit, and the second on every way of laying out some small grids.
- That a plan with an unknown field is refused, and that a name or a note changes nothing. Each is tried
  in every place of generated plans.
- The message about cameras in the ground: which one it names, its heights and its count.
- That a cell with no area inside the boundary is left out, as beside an edge or along a spike. A slip
  there could fail a good plan, or pass one that encloses nothing. A slow model checks it.
- Which cells make up each gap, and which is the worst. Which photographs are nearest on opposite
  sides of it, and how far short they fall. Each has a slow model too.
- The map's digits and letters, and the wording of the report.
- Which places a repair chooses, their names, and the order of the new plan's photographs. A slow model
  checks the choice and the order on generated surveys.
- Where a photograph goes when the nearest meters won't do, and which goes first. A slow model
  checks both. That whole meters are written without a decimal point, and alike in the report and the plan.
- That the new plan keeps its notes, its overlap fields and the names of its other parts, and how it's
  laid out.
- When `--repair` is refused, what happens if its file can't be written or two runs share one, and
  how long a large repair takes.
- The older checker, which runs in a sandbox.
- That steep ground, or a long list of gaps, takes only a few times as long as a plain, and that rounding
  takes only a few times as long as the repair.

A separate model in Python checks the built program's maps, totals and exit codes on random flights,
with boundaries that cross themselves and double back, and with cameras in the ground.

## What's checked as it runs
Indexes, ranges and arithmetic that the compiler couldn't prove safe are checked, so a bug there stops
the program and doesn't give a wrong number.
