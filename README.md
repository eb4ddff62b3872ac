# Photo overlap over hills

This command checks whether a flight plan photographs every part of a site often enough to map it. A
photograph covers less where the ground rises, so a plan with enough overlap at the average ground
height can still leave gaps on a ridge.

The command counts the photographs that contain each cell of an elevation grid. A cell inside the site
with too few is *thin*, and a plan passes only if it has no thin cells. The report sets that verdict
beside the one from the older Python checker, which assumes flat ground, and it maps the gaps. The
command can also repair a failing plan without changing its route.

## Checking a plan
You need Python 3.11 or later and a C compiler to build it. If you move tmp/main, keep tmp/main.foreign
beside it. Give it a grid and one or more plans:

    stet build
    tmp/main examples/hills.asc examples/original.json examples/revised.json --map-size 22

```text
Plan                    Avg ground  Forward   Side  Old checker  Terrain  Thin cells
examples/original.json       371 m    62.2%  33.4%  approved     FAIL     16 of 1,028
examples/revised.json        371 m    72.7%  52.0%  approved     pass     0 of 1,028

examples/original.json was approved on flat ground, but leaves gaps.

== examples/original.json needs 2 photographs of each cell ==

      . . . . . . . . . . . . . . . . . . .
    . . . . . . . . . . . . 1 . . . . . . .
  . . . . . . . . . . . .a. 1 . . .a. . . .
. . . . . . . . . . . . . . 1 . . . . . . .
. . . . . . . . . . . . . . 1A. . . . . . .
. . . . . . . . . . . . . . 1 . . . . . . .
. . . . . . . . . . . . 1 . . . . . . . . .
. . . . . . . . . . . . 1B. . . . . . . . .
. . . . . . . . . . . 1 1 . . . . . . . . .
. . . . . . . . . .b. . . . .b. . . . . . .
. . . . . . . . . . . . . . . . . . . . . .
. . . . . . . . . . . . . . . . . . . . . .

North is up. Squares are 100 m, and the top left corner is east 430100, north 5211300.
. covered   0-9 too few photographs (+ is 10 or more)   ? no height
A a gap's worst cell   a the cameras on either side of it

Gap A: 9 cells, down to 1 photograph at east 431575, north 5210875, height 680 m
  to the west: L2-05, whose frame is 40.8 m short
  to the east: L2-03, whose frame is 50.8 m short
Gap B: 7 cells, down to 1 photograph at east 431325, north 5210525, height 662 m
  to the east: L1-07, whose frame is 14.4 m short
  to the west: L1-05, whose frame is 64.4 m short
```

Each square of the map shows the worst of its cells. `--map-size N` sets the most squares on a side,
which is 48 by default. `--gaps N` sets how many gaps are listed, which is 26 by default.

The exit code is 0 if every plan passes, 1 if one fails, 2 if an input is bad, and 3 if the report or a
repair couldn't be written.

## Grids and plans
Both files are in meters, in one projected coordinate system, with heights from one datum.

**A grid** is an Esri ASCII file of ground heights, such as examples/hills.asc, and it must cover the whole
site. A cell is a *hole* if it holds the grid's `NODATA_value`, or a height of -500 m or lower, or 9,000 m
or higher. A hole inside the site fails the plan. A grid is refused if it seems to be in degrees, to have a
row of the wrong length, or to have `ncols` and `nrows` swapped.

**A plan** is a JSON file like this one:

    {
      "camera": {"focal_length_mm": 50, "sensor_along_mm": 36, "sensor_across_mm": 54},
      "boundary": [[430100, 5210100], [430300, 5210100], [430300, 5210400]],
      "required_photos": 2,
      "lines": [
        {"heading": 90, "photos": [
          {"name": "L1-01", "east": 430100, "north": 5210330, "altitude": 1400},
          {"name": "L1-02", "east": 430380, "north": 5210330, "altitude": 1400}
        ]}
      ]
    }

- The sensor's sides are measured along the direction of flight and across it.
- `boundary` lists the site's corners as [east, north]. Each cell with any area inside it must be wholly
  within the frames of `required_photos` photographs.
- `heading` is in degrees clockwise from the grid's north.
- `altitude` is above the datum, and not above the ground. A plan is refused if any camera is at or below
  the ground.
- The older checker asks for 60% forward and 30% side overlap, unless the plan has its own
  `forward_overlap` or `side_overlap`. It expects parallel lines, listed in order across the site.
- The plan, the camera, a line and a photograph may each have a `name` and a `note`, which hold text. A
  photograph must have its `name`. A plan with any other field, or one in the wrong place, is refused.

The older checker also runs by itself, on a plan and some ground heights:

    python3 legacy/flat_overlap.py examples/original.json 300 450

## Repairing a plan
Give `--repair` the name of a file that doesn't exist yet, and check just one plan:

    tmp/main examples/hills.asc examples/original.json --repair tmp/repaired.json

The report and the exit code are about the plan as you gave it, but the report now ends like this:

```text
== Repair ==

Climb 0 m and add 2 photographs.
  L1-05b at east 431160, north 5210330, altitude 1400
  L2-03b at east 431720, north 5211070, altitude 1400
Climbing alone would take more than 100 m.
Wrote tmp/repaired.json.
```

A repair raises every camera by the fewest whole meters that will do, and adds photographs at *places* a
quarter, half or three quarters of the way between neighbors on a line. The new plan keeps everything
else. `--max-climb N` limits the climb, from 0 to 10000 m, and is 100 by default. Nothing is written if
the plan passes, has a hole inside its boundary, or can't be repaired within the limit.

Read the report's warnings before you fly. They name each added photograph that's over ground of unknown
height, or less than 30 m above the ground.

If you'll type the positions into a flight planner, add `--whole-meters`. Each added photograph then goes
to the nearest meters, or to others within a meter if the plan needs that to pass. If none will do, it
keeps its decimals, and the report says so.

NOTES.md has the finer rules, such as how places are chosen and named.

## Limits
**A plan can pass when it shouldn't.**
- Ground that's hidden behind a cliff counts as covered, since lines of sight aren't traced.
- Only the camera positions are checked against the ground, with no margin, even in a repair. The path
  between them isn't checked.
- Two photographs at one position both count.
- A heading in radians gets no warning.
- A marker for holes that the header doesn't name is taken as ground if it could be land, as 0 or -99 could.
- A grid in degrees is caught only if its cells are under 0.02, and its corner could be a longitude and
  a latitude. A coarser one is read as meters, and so is one in feet.
- Heights in the wrong cells are caught only if each row has its own line. If rows are wrapped or run
  together, a height may be missing from one row and added to another, or `ncols` and `nrows` may be swapped.
  A grid that has both mistakes is accepted too, and so is one that's cut off inside its last height.
- Where two loops of a boundary run opposite ways, their overlap is left out of the survey.

**The report can mislead you, or be lost.**
- A gap above the cameras reads as a near miss, though only flying higher would close it.
- Without `--whole-meters`, the list of added photographs is to a millimeter, and only the written plan is
  sure to pass.
- A repair may add more photographs than the fewest that would do.
- If the older checker's process is killed, the run stops with exit code 101 and no verdicts.

**Large surveys take time and memory.**
- Checking 25 million cells under 27,000 photographs took about 12 seconds and 800 MB.
- A repair's cost grows with its thin cells and with `required_photos`. A repair of 25 million cells with
  `required_photos` of 20 took about a minute and 10 GB.
- Gaps at the ends of lines are slow to list. Under 27,000 photographs, a run that listed 600 took 4.3
  seconds, and one that listed 26 took 0.8.
- Cells outside the boundary are counted too. A 50 m plot took 52 seconds on a grid of 25 million cells, and
  under a second once the grid was cropped to it. But a camera that's then off the grid isn't checked against
  the ground, and one that a repair adds there gets a warning.

## What's proved
These statements hold for every grid and plan, once they've been read. They take a cell as a level square,
and a spot as a position in whole micrometers. They don't rule out a crash, or running out of memory.

**Counts and verdicts**
- Each cell's count is the number of listed photographs whose frames contain it. A frame contains a cell
  exactly when its height is known, and every spot of it projects onto the sensor.
- Adding a photograph never lowers any count.
- A plan passes exactly when every cell that's found inside the boundary has the required count. Every spot
  that the boundary goes around is then in enough frames, apart from the overlap of opposite loops.
- A plan gets no verdict exactly when its boundary leaves the grid, no cell is found inside it, or a camera
  is at or below a known cell that it's over or touches. The older checker's answer changes none of this.
- A run's outcome is "all pass" only if every plan was judged and passed, "some fail" only if a plan
  failed, and "bad input" only if the grid, a plan or the use of `--repair` was refused.
- No height of -500 m or lower, or 9,000 m or higher, is taken for ground.
- The table's totals are the numbers of thin cells and of cells found inside, and the gaps add up to the
  thin cells. The map takes in every cell found inside, and the symbol that's chosen for a square with a
  thin cell is never "covered" or blank.

**Repairs**
- No existing file is changed, and no file is written without `--repair`.
- A repair is found for every failing plan, unless it has a hole inside its boundary, or no climb within
  the limit would pass and leave every altitude within 1,000 km.
- The climb is the least that passes with all the places that are found above the ground, and "climbing
  alone" is the least that passes with none.
- A repaired plan has the same boundary and required count, and every original photograph, changed only
  by the climb.
- An added photograph is at one of the places, has its neighbors' camera and heading, and climbs with them.
  With `--whole-meters`, it's within a meter of there in east, north and altitude.
- Rounding keeps the added photographs' names, lines and order, and leaves each in whole meters or unmoved.
  They all go to the nearest meters, unless that would put one in the ground or leave a cell thin. One is left
  unrounded only if all the whole meters within a meter would put it in the ground or make the new plan fail.
- A repair has a warning for each added photograph that's off the grid, over a hole or less than 30 m up,
  and it has no false ones.

One rule is checked on every repair instead: the written plan is accepted, and passes over the same grid.
If that check fails, the program stops and writes nothing. It also stops at a bad index or an overflow.

## What's only tested
- Reading the files is only tested. That includes putting each height in its cell, recognizing
  `NODATA_value`, turning headings into directions, and refusing misread grids and unknown fields.
- Leaving out a cell with no area inside the boundary is only tested. A slip there could fail a good plan,
  or pass one that encloses nothing.
- Grouping cells into gaps, and finding each one's worst cell and the photographs beside it, are only tested.
- All that's printed is only tested, including the map, the warnings, the messages and the list of added
  photographs. So is turning a run's outcome into its exit code.
- Only tests show that a repair misses no place and always passes its check, and how it chooses, names and
  orders its photographs.
- Only tests show that `--whole-meters` has rounding look at the right cells, and where a photograph goes when
  the nearest meters won't do.
- Saving a repair is only tested. That includes the file's name and layout, the notes and overlaps that it
  keeps, when `--repair` is refused, a write that fails, and two runs that share a file.
- The older checker, which runs in a sandbox, and the program's speed are only tested.

Most of these calculations are compared with slow models, on generated inputs.

## Working on it
`stet prove` checks the proofs, and `stet test --scripts` runs all the tests. Each module in src/ that has
tests keeps them beside it, along with any slow model. The tests of the whole command are in src/end_to_end/,
by subject, and src/main.tests says how to write another. The scripts in test/ run the built program on
large surveys, and against a separate model in Python.
