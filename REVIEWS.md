# Reviews

## 2027-01-09, at 8519855
Two bugs, both mild. I found no wrong verdict, no panic, no lost data, and no written repair that fails.

### What I tried
- 7,152 random small surveys against a new Python model of the verdict, the climb, the choice of places,
  the names and the rounding. Of those, 5,963 were repaired, with and without `--whole-meters`.
- Odd files: byte-order marks, CR LF, escaped names and fields, repeated fields, exponents, empty lines of
  flight, unusual heights, and files that were cut short or given twice.
- Inputs through pipes and links, odd names for OUT, four repairs to one file at once, a full output
  device, a repaired plan given back, and each option at its limits.
- Five surveys of 25 million cells, with dense flights, small boundaries, and an outline of 100,000 corners.

### Bugs
**1. `--whole-meters` leaves a photograph unrounded, though the plan passes with it at the nearest meters.**

g.asc:

    ncols 13
    nrows 1
    xllcorner 0
    yllcorner 0
    cellsize 5
    0 0 0 0 0 0 0 0 0 14 0 0 0

p.json:

    {"camera": {"focal_length_mm": 50, "sensor_along_mm": 25, "sensor_across_mm": 50},
     "boundary": [[0, 0], [65, 0], [65, 5], [0, 5]], "required_photos": 1,
     "lines": [{"heading": 90, "photos": [
       {"name": "A", "east": -9.5, "north": 3, "altitude": 53.6},
       {"name": "B", "east": 74.5, "north": 3, "altitude": 47.2}]}]}

`tmp/main g.asc p.json --repair out.json --whole-meters` prints and writes:

      Aa at east 12, north 3, altitude 52
      Ab at east 32.5, north 3, altitude 50.4
      Ac at east 53, north 3, altitude 49
    1 photograph is left unrounded, so that the plan passes.

The right answer has `Ab at east 33, north 3, altitude 50`, and no line about unrounded photographs. With
just that change to out.json, the program itself passes it, with 0 of 13 cells thin. The ticket asks for the
nearest meters, and README.md keeps decimals only if no whole meters "will do". So the crew has decimals to
type, and the reason that the report gives is false. The last two rules in NOTES.md allow this answer, so
NOTES.md and README.md disagree.

In the random surveys, whose cells were 0.5 to 5 m, 501 photographs were left unrounded. For 66 of them the
written plan passed with that one in whole meters, and for 37 at the nearest. Another 179 were moved to
other whole meters, though the written plan passed with that one at the nearest.

**2. A small plot in a large, dense flight takes over a minute, where a few seconds would do.**

The grid has 5,000 by 5,000 cells of 0.1 m, on rolling ground from 90 to 110 m high. The camera has a focal
length of 8.8 mm, and a sensor 8.8 mm along and 13.2 mm across. It flies over the whole grid at altitude 220,
on heading 90 and again on heading 0, with photographs 12 m apart and lines 27 m apart. That's 1,720
photographs, at about 90% and 85% overlap. The boundary is a 50 m square, 200 m in from the southwest corner,
and `required_photos` is 9.

The check took 66 seconds, which is as long as with the whole grid inside the boundary (64). It should take
about 4: the same plan gives the same report in 1.3 seconds over the grid cropped to that square, and the
full grid with no photographs takes 2.5.

### For the owner to decide
README.md or NOTES.md names each of these. I tried them all, and none gives a warning.
1. **A repair can itself put a camera just above the ground.** With A and B at altitude 100.001 and a 150 m
   peak halfway between them, it said "Climb 50 m" and added a photograph 1 mm above the peak.
   `--whole-meters` took another from 0.5 m above the ground down to 0.1 m. A crew may trust a position that
   the program proposes. Should a repair keep a margin?
2. **A line may go through a hill, and ground behind one counts as covered.** Two cameras at altitude 100,
   with a 500 m wall between them, passed three cells that only the camera behind the wall has in its frame.
3. **A damaged grid can pass a failing plan.** Heights of `0 0 95` fail under a camera at altitude 100, and
   pass when the file is cut off at `0 0 9`. An unnamed marker of -99 passes as low ground.
4. **Where two loops of a boundary run opposite ways, their overlap isn't checked.** A thin cell there passed.
5. **Two photographs at one position both count.** A row that's pasted under a new name meets a required
   count of 2 with one view.
6. **Without `--whole-meters`, the report's list is to a millimeter, and can fail if it's typed in.** It gave
   altitude 10 for a photograph at 10.0004, and at 10 a cell is thin. The written plan passes. This needs a
   frame with under a millimeter to spare, so it should be rare.
7. **A large repair can need more memory than a laptop has.** With 25 million cells, 80% and 70% overlap and
   `required_photos` of 20, it took 118 seconds and 9 GB. The check alone took 12 seconds.

## 2027-01-09, at 9715c41
One more mild bug. The code hasn't changed since the review above, so its two bugs are still open. I looked
where it didn't: at the report, the older checker, and how the program is run.

### What I tried
- 2,942 random surveys against a new Python model of the table, the gaps, the photographs beside them, the
  map and its letters, with slanted, crossing and wandering lines. They had 4,518 listed gaps. The older
  checker's columns were compared with that script run by itself.
- Odd values in `forward_overlap`, odd file names, and 3,000 plans in one run.
- Running through a link, without main.foreign, with an empty or misleading environment, and with closed
  streams. Interrupting a repair, and killing the older checker's process.
- Grids of up to 289 million cells (76 seconds and 12 GB), a boundary of 250 strips, 55,589 gaps all listed,
  and repairs with a climb of up to 10,000 m.

### Bugs
**1. At the end of a line, a gap's report can leave out the photograph that only just misses it.**

g.asc:

    ncols 1
    nrows 1
    xllcorner 0
    yllcorner 0
    cellsize 10
    0

p.json, which has 60% and 30% overlap, and whose lines stop a little too soon:

    {"camera": {"focal_length_mm": 50, "sensor_along_mm": 50, "sensor_across_mm": 50},
     "boundary": [[0, 0], [10, 0], [10, 10], [0, 10]], "required_photos": 2,
     "lines": [
       {"heading": 90, "photos": [{"name": "N", "east": -1, "north": 75, "altitude": 100}]},
       {"heading": 90, "photos": [{"name": "A", "east": -41, "north": 5, "altitude": 100},
                                  {"name": "B", "east": -1, "north": 5, "altitude": 100}]},
       {"heading": 90, "photos": [{"name": "S", "east": -1, "north": -65, "altitude": 100}]}]}

`tmp/main g.asc p.json` prints:

    Gap A: 1 cell, down to 1 photograph at east 5, north 5, height 0 m
      to the north: N, whose frame is 25 m short
      to the south: S, whose frame is 25 m short

The right answer is what it prints when N's line is taken out of the plan:

      to the west: A, whose frame is 1 m short
      to the east: no photograph that misses it

NOTES.md says that the photograph whose frame comes nearest is named. Its one exception is for choosing the
narrower of two pairs, and here there's only one pair. Moving A by 1 m makes the plan pass, but the report
suggests that the lines are much too far apart. With N and S 500 m away it still names them, as 455 m short.
The verdict is right. This happened to 56 of the 4,518 gaps. The model in src/sides.tests allows this
answer, so it and NOTES.md disagree.

### For the owner to decide
These are in addition to the seven above.
1. **A repair can put a camera over ground of unknown height, with no warning.** It added one at altitude 80
   over a hole between two cells that are 300 m high, just outside the boundary. It also adds them off the grid.
2. **A gap that's above the cameras is reported as a near miss.** A 500 m peak between two cameras at
   altitude 100 had each frame "15.9 m short", though no move sideways would show it.
3. **Heights can land in the wrong cells, with no warning.** A failing plan passed when `ncols` and `nrows`
   were swapped, and another when one row was a height short and a later one had an extra. Each row was on
   its own line, so the file showed the mistake.
4. **The wrong units can pass a failing plan.** With the grid and the plan in degrees (`cellsize 0.00833`), two
   photographs from 100 m up passed a site about 2 km long. A line that runs east failed at heading 90, and
   passed at 1.5708, which is that in radians. Should a heading that's far from its line's direction get a warning?
5. **If the older checker's process is killed, every verdict in the run is lost.** The program panics with exit
   code 101, which README.md doesn't list, where an exception in that checker only gives "no verdict". I killed
   it by hand, and found no input that does it.
