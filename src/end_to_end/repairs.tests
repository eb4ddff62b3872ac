// The climb, the added photographs and the warnings that --repair reports.
import server/scenarios { CommandResult, read_file, run_command }
import ../main { with_files }
import ./sites { bump, over_bump, peaks }
import ./texts { camera, grid, legend, line, photo, plan, rectangle }

const repair_command = "t.asc p.json --repair out.json"

fn over_peaks() -> Text {
  eastward = [
    photo("A1", -5, 5, 100),
    photo("A2", 15, 5, 100),
    photo("A3", 40, 5, 102),
    photo("A2b", 65, 5, 100),
  ]
  westward = [
    photo("B1", 65, 67, 100),
    photo("B2", 40, 67, 100),
    photo("B3", 15, 67, 100),
    photo("B4", -5, 67, 100),
  ]
  plan(
    rectangle(0, 0, 60, 70),
    [line(eastward), line(westward, heading: 270)],
    required: 2,
    extra: `"name": "Ridge", "note": "Second try", "forward_overlap": 40`,
  )
}

const peaks_report = """
  Plan    Avg ground  Forward   Side  Old checker  Terrain  Thin cells
  p.json         3 m    48.4%  36.2%  approved     FAIL     3 of 42

  p.json was approved on flat ground, but leaves gaps.

  == p.json needs 2 photographs of each cell ==

  . .b. . . .
  . . . . . .
  . . . . . .
  . . 0B. . .
  . . . . . .
  . . . . . .
  . .a. 1A1 .

  {legend(10, east: 0, north: 70)}

  Gap A: 2 cells, down to 1 photograph at east 35, north 5, height 40 m
    to the west: A2, whose frame is 10 m short
    to the east: A2b, whose frame is 20 m short
  Gap B: 1 cell, down to 0 photographs at east 25, north 35, height 47.5 m
    to the south: A2, whose frame is 9 m short
    to the north: B3, whose frame is 11 m short

  """

test "a repair may both climb and add, and then needs no repair itself" with scenarios {
  first = """

    == Repair ==

    Climb 17 m and add 2 photographs.
      A2b+ at east 27.5, north 5, altitude 118
      A2c at east 33.75, north 5, altitude 118.5
    Climbing alone would take 40 m.
    Wrote out.json.

    """
  second = """
    Plan      Avg ground  Forward   Side  Old checker  Terrain  Thin cells
    out.json         3 m    56.1%  45.7%  approved     pass     0 of 42

    == Repair ==

    The plan needs no repair.

    """
  with_files([("t.asc", peaks()), ("p.json", over_peaks())], () => {
    expect run_command(repair_command)
      == CommandResult { exit_code: 1, stdout: peaks_report + first }
    expect run_command("t.asc out.json --repair again.json") == CommandResult { stdout: second }
    expect read_file("again.json") is none
  })
}

test "nothing is written if the climb would be over the limit" with scenarios {
  stdout = "{peaks_report}\n== Repair ==\n\nNo repair within a climb of 16 m.\n"
  with_files([("t.asc", peaks()), ("p.json", over_peaks())], () => {
    expect run_command("{repair_command} --max-climb 16") == CommandResult { exit_code: 1, stdout }
    expect read_file("out.json") is none
  })
}

test "--max-climb by itself changes nothing" with scenarios {
  with_files([("t.asc", bump), ("p.json", over_bump())], () => {
    expect run_command("t.asc p.json --max-climb 10000") == run_command("t.asc p.json")
  })
}

test "a place isn't used until it has climbed out of the ground" with scenarios {
  stdout = """
    Plan    Avg ground  Forward  Side  Old checker  Terrain  Thin cells
    p.json         0 m     0.0%     -  rejected     FAIL     1 of 1

    == p.json needs 1 photograph of each cell ==

    0A

    {legend(10, east: 40, north: 10)}

    Gap A: 1 cell, down to 0 photographs at east 45, north 5, height 0 m
      to the west: A1, whose frame is 20 m short
      to the east: A2, whose frame is 20 m short

    == Repair ==

    Climb 4 m and add 1 photograph.
      A1b at east 45, north 15, altitude 104
    Warning: A1b is less than 30 m above the ground.
    Climbing alone would take more than 4 m.
    Wrote out.json.

    """
  ground = grid(["0 0 103 103 103 103 103 0 0", "0 0 0 0 0 0 0 0 0"])
  photos = [photo("A1", 5, 15, 100), photo("A2", 85, 15, 100)]
  flight = plan(rectangle(40, 0, 50, 10), [line(photos)])
  with_files([("t.asc", ground), ("p.json", flight)], () => {
    expect run_command("{repair_command} --max-climb 4") == CommandResult { exit_code: 1, stdout }
    expect run_command("t.asc out.json").exit_code == 0
  })
}

test "a repair may be only a climb" with scenarios {
  stdout = """
    Plan    Avg ground  Forward  Side  Old checker  Terrain  Thin cells
    p.json         0 m   100.0%     -  approved     FAIL     1 of 5

    p.json was approved on flat ground, but leaves gaps.

    == p.json needs 1 photograph of each cell ==

    0A
    .
    .
    .
    .a

    {legend(10, east: 0, north: 50)}

    Gap A: 1 cell, down to 0 photographs at east 5, north 45, height 0 m
      to the south: A1, whose frame is 5 m short
      to the north: no photograph that misses it

    == Repair ==

    Climb 10 m and add 0 photographs.
    Climbing alone would take 10 m.
    Wrote out.json.

    """
  flight = plan(rectangle(0, 0, 10, 50), [line([photo("A1", 5, 5, 80), photo("A2", 5, 5, 80)])])
  with_files([("t.asc", grid(["0", "0", "0", "0", "0"])), ("p.json", flight)], () => {
    expect run_command(repair_command) == CommandResult { exit_code: 1, stdout }
    expect run_command("t.asc out.json").exit_code == 0
  })
}

test "a hole inside the boundary can't be repaired" with scenarios {
  stdout = """
    Plan    Avg ground  Forward  Side  Old checker  Terrain  Thin cells
    p.json         0 m    60.0%     -  approved     FAIL     1 of 3

    p.json was approved on flat ground, but leaves gaps.

    == p.json needs 1 photograph of each cell ==

    . ?A.

    {legend(10, east: 0, north: 10)}

    Gap A: 1 cell with no height in the grid, starting at east 15, north 5

    == Repair ==

    No repair: the boundary has ground with no height.

    """
  flight = plan(rectangle(0, 0, 30, 10), [line([photo("A1", 5, 5, 100), photo("A2", 25, 5, 100)])])
  with_files([("t.asc", grid(["0 -9999 0"], no_data: -9999)), ("p.json", flight)], () => {
    expect run_command(repair_command) == CommandResult { exit_code: 1, stdout }
    expect read_file("out.json") is none
  })
}

test "a repair warns of cameras over a hole, and just above a peak" with scenarios {
  stdout = """
    Plan    Avg ground  Forward  Side  Old checker  Terrain  Thin cells
    p.json         0 m     0.0%     -  rejected     FAIL     12 of 12

    == p.json needs 1 photograph of each cell ==

    0A0 0 0 0 0 0 0 0 0 0 0

    {legend(10, east: 0, north: 10)}

    Gap A: 12 cells, down to 0 photographs at east 5, north 5, height 0 m
      to the west: A, whose frame is 10 m short
      to the east: B, whose frame is 120 m short

    == Repair ==

    Climb 0 m and add 3 photographs.
      Aa at east 20, north 15, altitude 80
      Ab at east 60, north 15, altitude 80
      Ac at east 100, north 15, altitude 80
    Warning: Ab is over ground of unknown height.
    Warning: Ac is over ground of unknown height.
    Warning: Ac is less than 30 m above the ground.
    Climbing alone would take more than 100 m.
    Wrote out.json.

    """
  rows = ["0 50 0 0 300 -9999 -9999 300 0 79.999 -9999 0", "0 0 0 0 0 0 0 0 0 0 0 0"]
  lines = [line([photo("A", -20, 15, 80), photo("B", 140, 15, 80)])]
  flight = plan(rectangle(0, 0, 120, 10), lines, camera: camera(50, 25, 50))
  with_files([("t.asc", grid(rows, no_data: -9999)), ("p.json", flight)], () => {
    expect run_command(repair_command) == CommandResult { exit_code: 1, stdout }
    expect run_command("t.asc out.json").exit_code == 0
  })
}

test "a repair warns of a camera off the grid, and one that's rounded down too low" with scenarios {
  stdout = """
    Plan    Avg ground  Forward  Side  Old checker  Terrain  Thin cells
    p.json         0 m     0.0%     -  rejected     FAIL     6 of 6

    == p.json needs 1 photograph of each cell ==

    0A0 0 0 0 0

    {legend(10, east: 0, north: 10)}

    Gap A: 6 cells, down to 0 photographs at east 5, north 5, height 0 m
      to the west: A, whose frame is 39.9 m short
      to the east: B, whose frame is 89.9 m short

    == Repair ==

    Climb 0 m and add 3 photographs.
      Aa at east -10, north 15, altitude 80
      Ab at east 30, north 15, altitude 80
      Ac at east 70, north 15, altitude 80
    Warning: Aa is over ground of unknown height.
    Warning: Ab is less than 30 m above the ground.
    Climbing alone would take more than 100 m.
    Wrote out.json.

    """
  ground = grid(["0 0 0 50.2 0 0 0 0", "0 0 0 0 0 0 0 0"])
  lines = [line([photo("A", -50, 15, 80.4), photo("B", 110, 15, 80.4)])]
  flight = plan(rectangle(0, 0, 60, 10), lines, camera: camera(50, 25, 50))
  with_files([("t.asc", ground), ("p.json", flight)], () => {
    expect run_command("{repair_command} --whole-meters") == CommandResult { exit_code: 1, stdout }
  })
}
