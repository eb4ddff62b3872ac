// The map of a failing plan, and its list of gaps.
import server/scenarios { CommandResult, run_command }
import ../main { with_files }
import ./sites { over_ridge, ridge }
import ./texts { camera, grid, legend, line, photo, plan, rectangle }

test "the map and the list can be shortened" with scenarios {
  with_files([("t.asc", ridge), ("p.json", over_ridge(130))], () => {
    report = run_command("t.asc p.json --map-size 3 --gaps 0").stdout
    expect report.contains("==\n\n. 1 .\n\nNorth is up. Squares are 40 m")
    expect report.ends_with("\n\nNot listed: 1 gap. --gaps lists more.\n")
    expect run_command("t.asc p.json --map-size 0").exit_code == 2
  })
}

test "a position or a height that rounds to 0 m has no minus sign" with scenarios {
  // The first grid's corner is just short of 0, and so is the center of the second's first cell.
  (west, south, expected) = each(
    (-0.0004, -10.0004, "corner is east 0, north 0.\n"),
    (-5.0004, -5.0004, "at east 0, north 0, height 0 m\n"),
  )

  photos = [photo("A1", 0, 5, 200), photo("A2", 30, 5, 200)]
  flight = plan([(1, -1), (2, -1), (2, -2)], [line(photos)], required: 3)
  with_files([("t.asc", grid(["-0.0004"], west, south)), ("p.json", flight)], () => {
    report = run_command("t.asc p.json").stdout
    expect report.contains(expected) and not report.contains("-0")
  })
}

test "where the lines stop too soon, the photograph that only just misses is named" with scenarios {
  stdout = """
    Plan    Avg ground  Forward   Side  Old checker  Terrain  Thin cells
    p.json         0 m    60.0%  30.0%  approved     FAIL     1 of 1

    p.json was approved on flat ground, but leaves gaps.

    == p.json needs 2 photographs of each cell ==

    1A

    {legend(10, east: 0, north: 10)}

    Gap A: 1 cell, down to 1 photograph at east 5, north 5, height 0 m
      to the west: A, whose frame is 1 m short
      to the east: no photograph that misses it

    """
  lines = [
    line([photo("N", -1, 75, 100)]),
    line([photo("A", -41, 5, 100), photo("B", -1, 5, 100)]),
    line([photo("S", -1, -65, 100)]),
  ]
  flight = plan(rectangle(0, 0, 10, 10), lines, required: 2, camera: camera(50, 50, 50))
  with_files([("t.asc", grid(["0"])), ("p.json", flight)], () => {
    expect run_command("t.asc p.json") == CommandResult { exit_code: 1, stdout }
  })
}

test "a short list has the largest gap, and only that is lettered on the map" with scenarios {
  stdout = """
    Plan    Avg ground  Forward  Side  Old checker  Terrain  Thin cells
    p.json        25 m     0.0%     -  rejected     FAIL     3 of 8
    q.json        25 m    54.2%     -  rejected     pass     0 of 8

    q.json was rejected on flat ground, but covers the terrain.

    == p.json needs 1 photograph of each cell ==

    . 0 0a0A

    {legend(20, east: 0, north: 10)}

    Gap A: 2 cells, down to 0 photographs at east 65, north 5, height 72 m
      to the east: P3, whose frame is 13 m short
      to the west: P2, whose frame is 23 m short
    Not listed: 1 gap. --gaps lists more.

    """
  ground = grid(["0 0 60 0 0 70 72 0"], no_data: -9999)
  flights = [100.0, 200.0].map(altitude => {
    photos = List.filled_by(3, i => photo("P{i + 1}", F64(40 * i), 5, altitude))
    plan(rectangle(0, 0, 80, 10), [line(photos)])
  })

  with_files([("t.asc", ground), ("p.json", flights[0]), ("q.json", flights[1])], () => {
    expect run_command("t.asc p.json q.json --gaps 1 --map-size 4")
      == CommandResult { exit_code: 1, stdout }
  })
}

test "the photographs beside a gap may be on a slanted line" with scenarios {
  stdout = """
    Plan    Avg ground  Forward  Side  Old checker  Terrain  Thin cells
    p.json         0 m     0.0%     -  rejected     FAIL     1 of 1

    == p.json needs 1 photograph of each cell ==

    0A

    {legend(10, east: -5, north: 5)}

    Gap A: 1 cell, down to 0 photographs at east 0, north 0, height 0 m
      to the southwest: A, whose frame is 24.5 m short
      to the northeast: B, whose frame is 38.7 m short

    """
  ground = grid(["0"], west: -5, south: -5, no_data: -9999)
  photos = [photo("A", -30, -30, 100), photo("B", 40, 40, 100)]
  flight = plan(rectangle(-5, -5, 5, 5), [line(photos, heading: 45)])
  with_files([("t.asc", ground), ("p.json", flight)], () => {
    expect run_command("t.asc p.json") == CommandResult { exit_code: 1, stdout }
  })
}

test "a cell may be thin though it's in all of ten photographs" with scenarios {
  stdout = """
    Plan    Avg ground  Forward  Side  Old checker  Terrain  Thin cells
    p.json         0 m    98.0%     -  approved     FAIL     1 of 1

    p.json was approved on flat ground, but leaves gaps.

    == p.json needs 11 photographs of each cell ==

    +A

    {legend(10, east: 0, north: 10)}

    Gap A: 1 cell, down to 10 photographs at east 5, north 5, height 0 m
      the plan has too few photographs, and none misses this cell

    """
  photos = List.filled_by(10, i => photo("P{i}", F64(i), 5, 100))
  flight = plan(rectangle(0, 0, 10, 10), [line(photos)], required: 11)
  with_files([("t.asc", grid(["0"], no_data: -9999)), ("p.json", flight)], () => {
    expect run_command("t.asc p.json") == CommandResult { exit_code: 1, stdout }
  })
}
