// Which grids are accepted, and where they have holes.
import server/scenarios { CommandResult, run_command }
import ../main { with_files }
import ./sites { over_ridge }
import ./texts { camera, grid, headings, legend, line, photo, plan, rectangle }

test "a hole that the header doesn't name fails the plan" with scenarios {
  (no_data, hole) = each((some(-32_768), -9999), (none, -32_768))
  ground = grid(["0 0 0 0 0 40 0 0 0 0", "0 0 0 0 0 {hole} 0 0 0 0"], no_data: no_data)
  with_files([("t.asc", ground), ("p.json", over_ridge(200))], () => {
    result = run_command("t.asc p.json")
    expect result.exit_code == 1 and result.stdout.contains("FAIL     1 of 20\n")
    expect result.stdout.ends_with(
      "1 cell with no height in the grid, starting at east 55, north 5\n"
    )
  })
}

test "a boundary may follow the edges of a grid whose cells aren't whole micrometers"
    with scenarios {
  thirds = grid(["0 ".repeat(30 * 6)], cell_size: 3.333333333333, size: (30, 6))
  with_files([("t.asc", thirds), ("p.json", over_ridge(200))], () => {
    result = run_command("t.asc p.json")
    expect result.stderr == "" and result.stdout.ends_with("pass     0 of 180\n")
  })
}

test "a survey in degrees is refused" with scenarios {
  ground = grid(["0 0 0", "0 0 0"], west: 8.5, south: 47.2, cell_size: 0.00833)
  flight = plan(
    rectangle(8.5, 47.2, 8.52499, 47.21666),
    [line([photo("A", 8.505, 47.208, 100), photo("B", 8.52, 47.208, 100)])],
    required: 2,
    camera: camera(50, 50, 50),
  )
  stderr = "overlap: t.asc: the grid seems to be in degrees, and must be in projected meters\n"
  with_files([("t.asc", ground), ("p.json", flight)], () => {
    expect run_command("t.asc p.json") == CommandResult { exit_code: 2, stderr }
  })
}

test "a projected grid may have tiny cells, and wrapped rows" with scenarios {
  wrapped = ["0 0", "0", "", "0 0 0"]
  ground = grid(wrapped, west: 430_000, south: 5_210_000, cell_size: 0.01, size: (3, 2))
  flight = plan(
    rectangle(430_000, 5_210_000, 430_000.03, 5_210_000.02),
    [line([photo("A", 430_000, 5_210_000, 100), photo("B", 430_020, 5_210_000, 100)])],
    required: 2,
    camera: camera(50, 50, 50),
  )
  stdout = "{headings}\np.json         0 m    80.0%     -  approved     pass     0 of 6\n"
  with_files([("t.asc", ground), ("p.json", flight)], () => {
    expect run_command("t.asc p.json") == CommandResult { stdout }
  })
}

test "a grid whose ncols and nrows are swapped is refused" with scenarios {
  ground = grid(["0 95 0", "0 0 0"], size: (2, 3))
  lines = [line([photo("A", 5, 5, 100)])]
  flight = plan(rectangle(0, 0, 20, 20), lines, camera: camera(50, 50, 50))
  stderr = "overlap: t.asc: ncols and nrows seem to be swapped: the lines fit ncols 3 and nrows 2\n"
  with_files([("t.asc", ground), ("p.json", flight)], () => {
    expect run_command("t.asc p.json") == CommandResult { exit_code: 2, stderr }
  })
}

test "a grid with one row a height short, and an extra in the next, is refused" with scenarios {
  ground = grid(["0 0", "95 0 0 0"], size: (3, 2))
  lines = [line([photo("A", 15, 15, 100)])]
  flight = plan(rectangle(0, 0, 20, 20), lines, camera: camera(50, 50, 50))
  stderr = "overlap: t.asc: line 6: expected 3 heights, but found 2\n"
  with_files([("t.asc", ground), ("p.json", flight)], () => {
    expect run_command("t.asc p.json") == CommandResult { exit_code: 2, stderr }
  })
}

test "another tool's grid is read, and only its holes inside the boundary count" with scenarios {
  stdout = """
    Plan    Avg ground  Forward  Side  Old checker  Terrain  Thin cells
    p.json        10 m    89.4%     -  approved     FAIL     1 of 6

    p.json was approved on flat ground, but leaves gaps.

    == p.json needs 2 photographs of each cell ==

    .
    . ?A
    . . .

    {legend(10, east: 0, north: 30)}

    Gap A: 1 cell with no height in the grid, starting at east 15, north 15

    """

  // It's written out, since its spelling is what's being tested.
  ground = "NCOLS 3\r\nNROWS 3\r\nXLLCENTER 5\r\nYLLCENTER 5\r\nCELLSIZE 10\r\n"
    + "10 -32768 -32768\r\n10 -32768 900\r\n10 10 10"
  photos = [photo("A", 15, 5, 200), photo("B", 15, 15, 200)]
  flight = plan([(0, 0), (30, 0), (0, 30)], [line(photos, heading: 0)], required: 2)
  with_files([("t.asc", ground), ("p.json", flight)], () => {
    expect run_command("t.asc p.json") == CommandResult { exit_code: 1, stdout }
  })
}
