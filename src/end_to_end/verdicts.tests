// The table of verdicts, and the exit code.
import server/scenarios { CommandResult, run_command, start_command }
import ../main { with_files }
import ./sites { over_ridge, ridge, ridge_line }
import ./texts { grid, headings, legend, line, photo, plan, rectangle }

const high_report = """
  Plan       Avg ground  Forward  Side  Old checker  Terrain  Thin cells
  high.json         5 m    79.4%     -  approved     pass     0 of 20

  """

test "a plan that covers the ridge passes" with scenarios {
  with_files([("t.asc", ridge), ("high.json", over_ridge(200))], () => {
    expect run_command("t.asc high.json") == CommandResult { stdout: high_report }
  })
}

test "one plan with a gap fails the run" with scenarios {
  stdout = """
    Plan       Avg ground  Forward  Side  Old checker  Terrain  Thin cells
    low.json          5 m    68.0%     -  approved     FAIL     1 of 20
    high.json         5 m    79.4%     -  approved     pass     0 of 20

    low.json was approved on flat ground, but leaves gaps.

    == low.json needs 2 photographs of each cell ==

    . . . . . . . . . .
    . . . .a. 1A. .a. .

    {legend(10, east: 0, north: 20)}

    Gap A: 1 cell, down to 1 photograph at east 55, north 5, height 60 m
      to the east: p5, whose frame is 2.5 m short
      to the west: p3, whose frame is 12.5 m short

    """
  (low, high) = (over_ridge(130), over_ridge(200))
  with_files([("t.asc", ridge), ("low.json", low), ("high.json", high)], () => {
    expect run_command("t.asc low.json high.json") == CommandResult { exit_code: 1, stdout }
  })
}

test "a plan passes even if the old checker rejects it, or breaks" with scenarios {
  strict = over_ridge(200, extra: `"forward_overlap": 80`)
  odd = over_ridge(200, extra: `"forward_overlap": "most"`)
  report = """
    Plan         Avg ground  Forward  Side  Old checker  Terrain  Thin cells
    strict.json         5 m    79.4%     -  rejected     pass     0 of 20
    odd.json              -        -     -  no verdict   pass     0 of 20

    strict.json was rejected on flat ground, but covers the terrain.
    odd.json has no verdict from the old checker:
    """
  with_files([("t.asc", ridge), ("strict.json", strict), ("odd.json", odd)], () => {
    result = run_command("t.asc strict.json odd.json")
    expect result.exit_code == 0 and result.stdout.starts_with(report)
  })
}

test "a plan with a gap fails even if the old checker rejects it, or breaks" with scenarios {
  (overlap, opinion) = each(("80", "rejected"), (`"most"`, "no verdict"))
  low = over_ridge(130, extra: "\"forward_overlap\": {overlap}")
  with_files([("t.asc", ridge), ("low.json", low)], () => {
    result = run_command("t.asc low.json")
    expect result.exit_code == 1 and result.stdout.contains("{opinion.pad_end(13)}FAIL     1 of 20")
  })
}

test "an average that rounds to 0 m has no minus sign" with scenarios {
  (heights, shown) =
    each(("-0.3 -0.1", " 0"), ("-0.499999 -0.5", " 0"), ("-0 -0.0", " 0"), ("-0.5 -0.5", "-1"))

  photos = [photo("A1", 0, 5, 200), photo("A2", 30, 5, 200)]
  flight = plan(rectangle(0, 0, 20, 10), [line(photos)])
  stdout = "{headings}\np.json        {shown} m    70.0%     -  approved     pass     0 of 2\n"
  with_files([("t.asc", grid([heights])), ("p.json", flight)], () => {
    expect run_command("t.asc p.json") == CommandResult { stdout }
  })
}

test "a plan that can't be judged is reported, and the others are still judged" with scenarios {
  (file, problem) = each(
    ("missing.json", "no such file or folder"),
    ("wide.json", "the boundary goes outside the elevation grid"),
    ("twice.json", "p1 is listed twice"),
  )
  high = over_ridge(200)
  wide = plan([(0, 0), (100, 0), (101, 20), (0, 20)], [ridge_line(200)], required: 2)
  named_alike = [photo("p1", -10, 10, 200), photo("p1", 10, 10, 200)]
  twice = plan(rectangle(0, 0, 100, 20), [line(named_alike)], required: 2)
  files = [("t.asc", ridge), ("high.json", high), ("wide.json", wide), ("twice.json", twice)]
  stderr = "overlap: {file}: {problem}\n"
  with_files(files, () => {
    expect run_command("t.asc {file}") == CommandResult { exit_code: 2, stderr }
    expect run_command("t.asc {file} high.json")
      == CommandResult { exit_code: 2, stdout: high_report, stderr }
  })
}

test "nothing is judged without terrain and a plan" with scenarios {
  with_files([("t.asc", ridge), ("high.json", over_ridge(200))], () => {
    expect run_command("high.json t.asc")
      == CommandResult { exit_code: 2, stderr: "overlap: high.json: the header has no ncols\n" }
    expect run_command("t.asc").exit_code == 2
  })
}

test "a report that can't be written isn't a pass" with scenarios {
  with_files([("t.asc", ridge), ("high.json", over_ridge(200))], () => {
    process = start_command("t.asc high.json")
    process.close_output()
    expect process.wait_for_exit(1m) == 3
  })
}

test "a refused plan sets the exit code, though another fails with no heights at all"
    with scenarios {
  stdout = """
    Plan    Avg ground  Forward  Side  Old checker  Terrain  Thin cells
    q.json           -        -     -  no verdict   FAIL     1 of 1

    q.json has no verdict from the old checker: no ground inside the boundary has a height

    == q.json needs 1 photograph of each cell ==

    ?A

    {legend(10, east: 0, north: 10)}

    Gap A: 1 cell with no height in the grid, starting at east 5, north 5

    """
  ground = grid(["-9999 0"], no_data: -9999)
  lines = [line([photo("A", 5, 5, 100)])]
  (wide, over_hole) = (plan(rectangle(0, 0, 21, 10), lines), plan(rectangle(0, 0, 10, 10), lines))
  stderr = "overlap: p.json: the boundary goes outside the elevation grid\n"
  with_files([("t.asc", ground), ("p.json", wide), ("q.json", over_hole)], () => {
    expect run_command("t.asc p.json q.json") == CommandResult { exit_code: 2, stdout, stderr }
  })
}
