// These tests run the real main on a simulated machine.
import server/scenarios { CommandResult, read_file, run_command, start_command, write_file }

// Runs a test on a machine that has just these files, each given as its name and its text.
pub fn with_files(files: [(Str, Text)], scene: fn()) {
  scenarios.run(main, autostart: false, files: files.map(x => (x.0, x.1.bytes)), scene)
}

// A strip 100 m long and 20 m wide, with a ridge across it.
const ridge = """
  ncols 10
  nrows 2
  xllcorner 0
  yllcorner 0
  cellsize 10
  0 0 0 0 0 40 0 0 0 0
  0 0 0 0 0 60 0 0 0 0
  """

// Flies east along the strip. Each photograph is half as long as the camera is high.
fn flight(altitude: Int, spacing: Int) -> Text {
  photos = List.filled_by(100 / spacing + 2, i => {
    `{"name": "p`
      + "{i + 1}"
      + `", "north": 10, "east": `
      + "{i * spacing - 10}"
      + `, "altitude": `
      + "{altitude}"
      + "}"
  })

  `{"camera": {"focal_length_mm": 40, "sensor_along_mm": 20, "sensor_across_mm": 40},`
    + `"boundary": [[0, 0], [100, 0], [100, 20], [0, 20]], "required_photos": 2,`
    + `"lines": [{"heading": 90, "photos": [`
    + photos.join(",")
    + "]}]}"
}

fn with_tool(scene: fn()) {
  low = flight(altitude: 130, spacing: 20)
  high = flight(altitude: 200, spacing: 20)
  wide = high.replace("[100, 20]", "[101, 20]")
  strict = high.replace(`"lines"`, `"forward_overlap": 80, "lines"`)
  odd = high.replace(`"lines"`, `"forward_overlap": "most", "lines"`)
  scenarios.run(
    main,
    autostart: false,
    files: [
      ("ridge.asc", ridge),
      ("low.json", low),
      ("high.json", high),
      ("wide.json", wide),
      ("strict.json", strict),
      ("odd.json", odd),
      ("twice.json", high.replace("p2", "p1")),
    ],
    scene,
  )
}

// Runs the command on this grid, and on plans that it names p.json and q.json.
fn expect_run(grid: Str, plans: [Text], expected: CommandResult) {
  names = ["p.json", "q.json"].first_items(plans.size)
  with_tool(() => {
    write_file("t.asc", grid)
    for i, name in names { write_file(name, plans[i]) }
    expect run_command("t.asc {names.join(" ")}") == expected
  })
}

fn grid_of(rows: [Str]) -> Text {
  "ncols {rows[0].words().count()}\nnrows {rows.size}\nxllcorner 0\nyllcorner 0\ncellsize 10\n"
    + "NODATA_value -9999\n{rows.join("\n")}\n"
}

// The scene's files are t.asc and p.json.
fn with_survey(rows: [Str], plan_json: Str, scene: fn()) {
  grid = grid_of(rows)
  scenarios.run(main, autostart: false, files: [("t.asc", grid), ("p.json", plan_json)], scene)
}

const repair_command = "t.asc p.json --repair out.json"

const bump = ["0 0 0 30 30 0 0 0 0"]
const over_bump = `
  {"camera": {"focal_length_mm": 40, "sensor_along_mm": 20, "sensor_across_mm": 40},
   "boundary": [[0, 0], [90, 0], [90, 10], [0, 10]], "required_photos": 1,
   "lines": [{"heading": 90, "photos": [{"name": "A1", "east": 15, "north": 5, "altitude": 100},
                                        {"name": "A2", "east": 55, "north": 5, "altitude": 100},
                                        {"name": "A3", "east": 75, "north": 5, "altitude": 100}]}]}
  `

const bump_report = """
  Plan    Avg ground  Forward  Side  Old checker  Terrain  Thin cells
  p.json         7 m    14.2%     -  rejected     FAIL     1 of 9

  == p.json needs 1 photograph of each cell ==

  . .a. 0A. .a. . .

  North is up. Squares are 10 m, and the top left corner is east 0, north 10.
  . covered   0-9 too few photographs (+ is 10 or more)   ? no height
  A a gap's worst cell   a the cameras on either side of it

  Gap A: 1 cell, down to 0 photographs at east 35, north 5, height 30 m
    to the west: A1, whose frame is 7.5 m short
    to the east: A2, whose frame is 7.5 m short

  == Repair ==

  Climb 0 m and add 1 photograph.
    A1b at east 35, north 5, altitude 100
  Climbing alone would take 30 m.

  """

test "a repair is reported after the gaps, and the plan as given still fails" with scenarios {
  with_survey(bump, over_bump, () => {
    expect run_command(repair_command)
      == CommandResult { exit_code: 1, stdout: "{bump_report}Wrote out.json.\n" }
    expect run_command("t.asc out.json").exit_code == 0
    expect read_file("p.json") == over_bump
  })
}

test "a file that exists is never replaced, even if the plan needs no repair" with scenarios {
  (out, rows) = (each("p.json", "t.asc", "empty"), each(bump, ["0 0 0 0 0 0 0 0 0"]))
  stderr = "overlap: {out}: exists already, and --repair only writes a new file\n"
  with_survey(rows, over_bump, () => {
    write_file("empty", "")
    had = read_file(out)
    expect run_command("t.asc p.json --repair {out}") == CommandResult { exit_code: 2, stderr }
    expect read_file(out) == had
  })
}

test "nothing is repaired for two plans, a refused plan or a limit out of range" with scenarios {
  with_survey(bump, over_bump, () => {
    expect run_command("t.asc p.json missing.json --repair out.json")
      == CommandResult { exit_code: 2, stderr: "overlap: --repair takes only one plan\n" }
    for limit in ["-1", "10001", "1.5"] {
      result = run_command("{repair_command} --max-climb {limit}")
      expect result.exit_code == 2 and result.stdout == "" and result.stderr.contains("--max-climb")
    }

    write_file("p.json", over_bump.replace("A2", "A1"))
    expect run_command(repair_command)
      == CommandResult { exit_code: 2, stderr: "overlap: p.json: A1 is listed twice\n" }
    expect read_file("out.json") is none
  })
}

test "--max-climb by itself changes nothing" with scenarios {
  with_survey(bump, over_bump, () => {
    expect run_command("t.asc p.json --max-climb 10000") == run_command("t.asc p.json")
  })
}

test "a repair that can't be written is still reported" with scenarios {
  with_survey(bump, over_bump, () => {
    expect run_command("t.asc p.json --repair no/out.json") == CommandResult {
      exit_code: 3,
      stdout: bump_report,
      stderr: "overlap: the repair couldn't be written: no/out.json: no such file or folder\n",
    }

    scenarios.set_disk_fault(:full)
    result = run_command(repair_command)
    expect result.exit_code == 3 and result.stdout == bump_report
    expect read_file("out.json") is none
  })
}

test "of two repairs to one file at once, one is written and the other refused" with scenarios {
  with_survey(bump, over_bump, () => {
    write_file("q.json", over_bump.replace("A1", "B1"))
    scenarios.check_concurrent(repair_command, "t.asc q.json --repair out.json")
  })
}

const peaks = [
  "0 0 0 0 0 0", "0 0 0 0 0 0", "0 0 0 0 0 0", "0 0 47.5 0 0 0", "0 0 0 0 0 0", "0 0 0 0 0 0",
  "0 0 0 40 40 0",
]

const over_peaks = `
  {"camera": {"focal_length_mm": 40, "sensor_along_mm": 20, "sensor_across_mm": 40},
   "boundary": [[0, 0], [60, 0], [60, 70], [0, 70]], "required_photos": 2,
   "lines": [{"heading": 90, "photos": [{"name": "A1", "east": -5, "north": 5, "altitude": 100},
                                        {"name": "A2", "east": 15, "north": 5, "altitude": 100},
                                        {"name": "A3", "east": 40, "north": 5, "altitude": 102},
                                        {"name": "A2b", "east": 65, "north": 5, "altitude": 100}]},
             {"heading": 270, "photos": [{"name": "B1", "east": 65, "north": 67, "altitude": 100},
                                         {"name": "B2", "east": 40, "north": 67, "altitude": 100},
                                         {"name": "B3", "east": 15, "north": 67, "altitude": 100},
                                         {"name": "B4", "east": -5, "north": 67, "altitude": 100}]}],
   "name": "Ridge", "note": "Second try", "forward_overlap": 40}
  `

const peaks_report = """
  Plan    Avg ground  Forward   Side  Old checker  Terrain  Thin cells
  p.json         3 m    48.4%  36.2%  approved     FAIL     3 of 42

  p.json was approved on flat ground, but leaves gaps.

  == p.json needs 2 photographs of each cell ==

  . .b. . . .
  . . . . . .
  . . . . . .
  . . 0B. . .
  . . . . . .
  . . . . . .
  . .a. 1A1 .

  North is up. Squares are 10 m, and the top left corner is east 0, north 70.
  . covered   0-9 too few photographs (+ is 10 or more)   ? no height
  A a gap's worst cell   a the cameras on either side of it

  Gap A: 2 cells, down to 1 photograph at east 35, north 5, height 40 m
    to the west: A2, whose frame is 10 m short
    to the east: A2b, whose frame is 20 m short
  Gap B: 1 cell, down to 0 photographs at east 25, north 35, height 47.5 m
    to the south: A2, whose frame is 9 m short
    to the north: B3, whose frame is 11 m short

  """

test "a repair may both climb and add, and then needs no repair itself" with scenarios {
  first = """

    == Repair ==

    Climb 17 m and add 2 photographs.
      A2b+ at east 27.5, north 5, altitude 118
      A2c at east 33.75, north 5, altitude 118.5
    Climbing alone would take 40 m.
    Wrote out.json.

    """
  second = """
    Plan      Avg ground  Forward   Side  Old checker  Terrain  Thin cells
    out.json         3 m    56.1%  45.7%  approved     pass     0 of 42

    == Repair ==

    The plan needs no repair.

    """
  with_survey(peaks, over_peaks, () => {
    expect run_command(repair_command)
      == CommandResult { exit_code: 1, stdout: peaks_report + first }
    expect run_command("t.asc out.json --repair again.json") == CommandResult { stdout: second }
    expect read_file("again.json") is none
  })
}

test "nothing is written if the climb would be over the limit" with scenarios {
  stdout = "{peaks_report}\n== Repair ==\n\nNo repair within a climb of 16 m.\n"
  with_survey(peaks, over_peaks, () => {
    expect run_command("{repair_command} --max-climb 16") == CommandResult { exit_code: 1, stdout }
    expect read_file("out.json") is none
  })
}

// Flies east, with two photographs at these positions.
fn two_photos(boundary: Str, first: (Int, Int), second: (Int, Int), altitude: Int) -> Text {
  photos = [("A1", first), ("A2", second)].map(((name, (east, north))) => {
    "\{\"name\": \"{name}\", \"east\": {east}, \"north\": {north}, \"altitude\": {altitude}}"
  })

  `{"camera": {"focal_length_mm": 40, "sensor_along_mm": 20, "sensor_across_mm": 40},`
    + "\"boundary\": {boundary}, \"required_photos\": 1,"
    + `"lines": [{"heading": 90, "photos": [`
    + photos.join(",")
    + "]}]}"
}

test "a place isn't used until it has climbed out of the ground" with scenarios {
  stdout = """
    Plan    Avg ground  Forward  Side  Old checker  Terrain  Thin cells
    p.json         0 m     0.0%     -  rejected     FAIL     1 of 1

    == p.json needs 1 photograph of each cell ==

    0A

    North is up. Squares are 10 m, and the top left corner is east 40, north 10.
    . covered   0-9 too few photographs (+ is 10 or more)   ? no height
    A a gap's worst cell   a the cameras on either side of it

    Gap A: 1 cell, down to 0 photographs at east 45, north 5, height 0 m
      to the west: A1, whose frame is 20 m short
      to the east: A2, whose frame is 20 m short

    == Repair ==

    Climb 4 m and add 1 photograph.
      A1b at east 45, north 15, altitude 104
    Warning: A1b is less than 30 m above the ground.
    Climbing alone would take more than 4 m.
    Wrote out.json.

    """
  plan_json = two_photos("[[40, 0], [50, 0], [50, 10], [40, 10]]", (5, 15), (85, 15), 100)
  with_survey(["0 0 103 103 103 103 103 0 0", "0 0 0 0 0 0 0 0 0"], plan_json, () => {
    expect run_command("{repair_command} --max-climb 4") == CommandResult { exit_code: 1, stdout }
    expect run_command("t.asc out.json").exit_code == 0
  })
}

test "a repair may be only a climb" with scenarios {
  stdout = """
    Plan    Avg ground  Forward  Side  Old checker  Terrain  Thin cells
    p.json         0 m   100.0%     -  approved     FAIL     1 of 5

    p.json was approved on flat ground, but leaves gaps.

    == p.json needs 1 photograph of each cell ==

    0A
    .
    .
    .
    .a

    North is up. Squares are 10 m, and the top left corner is east 0, north 50.
    . covered   0-9 too few photographs (+ is 10 or more)   ? no height
    A a gap's worst cell   a the cameras on either side of it

    Gap A: 1 cell, down to 0 photographs at east 5, north 45, height 0 m
      to the south: A1, whose frame is 5 m short
      to the north: no photograph that misses it

    == Repair ==

    Climb 10 m and add 0 photographs.
    Climbing alone would take 10 m.
    Wrote out.json.

    """
  plan_json = two_photos("[[0, 0], [10, 0], [10, 50], [0, 50]]", (5, 5), (5, 5), 80)
  with_survey(["0", "0", "0", "0", "0"], plan_json, () => {
    expect run_command(repair_command) == CommandResult { exit_code: 1, stdout }
    expect run_command("t.asc out.json").exit_code == 0
  })
}

test "a hole inside the boundary can't be repaired" with scenarios {
  stdout = """
    Plan    Avg ground  Forward  Side  Old checker  Terrain  Thin cells
    p.json         0 m    60.0%     -  approved     FAIL     1 of 3

    p.json was approved on flat ground, but leaves gaps.

    == p.json needs 1 photograph of each cell ==

    . ?A.

    North is up. Squares are 10 m, and the top left corner is east 0, north 10.
    . covered   0-9 too few photographs (+ is 10 or more)   ? no height
    A a gap's worst cell   a the cameras on either side of it

    Gap A: 1 cell with no height in the grid, starting at east 15, north 5

    == Repair ==

    No repair: the boundary has ground with no height.

    """
  plan_json = two_photos("[[0, 0], [30, 0], [30, 10], [0, 10]]", (5, 5), (25, 5), 100)
  with_survey(["0 -9999 0"], plan_json, () => {
    expect run_command(repair_command) == CommandResult { exit_code: 1, stdout }
    expect read_file("out.json") is none
  })
}

const whole_command = "{repair_command} --whole-meters"

const wavering = `
  {"camera": {"focal_length_mm": 40, "sensor_along_mm": 20, "sensor_across_mm": 40},
   "boundary": [[0, 0], [90, 0], [90, 10], [0, 10]],
   "required_photos": 1,
   "lines": [
     {"heading": 90, "photos": [
       {"name": "A1", "east": 15.3, "north": 5.2, "altitude": 100.4},
       {"name": "A2", "east": 55.4, "north": 4.1, "altitude": 101.1},
       {"name": "A3", "east": 75.4, "north": 5, "altitude": 100}]}]}
  `

const wavering_report = """
  Plan    Avg ground  Forward  Side  Old checker  Terrain  Thin cells
  p.json         7 m    14.7%     -  rejected     FAIL     1 of 9

  == p.json needs 1 photograph of each cell ==

  . .a. 0A. .a. . .

  North is up. Squares are 10 m, and the top left corner is east 0, north 10.
  . covered   0-9 too few photographs (+ is 10 or more)   ? no height
  A a gap's worst cell   a the cameras on either side of it

  Gap A: 1 cell, down to 0 photographs at east 35, north 5, height 30 m
    to the west: A1, whose frame is 7.1 m short
    to the east: A2, whose frame is 7.7 m short

  == Repair ==

  Climb 0 m and add 1 photograph.
    A1b at east 35, north 5, altitude 101
  Climbing alone would take 29 m.
  Wrote out.json.

  """

test "--whole-meters rounds the added photograph, and changes nothing else" with scenarios {
  stdout = wavering_report
    .replace("35, north 5, altitude 101", "35.35, north 4.65, altitude 100.75")
    .replace("out.json", "exact.json")
  with_survey(bump, wavering, () => {
    expect run_command(whole_command) == CommandResult { exit_code: 1, stdout: wavering_report }
    expect run_command("t.asc p.json --repair exact.json") == CommandResult { exit_code: 1, stdout }

    exact = read_file("exact.json") else panic("it was written")
    expect read_file("out.json") == exact.replace(
      `35.35, "north": 4.65, "altitude": 100.75`,
      `35, "north": 5, "altitude": 101`,
    )
    expect read_file("out.json") != exact
    expect run_command("t.asc out.json").exit_code == 0
  })
}

test "--whole-meters by itself changes nothing" with scenarios {
  stdout = """
    Plan    Avg ground  Forward  Side  Old checker  Terrain  Thin cells
    p.json         3 m    17.6%     -  rejected     FAIL     1 of 9

    == p.json needs 1 photograph of each cell ==

    . .a. 0A. .a. . .

    North is up. Squares are 10 m, and the top left corner is east 0, north 10.
    . covered   0-9 too few photographs (+ is 10 or more)   ? no height
    A a gap's worst cell   a the cameras on either side of it

    Gap A: 1 cell, down to 0 photographs at east 35, north 5, height 30.25 m
      to the west: A1, whose frame is 7.2 m short
      to the east: A2, whose frame is 7.7 m short

    """
  with_survey(["0 0 0 30.25 0 0 0 0 0"], wavering, () => {
    expect run_command("t.asc p.json --whole-meters") == CommandResult { exit_code: 1, stdout }
  })
}

test "a repair still passes where the nearest meters would leave a gap" with scenarios {
  // The peak needs an altitude of 100.3, and its place is at 100.4.
  with_survey(["0 0 0 80.3 0 0 0 0 0"], over_bump.replace("100", "100.4"), () => {
    expect run_command(whole_command).stdout.ends_with(
      "Climb 0 m and add 1 photograph.\n  A1b at east 35, north 5, altitude 101\n"
        + "Warning: A1b is less than 30 m above the ground.\n"
        + "Climbing alone would take 80 m.\nWrote out.json.\n"
    )
    expect run_command("t.asc out.json").exit_code == 0
  })
}

test "a photograph is left unrounded if no whole meters would pass" with scenarios {
  // A1b would touch the cliff at north 10, and would have to be 42 m up at north 9.
  plan_json = two_photos("[[0, 20], [10, 20], [10, 30], [0, 30]]", (-35, 9), (45, 9), 40)
    .replace(`"north": 9`, `"north": 9.9004`)
  with_survey(["-0.5", "200", "0"], plan_json, () => {
    expect run_command(whole_command).stdout.contains(
      "  A1b at east 5, north 9.9004, altitude 40\n"
        + "1 photograph is left unrounded, so that the plan passes.\n"
    )
    expect run_command("t.asc out.json").exit_code == 0
  })
}

test "a rounded plan is judged from its rounded positions" with scenarios {
  stdout = """
    Plan      Avg ground  Forward  Side  Old checker  Terrain  Thin cells
    out.json        14 m    52.8%     -  rejected     FAIL     1 of 9

    == out.json needs 1 photograph of each cell ==

    . .a0A.a. . . . .

    North is up. Squares are 10 m, and the top left corner is east 0, north 10.
    . covered   0-9 too few photographs (+ is 10 or more)   ? no height
    A a gap's worst cell   a the cameras on either side of it

    Gap A: 1 cell, down to 0 photographs at east 25, north 5, height 70 m
      to the west: A1, whose frame is 7.1 m short
      to the east: A1b, whose frame is 7.3 m short

    """
  with_survey(bump, wavering, () => {
    expect run_command(whole_command).exit_code == 1
    write_file("higher.asc", grid_of(["0 0 70 30 30 0 0 0 0"]))
    expect run_command("higher.asc out.json") == CommandResult { exit_code: 1, stdout }
  })
}

test "-2.5 rounds to -2, and -0.25 to 0" with scenarios {
  plan_json = `
    {"camera": {"focal_length_mm": 40, "sensor_along_mm": 20, "sensor_across_mm": 40},
     "boundary": [[-40, -10], [40, -10], [40, 0], [-40, 0]],
     "required_photos": 1,
     "lines": [
       {"heading": 90, "photos": [
         {"name": "A1", "east": -25, "north": -1, "altitude": 100},
         {"name": "A2", "east": 20, "north": 0.5, "altitude": 101}]}]}
    `
  stdout = """
    Plan    Avg ground  Forward  Side  Old checker  Terrain  Thin cells
    p.json         4 m     6.9%     -  rejected     FAIL     1 of 8

    == p.json needs 1 photograph of each cell ==

    . .a. 0A. . . .

    North is up. Squares are 10 m, and the top left corner is east -40, north 0.
    . covered   0-9 too few photographs (+ is 10 or more)   ? no height
    A a gap's worst cell   a the cameras on either side of it

    Gap A: 1 cell, down to 0 photographs at east -5, north -5, height 30 m
      to the west: A1, whose frame is 7.5 m short
      to the east: A2, whose frame is 12.3 m short

    == Repair ==

    Climb 0 m and add 1 photograph.
      A1b at east -2, north 0, altitude 101
    Climbing alone would take 30 m.
    Wrote out.json.

    """
  with_survey(["0 0 0 30 0 0 0 0"], plan_json, () => {
    move_grid(-40, -10)
    expect run_command(whole_command) == CommandResult { exit_code: 1, stdout }
    written = read_file("out.json") else panic("it was written")
    expect written.contains(`{"name": "A1b", "east": -2, "north": 0, "altitude": 101}`)
  })
}

fn move_grid(west: Int, south: Int) {
  grid = read_file("t.asc") else panic("the scene has a grid")
  write_file(
    "t.asc",
    grid.replace("xllcorner 0\nyllcorner 0", "xllcorner {west}\nyllcorner {south}"),
  )
}

test "whole meters change neither the climb nor its limit" with scenarios {
  plan_json = `
    {"camera": {"focal_length_mm": 40, "sensor_along_mm": 20, "sensor_across_mm": 40},
     "boundary": [[430000, 5210000], [430060, 5210000], [430060, 5210070], [430000, 5210070]],
     "required_photos": 2,
     "lines": [
       {"heading": 90, "photos": [
         {"name": "A1", "east": 429994.56, "north": 5210005.42, "altitude": 100.25},
         {"name": "A2", "east": 430015.32, "north": 5210004.71, "altitude": 100.25},
         {"name": "A3", "east": 430039.99, "north": 5210004.94, "altitude": 102.25},
         {"name": "A4", "east": 430065.18, "north": 5210005.35, "altitude": 100.25}]},
       {"heading": 270, "photos": [
         {"name": "B1", "east": 430064.51, "north": 5210066.43, "altitude": 100.75},
         {"name": "B2", "east": 430040.4, "north": 5210066.92, "altitude": 100.75},
         {"name": "B3", "east": 430015.31, "north": 5210066.4, "altitude": 100.75},
         {"name": "B4", "east": 429994.93, "north": 5210067.27, "altitude": 100.75}]}]}
    `
  report = """
    Plan    Avg ground  Forward   Side  Old checker  Terrain  Thin cells
    p.json         3 m    48.6%  36.9%  rejected     FAIL     6 of 42

    == p.json needs 2 photographs of each cell ==

    . .c. . . .
    . . . . . .
    . . . . . .
    . . 0C. . .
    . . . . . .
    . 1B. . 1 .
    . 1a. 1A1 .

    North is up. Squares are 10 m, and the top left corner is east 430000, north 5210070.
    . covered   0-9 too few photographs (+ is 10 or more)   ? no height
    A a gap's worst cell   a the cameras on either side of it

    Gap A: 3 cells, down to 1 photograph at east 430035, north 5210005, height 40 m
      to the west: A2, whose frame is 9.7 m short
      to the east: A4, whose frame is 20.2 m short
    Gap B: 2 cells, down to 1 photograph at east 430015, north 5210015, height 0 m
      to the west: A1, whose frame is 0.4 m short
      to the east: A3, whose frame is 4.5 m short
    Gap C: 1 cell, down to 0 photographs at east 430025, north 5210035, height 47.5 m
      to the south: A2, whose frame is 9.1 m short
      to the north: B3, whose frame is 9.9 m short

    == Repair ==


    """
  steps = """
    Climb 17 m and add 2 photographs.
      A2b at east 430028, north 5210005, altitude 118
      A2c at east 430034, north 5210005, altitude 119
    Climbing alone would take 41 m.
    Wrote out.json.

    """
  with_survey(peaks, plan_json, () => {
    move_grid(430_000, 5_210_000)
    expect run_command("{whole_command} --max-climb 3")
      == CommandResult { exit_code: 1, stdout: "{report}No repair within a climb of 3 m.\n" }
    expect run_command(whole_command) == CommandResult { exit_code: 1, stdout: report + steps }
    expect run_command("t.asc out.json").exit_code == 0
  })
}

fn photo(name: Str, east: F64, north: F64, altitude: F64) -> Text {
  "\{\"name\": \"{name}\", \"east\": {east}, \"north\": {north}, \"altitude\": {altitude}}"
}

// Its lines run east. From 100 m up, a frame is 100 m across and twice `sensor_along` long.
fn plan_with(sensor_along: Int, boundary: Str, required: Int, lines: [List<Text>]) -> Text {
  listed = lines.map(photos => "\{\"heading\": 90, \"photos\": [{photos.join(", ")}]}")
  """
    \{"camera": \{"focal_length_mm": 50, "sensor_along_mm": {sensor_along}, "sensor_across_mm": 50},
     "boundary": {boundary}, "required_photos": {required}, "lines": [{listed.join(", ")}]}
    """
}

test "a repair warns of cameras over a hole, and just above a peak" with scenarios {
  stdout = """
    Plan    Avg ground  Forward  Side  Old checker  Terrain  Thin cells
    p.json         0 m     0.0%     -  rejected     FAIL     12 of 12

    == p.json needs 1 photograph of each cell ==

    0A0 0 0 0 0 0 0 0 0 0 0

    North is up. Squares are 10 m, and the top left corner is east 0, north 10.
    . covered   0-9 too few photographs (+ is 10 or more)   ? no height
    A a gap's worst cell   a the cameras on either side of it

    Gap A: 12 cells, down to 0 photographs at east 5, north 5, height 0 m
      to the west: A, whose frame is 10 m short
      to the east: B, whose frame is 120 m short

    == Repair ==

    Climb 0 m and add 3 photographs.
      Aa at east 20, north 15, altitude 80
      Ab at east 60, north 15, altitude 80
      Ac at east 100, north 15, altitude 80
    Warning: Ab is over ground of unknown height.
    Warning: Ac is over ground of unknown height.
    Warning: Ac is less than 30 m above the ground.
    Climbing alone would take more than 100 m.
    Wrote out.json.

    """
  rows = ["0 50 0 0 300 -9999 -9999 300 0 79.999 -9999 0", "0 0 0 0 0 0 0 0 0 0 0 0"]
  line = [photo("A", -20.0, 15.0, 80.0), photo("B", 140.0, 15.0, 80.0)]
  with_survey(rows, plan_with(25, "[[0, 0], [120, 0], [120, 10], [0, 10]]", 1, [line]), () => {
    expect run_command(repair_command) == CommandResult { exit_code: 1, stdout }
    expect run_command("t.asc out.json").exit_code == 0
  })
}

test "a repair warns of a camera off the grid, and one that's rounded down too low" with scenarios {
  stdout = """
    Plan    Avg ground  Forward  Side  Old checker  Terrain  Thin cells
    p.json         0 m     0.0%     -  rejected     FAIL     6 of 6

    == p.json needs 1 photograph of each cell ==

    0A0 0 0 0 0

    North is up. Squares are 10 m, and the top left corner is east 0, north 10.
    . covered   0-9 too few photographs (+ is 10 or more)   ? no height
    A a gap's worst cell   a the cameras on either side of it

    Gap A: 6 cells, down to 0 photographs at east 5, north 5, height 0 m
      to the west: A, whose frame is 39.9 m short
      to the east: B, whose frame is 89.9 m short

    == Repair ==

    Climb 0 m and add 3 photographs.
      Aa at east -10, north 15, altitude 80
      Ab at east 30, north 15, altitude 80
      Ac at east 70, north 15, altitude 80
    Warning: Aa is over ground of unknown height.
    Warning: Ab is less than 30 m above the ground.
    Climbing alone would take more than 100 m.
    Wrote out.json.

    """
  rows = ["0 0 0 50.2 0 0 0 0", "0 0 0 0 0 0 0 0"]
  line = [photo("A", -50.0, 15.0, 80.4), photo("B", 110.0, 15.0, 80.4)]
  with_survey(rows, plan_with(25, "[[0, 0], [60, 0], [60, 10], [0, 10]]", 1, [line]), () => {
    expect run_command(whole_command) == CommandResult { exit_code: 1, stdout }
  })
}

test "where the lines stop too soon, the photograph that only just misses is named" with scenarios {
  stdout = """
    Plan    Avg ground  Forward   Side  Old checker  Terrain  Thin cells
    p.json         0 m    60.0%  30.0%  approved     FAIL     1 of 1

    p.json was approved on flat ground, but leaves gaps.

    == p.json needs 2 photographs of each cell ==

    1A

    North is up. Squares are 10 m, and the top left corner is east 0, north 10.
    . covered   0-9 too few photographs (+ is 10 or more)   ? no height
    A a gap's worst cell   a the cameras on either side of it

    Gap A: 1 cell, down to 1 photograph at east 5, north 5, height 0 m
      to the west: A, whose frame is 1 m short
      to the east: no photograph that misses it

    """
  plan_json = plan_with(50, "[[0, 0], [10, 0], [10, 10], [0, 10]]", 2, [
    [photo("N", -1.0, 75.0, 100.0)],
    [photo("A", -41.0, 5.0, 100.0), photo("B", -1.0, 5.0, 100.0)],
    [photo("S", -1.0, -65.0, 100.0)],
  ])

  expect_run(grid_of(["0"]), [plan_json], CommandResult { exit_code: 1, stdout })
}

test "a photograph is rounded once its neighbors' rounding lets it be" with scenarios {
  stdout = """
    Plan    Avg ground  Forward  Side  Old checker  Terrain  Thin cells
    p.json         1 m     0.0%     -  rejected     FAIL     13 of 13

    == p.json needs 1 photograph of each cell ==

    0 0 0 0 0 0 0 0 0 0A0 0 0

    North is up. Squares are 5 m, and the top left corner is east 0, north 5.
    . covered   0-9 too few photographs (+ is 10 or more)   ? no height
    A a gap's worst cell   a the cameras on either side of it

    Gap A: 13 cells, down to 0 photographs at east 47.5, north 2.5, height 14 m
      to the east: B, whose frame is 21.2 m short
      to the west: A, whose frame is 49.6 m short

    == Repair ==

    Climb 0 m and add 3 photographs.
      Aa at east 12, north 3, altitude 52
      Ab at east 33, north 3, altitude 50
      Ac at east 53, north 3, altitude 49
    Climbing alone would take more than 100 m.
    Wrote out.json.

    """
  line = [photo("A", -9.5, 3.0, 53.6), photo("B", 74.5, 3.0, 47.2)]
  plan_json = plan_with(25, "[[0, 0], [65, 0], [65, 5], [0, 5]]", 1, [line])
  with_survey(["0"], plan_json, () => {
    write_file("t.asc", grid_of(["0 0 0 0 0 0 0 0 0 14 0 0 0"]).replace("size 10", "size 5"))
    expect run_command(whole_command) == CommandResult { exit_code: 1, stdout }
    expect run_command("t.asc out.json").exit_code == 0
  })
}
