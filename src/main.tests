// These tests run the real main on a simulated machine.
import server/scenarios { CommandResult, read_file, run_command, start_command, write_file }

// Runs a test on a machine that has just these files, each given as its name and its text.
pub fn with_files(files: [(Str, Text)], scene: fn()) {
  scenarios.run(main, autostart: false, files: files.map(x => (x.0, x.1.bytes)), scene)
}

fn grid_of(rows: [Str]) -> Text {
  "ncols {rows[0].words().count()}\nnrows {rows.size}\nxllcorner 0\nyllcorner 0\ncellsize 10\n"
    + "NODATA_value -9999\n{rows.join("\n")}\n"
}

// The scene's files are t.asc and p.json.
fn with_survey(rows: [Str], plan_json: Str, scene: fn()) {
  grid = grid_of(rows)
  scenarios.run(main, autostart: false, files: [("t.asc", grid), ("p.json", plan_json)], scene)
}

const repair_command = "t.asc p.json --repair out.json"

const bump = ["0 0 0 30 30 0 0 0 0"]
const over_bump = `
  {"camera": {"focal_length_mm": 40, "sensor_along_mm": 20, "sensor_across_mm": 40},
   "boundary": [[0, 0], [90, 0], [90, 10], [0, 10]], "required_photos": 1,
   "lines": [{"heading": 90, "photos": [{"name": "A1", "east": 15, "north": 5, "altitude": 100},
                                        {"name": "A2", "east": 55, "north": 5, "altitude": 100},
                                        {"name": "A3", "east": 75, "north": 5, "altitude": 100}]}]}
  `

const peaks = [
  "0 0 0 0 0 0", "0 0 0 0 0 0", "0 0 0 0 0 0", "0 0 47.5 0 0 0", "0 0 0 0 0 0", "0 0 0 0 0 0",
  "0 0 0 40 40 0",
]

// Flies east, with two photographs at these positions.
fn two_photos(boundary: Str, first: (Int, Int), second: (Int, Int), altitude: Int) -> Text {
  photos = [("A1", first), ("A2", second)].map(((name, (east, north))) => {
    "\{\"name\": \"{name}\", \"east\": {east}, \"north\": {north}, \"altitude\": {altitude}}"
  })

  `{"camera": {"focal_length_mm": 40, "sensor_along_mm": 20, "sensor_across_mm": 40},`
    + "\"boundary\": {boundary}, \"required_photos\": 1,"
    + `"lines": [{"heading": 90, "photos": [`
    + photos.join(",")
    + "]}]}"
}

const whole_command = "{repair_command} --whole-meters"

const wavering = `
  {"camera": {"focal_length_mm": 40, "sensor_along_mm": 20, "sensor_across_mm": 40},
   "boundary": [[0, 0], [90, 0], [90, 10], [0, 10]],
   "required_photos": 1,
   "lines": [
     {"heading": 90, "photos": [
       {"name": "A1", "east": 15.3, "north": 5.2, "altitude": 100.4},
       {"name": "A2", "east": 55.4, "north": 4.1, "altitude": 101.1},
       {"name": "A3", "east": 75.4, "north": 5, "altitude": 100}]}]}
  `

const wavering_report = """
  Plan    Avg ground  Forward  Side  Old checker  Terrain  Thin cells
  p.json         7 m    14.7%     -  rejected     FAIL     1 of 9

  == p.json needs 1 photograph of each cell ==

  . .a. 0A. .a. . .

  North is up. Squares are 10 m, and the top left corner is east 0, north 10.
  . covered   0-9 too few photographs (+ is 10 or more)   ? no height
  A a gap's worst cell   a the cameras on either side of it

  Gap A: 1 cell, down to 0 photographs at east 35, north 5, height 30 m
    to the west: A1, whose frame is 7.1 m short
    to the east: A2, whose frame is 7.7 m short

  == Repair ==

  Climb 0 m and add 1 photograph.
    A1b at east 35, north 5, altitude 101
  Climbing alone would take 29 m.
  Wrote out.json.

  """

test "--whole-meters rounds the added photograph, and changes nothing else" with scenarios {
  stdout = wavering_report
    .replace("35, north 5, altitude 101", "35.35, north 4.65, altitude 100.75")
    .replace("out.json", "exact.json")
  with_survey(bump, wavering, () => {
    expect run_command(whole_command) == CommandResult { exit_code: 1, stdout: wavering_report }
    expect run_command("t.asc p.json --repair exact.json") == CommandResult { exit_code: 1, stdout }

    exact = read_file("exact.json") else panic("it was written")
    expect read_file("out.json") == exact.replace(
      `35.35, "north": 4.65, "altitude": 100.75`,
      `35, "north": 5, "altitude": 101`,
    )
    expect read_file("out.json") != exact
    expect run_command("t.asc out.json").exit_code == 0
  })
}

test "--whole-meters by itself changes nothing" with scenarios {
  stdout = """
    Plan    Avg ground  Forward  Side  Old checker  Terrain  Thin cells
    p.json         3 m    17.6%     -  rejected     FAIL     1 of 9

    == p.json needs 1 photograph of each cell ==

    . .a. 0A. .a. . .

    North is up. Squares are 10 m, and the top left corner is east 0, north 10.
    . covered   0-9 too few photographs (+ is 10 or more)   ? no height
    A a gap's worst cell   a the cameras on either side of it

    Gap A: 1 cell, down to 0 photographs at east 35, north 5, height 30.25 m
      to the west: A1, whose frame is 7.2 m short
      to the east: A2, whose frame is 7.7 m short

    """
  with_survey(["0 0 0 30.25 0 0 0 0 0"], wavering, () => {
    expect run_command("t.asc p.json --whole-meters") == CommandResult { exit_code: 1, stdout }
  })
}

test "a repair still passes where the nearest meters would leave a gap" with scenarios {
  // The peak needs an altitude of 100.3, and its place is at 100.4.
  with_survey(["0 0 0 80.3 0 0 0 0 0"], over_bump.replace("100", "100.4"), () => {
    expect run_command(whole_command).stdout.ends_with(
      "Climb 0 m and add 1 photograph.\n  A1b at east 35, north 5, altitude 101\n"
        + "Warning: A1b is less than 30 m above the ground.\n"
        + "Climbing alone would take 80 m.\nWrote out.json.\n"
    )
    expect run_command("t.asc out.json").exit_code == 0
  })
}

test "a photograph is left unrounded if no whole meters would pass" with scenarios {
  // A1b would touch the cliff at north 10, and would have to be 42 m up at north 9.
  plan_json = two_photos("[[0, 20], [10, 20], [10, 30], [0, 30]]", (-35, 9), (45, 9), 40)
    .replace(`"north": 9`, `"north": 9.9004`)
  with_survey(["-0.5", "200", "0"], plan_json, () => {
    expect run_command(whole_command).stdout.contains(
      "  A1b at east 5, north 9.9004, altitude 40\n"
        + "1 photograph is left unrounded, so that the plan passes.\n"
    )
    expect run_command("t.asc out.json").exit_code == 0
  })
}

test "a rounded plan is judged from its rounded positions" with scenarios {
  stdout = """
    Plan      Avg ground  Forward  Side  Old checker  Terrain  Thin cells
    out.json        14 m    52.8%     -  rejected     FAIL     1 of 9

    == out.json needs 1 photograph of each cell ==

    . .a0A.a. . . . .

    North is up. Squares are 10 m, and the top left corner is east 0, north 10.
    . covered   0-9 too few photographs (+ is 10 or more)   ? no height
    A a gap's worst cell   a the cameras on either side of it

    Gap A: 1 cell, down to 0 photographs at east 25, north 5, height 70 m
      to the west: A1, whose frame is 7.1 m short
      to the east: A1b, whose frame is 7.3 m short

    """
  with_survey(bump, wavering, () => {
    expect run_command(whole_command).exit_code == 1
    write_file("higher.asc", grid_of(["0 0 70 30 30 0 0 0 0"]))
    expect run_command("higher.asc out.json") == CommandResult { exit_code: 1, stdout }
  })
}

test "-2.5 rounds to -2, and -0.25 to 0" with scenarios {
  plan_json = `
    {"camera": {"focal_length_mm": 40, "sensor_along_mm": 20, "sensor_across_mm": 40},
     "boundary": [[-40, -10], [40, -10], [40, 0], [-40, 0]],
     "required_photos": 1,
     "lines": [
       {"heading": 90, "photos": [
         {"name": "A1", "east": -25, "north": -1, "altitude": 100},
         {"name": "A2", "east": 20, "north": 0.5, "altitude": 101}]}]}
    `
  stdout = """
    Plan    Avg ground  Forward  Side  Old checker  Terrain  Thin cells
    p.json         4 m     6.9%     -  rejected     FAIL     1 of 8

    == p.json needs 1 photograph of each cell ==

    . .a. 0A. . . .

    North is up. Squares are 10 m, and the top left corner is east -40, north 0.
    . covered   0-9 too few photographs (+ is 10 or more)   ? no height
    A a gap's worst cell   a the cameras on either side of it

    Gap A: 1 cell, down to 0 photographs at east -5, north -5, height 30 m
      to the west: A1, whose frame is 7.5 m short
      to the east: A2, whose frame is 12.3 m short

    == Repair ==

    Climb 0 m and add 1 photograph.
      A1b at east -2, north 0, altitude 101
    Climbing alone would take 30 m.
    Wrote out.json.

    """
  with_survey(["0 0 0 30 0 0 0 0"], plan_json, () => {
    move_grid(-40, -10)
    expect run_command(whole_command) == CommandResult { exit_code: 1, stdout }
    written = read_file("out.json") else panic("it was written")
    expect written.contains(`{"name": "A1b", "east": -2, "north": 0, "altitude": 101}`)
  })
}

fn move_grid(west: Int, south: Int) {
  grid = read_file("t.asc") else panic("the scene has a grid")
  write_file(
    "t.asc",
    grid.replace("xllcorner 0\nyllcorner 0", "xllcorner {west}\nyllcorner {south}"),
  )
}

test "whole meters change neither the climb nor its limit" with scenarios {
  plan_json = `
    {"camera": {"focal_length_mm": 40, "sensor_along_mm": 20, "sensor_across_mm": 40},
     "boundary": [[430000, 5210000], [430060, 5210000], [430060, 5210070], [430000, 5210070]],
     "required_photos": 2,
     "lines": [
       {"heading": 90, "photos": [
         {"name": "A1", "east": 429994.56, "north": 5210005.42, "altitude": 100.25},
         {"name": "A2", "east": 430015.32, "north": 5210004.71, "altitude": 100.25},
         {"name": "A3", "east": 430039.99, "north": 5210004.94, "altitude": 102.25},
         {"name": "A4", "east": 430065.18, "north": 5210005.35, "altitude": 100.25}]},
       {"heading": 270, "photos": [
         {"name": "B1", "east": 430064.51, "north": 5210066.43, "altitude": 100.75},
         {"name": "B2", "east": 430040.4, "north": 5210066.92, "altitude": 100.75},
         {"name": "B3", "east": 430015.31, "north": 5210066.4, "altitude": 100.75},
         {"name": "B4", "east": 429994.93, "north": 5210067.27, "altitude": 100.75}]}]}
    `
  report = """
    Plan    Avg ground  Forward   Side  Old checker  Terrain  Thin cells
    p.json         3 m    48.6%  36.9%  rejected     FAIL     6 of 42

    == p.json needs 2 photographs of each cell ==

    . .c. . . .
    . . . . . .
    . . . . . .
    . . 0C. . .
    . . . . . .
    . 1B. . 1 .
    . 1a. 1A1 .

    North is up. Squares are 10 m, and the top left corner is east 430000, north 5210070.
    . covered   0-9 too few photographs (+ is 10 or more)   ? no height
    A a gap's worst cell   a the cameras on either side of it

    Gap A: 3 cells, down to 1 photograph at east 430035, north 5210005, height 40 m
      to the west: A2, whose frame is 9.7 m short
      to the east: A4, whose frame is 20.2 m short
    Gap B: 2 cells, down to 1 photograph at east 430015, north 5210015, height 0 m
      to the west: A1, whose frame is 0.4 m short
      to the east: A3, whose frame is 4.5 m short
    Gap C: 1 cell, down to 0 photographs at east 430025, north 5210035, height 47.5 m
      to the south: A2, whose frame is 9.1 m short
      to the north: B3, whose frame is 9.9 m short

    == Repair ==


    """
  steps = """
    Climb 17 m and add 2 photographs.
      A2b at east 430028, north 5210005, altitude 118
      A2c at east 430034, north 5210005, altitude 119
    Climbing alone would take 41 m.
    Wrote out.json.

    """
  with_survey(peaks, plan_json, () => {
    move_grid(430_000, 5_210_000)
    expect run_command("{whole_command} --max-climb 3")
      == CommandResult { exit_code: 1, stdout: "{report}No repair within a climb of 3 m.\n" }
    expect run_command(whole_command) == CommandResult { exit_code: 1, stdout: report + steps }
    expect run_command("t.asc out.json").exit_code == 0
  })
}

fn photo(name: Str, east: F64, north: F64, altitude: F64) -> Text {
  "\{\"name\": \"{name}\", \"east\": {east}, \"north\": {north}, \"altitude\": {altitude}}"
}

// Its lines run east. From 100 m up, a frame is 100 m across and twice `sensor_along` long.
fn plan_with(sensor_along: Int, boundary: Str, required: Int, lines: [List<Text>]) -> Text {
  listed = lines.map(photos => "\{\"heading\": 90, \"photos\": [{photos.join(", ")}]}")
  """
    \{"camera": \{"focal_length_mm": 50, "sensor_along_mm": {sensor_along}, "sensor_across_mm": 50},
     "boundary": {boundary}, "required_photos": {required}, "lines": [{listed.join(", ")}]}
    """
}

test "a photograph is rounded once its neighbors' rounding lets it be" with scenarios {
  stdout = """
    Plan    Avg ground  Forward  Side  Old checker  Terrain  Thin cells
    p.json         1 m     0.0%     -  rejected     FAIL     13 of 13

    == p.json needs 1 photograph of each cell ==

    0 0 0 0 0 0 0 0 0 0A0 0 0

    North is up. Squares are 5 m, and the top left corner is east 0, north 5.
    . covered   0-9 too few photographs (+ is 10 or more)   ? no height
    A a gap's worst cell   a the cameras on either side of it

    Gap A: 13 cells, down to 0 photographs at east 47.5, north 2.5, height 14 m
      to the east: B, whose frame is 21.2 m short
      to the west: A, whose frame is 49.6 m short

    == Repair ==

    Climb 0 m and add 3 photographs.
      Aa at east 12, north 3, altitude 52
      Ab at east 33, north 3, altitude 50
      Ac at east 53, north 3, altitude 49
    Climbing alone would take more than 100 m.
    Wrote out.json.

    """
  line = [photo("A", -9.5, 3.0, 53.6), photo("B", 74.5, 3.0, 47.2)]
  plan_json = plan_with(25, "[[0, 0], [65, 0], [65, 5], [0, 5]]", 1, [line])
  with_survey(["0"], plan_json, () => {
    write_file("t.asc", grid_of(["0 0 0 0 0 0 0 0 0 14 0 0 0"]).replace("size 10", "size 5"))
    expect run_command(whole_command) == CommandResult { exit_code: 1, stdout }
    expect run_command("t.asc out.json").exit_code == 0
  })
}
