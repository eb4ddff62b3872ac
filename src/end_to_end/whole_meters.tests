// What --whole-meters changes in a repair.
import server/scenarios { CommandResult, read_file, run_command }
import ../main { with_files }
import ./sites { bump, over_bump, peaks }
import ./texts { camera, grid, legend, line, photo, plan, rectangle }

const whole_command = "t.asc p.json --repair out.json --whole-meters"

// It's like `over_bump`, but no photograph is at whole meters.
const wavering = plan(rectangle(0, 0, 90, 10), [
  line([photo("A1", 15.3, 5.2, 100.4), photo("A2", 55.4, 4.1, 101.1), photo("A3", 75.4, 5, 100)]),
])

const wavering_report = """
  Plan    Avg ground  Forward  Side  Old checker  Terrain  Thin cells
  p.json         7 m    14.7%     -  rejected     FAIL     1 of 9

  == p.json needs 1 photograph of each cell ==

  . .a. 0A. .a. . .

  {legend(10, east: 0, north: 10)}

  Gap A: 1 cell, down to 0 photographs at east 35, north 5, height 30 m
    to the west: A1, whose frame is 7.1 m short
    to the east: A2, whose frame is 7.7 m short

  == Repair ==

  Climb 0 m and add 1 photograph.
    A1b at east 35, north 5, altitude 101
  Climbing alone would take 29 m.
  Wrote out.json.

  """

test "--whole-meters rounds the added photograph, and changes nothing else" with scenarios {
  stdout = wavering_report
    .replace("35, north 5, altitude 101", "35.35, north 4.65, altitude 100.75")
    .replace("out.json", "exact.json")
  with_files([("t.asc", bump), ("p.json", wavering)], () => {
    expect run_command(whole_command) == CommandResult { exit_code: 1, stdout: wavering_report }
    expect run_command("t.asc p.json --repair exact.json") == CommandResult { exit_code: 1, stdout }

    exact = read_file("exact.json") else panic("it was written")
    expect read_file("out.json") == exact.replace(
      `35.35, "north": 4.65, "altitude": 100.75`,
      `35, "north": 5, "altitude": 101`,
    )
    expect read_file("out.json") != exact
    expect run_command("t.asc out.json").exit_code == 0
  })
}

test "--whole-meters by itself changes nothing" with scenarios {
  stdout = """
    Plan    Avg ground  Forward  Side  Old checker  Terrain  Thin cells
    p.json         3 m    17.6%     -  rejected     FAIL     1 of 9

    == p.json needs 1 photograph of each cell ==

    . .a. 0A. .a. . .

    {legend(10, east: 0, north: 10)}

    Gap A: 1 cell, down to 0 photographs at east 35, north 5, height 30.25 m
      to the west: A1, whose frame is 7.2 m short
      to the east: A2, whose frame is 7.7 m short

    """
  with_files([("t.asc", grid(["0 0 0 30.25 0 0 0 0 0"])), ("p.json", wavering)], () => {
    expect run_command("t.asc p.json --whole-meters") == CommandResult { exit_code: 1, stdout }
  })
}

test "a rounded plan is judged from its rounded positions" with scenarios {
  stdout = """
    Plan      Avg ground  Forward  Side  Old checker  Terrain  Thin cells
    out.json        14 m    52.8%     -  rejected     FAIL     1 of 9

    == out.json needs 1 photograph of each cell ==

    . .a0A.a. . . . .

    {legend(10, east: 0, north: 10)}

    Gap A: 1 cell, down to 0 photographs at east 25, north 5, height 70 m
      to the west: A1, whose frame is 7.1 m short
      to the east: A1b, whose frame is 7.3 m short

    """
  higher = grid(["0 0 70 30 30 0 0 0 0"])
  with_files([("t.asc", bump), ("higher.asc", higher), ("p.json", wavering)], () => {
    expect run_command(whole_command).exit_code == 1
    expect run_command("higher.asc out.json") == CommandResult { exit_code: 1, stdout }
  })
}

test "-2.5 rounds to -2, and -0.25 to 0" with scenarios {
  stdout = """
    Plan    Avg ground  Forward  Side  Old checker  Terrain  Thin cells
    p.json         4 m     6.9%     -  rejected     FAIL     1 of 8

    == p.json needs 1 photograph of each cell ==

    . .a. 0A. . . .

    {legend(10, east: -40, north: 0)}

    Gap A: 1 cell, down to 0 photographs at east -5, north -5, height 30 m
      to the west: A1, whose frame is 7.5 m short
      to the east: A2, whose frame is 12.3 m short

    == Repair ==

    Climb 0 m and add 1 photograph.
      A1b at east -2, north 0, altitude 101
    Climbing alone would take 30 m.
    Wrote out.json.

    """
  ground = grid(["0 0 0 30 0 0 0 0"], west: -40, south: -10)
  photos = [photo("A1", -25, -1, 100), photo("A2", 20, 0.5, 101)]
  flight = plan(rectangle(-40, -10, 40, 0), [line(photos)])
  with_files([("t.asc", ground), ("p.json", flight)], () => {
    expect run_command(whole_command) == CommandResult { exit_code: 1, stdout }
    written = read_file("out.json") else panic("it was written")
    expect written.contains(`{"name": "A1b", "east": -2, "north": 0, "altitude": 101}`)
  })
}

test "whole meters change neither the climb nor its limit" with scenarios {
  report = """
    Plan    Avg ground  Forward   Side  Old checker  Terrain  Thin cells
    p.json         3 m    48.6%  36.9%  rejected     FAIL     6 of 42

    == p.json needs 2 photographs of each cell ==

    . .c. . . .
    . . . . . .
    . . . . . .
    . . 0C. . .
    . . . . . .
    . 1B. . 1 .
    . 1a. 1A1 .

    {legend(10, east: 430_000, north: 5_210_070)}

    Gap A: 3 cells, down to 1 photograph at east 430035, north 5210005, height 40 m
      to the west: A2, whose frame is 9.7 m short
      to the east: A4, whose frame is 20.2 m short
    Gap B: 2 cells, down to 1 photograph at east 430015, north 5210015, height 0 m
      to the west: A1, whose frame is 0.4 m short
      to the east: A3, whose frame is 4.5 m short
    Gap C: 1 cell, down to 0 photographs at east 430025, north 5210035, height 47.5 m
      to the south: A2, whose frame is 9.1 m short
      to the north: B3, whose frame is 9.9 m short

    == Repair ==


    """
  steps = """
    Climb 17 m and add 2 photographs.
      A2b at east 430028, north 5210005, altitude 118
      A2c at east 430034, north 5210005, altitude 119
    Climbing alone would take 41 m.
    Wrote out.json.

    """
  eastward = [
    photo("A1", 429_994.56, 5_210_005.42, 100.25),
    photo("A2", 430_015.32, 5_210_004.71, 100.25),
    photo("A3", 430_039.99, 5_210_004.94, 102.25),
    photo("A4", 430_065.18, 5_210_005.35, 100.25),
  ]
  westward = [
    photo("B1", 430_064.51, 5_210_066.43, 100.75),
    photo("B2", 430_040.4, 5_210_066.92, 100.75),
    photo("B3", 430_015.31, 5_210_066.4, 100.75),
    photo("B4", 429_994.93, 5_210_067.27, 100.75),
  ]
  lines = [line(eastward), line(westward, heading: 270)]
  flight = plan(rectangle(430_000, 5_210_000, 430_060, 5_210_070), lines, required: 2)
  with_files([("t.asc", peaks(west: 430_000, south: 5_210_000)), ("p.json", flight)], () => {
    expect run_command("{whole_command} --max-climb 3")
      == CommandResult { exit_code: 1, stdout: "{report}No repair within a climb of 3 m.\n" }
    expect run_command(whole_command) == CommandResult { exit_code: 1, stdout: report + steps }
    expect run_command("t.asc out.json").exit_code == 0
  })
}

test "a repair still passes where the nearest meters would leave a gap" with scenarios {
  // The peak needs an altitude of 100.3, and its place is at 100.4.
  ground = grid(["0 0 0 80.3 0 0 0 0 0"])
  with_files([("t.asc", ground), ("p.json", over_bump(altitude: 100.4))], () => {
    expect run_command(whole_command).stdout.ends_with(
      "Climb 0 m and add 1 photograph.\n  A1b at east 35, north 5, altitude 101\n"
        + "Warning: A1b is less than 30 m above the ground.\n"
        + "Climbing alone would take 80 m.\nWrote out.json.\n"
    )
    expect run_command("t.asc out.json").exit_code == 0
  })
}

test "a photograph is rounded once its neighbors' rounding lets it be" with scenarios {
  stdout = """
    Plan    Avg ground  Forward  Side  Old checker  Terrain  Thin cells
    p.json         1 m     0.0%     -  rejected     FAIL     13 of 13

    == p.json needs 1 photograph of each cell ==

    0 0 0 0 0 0 0 0 0 0A0 0 0

    {legend(5, east: 0, north: 5)}

    Gap A: 13 cells, down to 0 photographs at east 47.5, north 2.5, height 14 m
      to the east: B, whose frame is 21.2 m short
      to the west: A, whose frame is 49.6 m short

    == Repair ==

    Climb 0 m and add 3 photographs.
      Aa at east 12, north 3, altitude 52
      Ab at east 33, north 3, altitude 50
      Ac at east 53, north 3, altitude 49
    Climbing alone would take more than 100 m.
    Wrote out.json.

    """
  ground = grid(["0 0 0 0 0 0 0 0 0 14 0 0 0"], cell_size: 5)
  lines = [line([photo("A", -9.5, 3, 53.6), photo("B", 74.5, 3, 47.2)])]
  flight = plan(rectangle(0, 0, 65, 5), lines, camera: camera(50, 25, 50))
  with_files([("t.asc", ground), ("p.json", flight)], () => {
    expect run_command(whole_command) == CommandResult { exit_code: 1, stdout }
    expect run_command("t.asc out.json").exit_code == 0
  })
}

test "a photograph is left unrounded if no whole meters would pass" with scenarios {
  // A1b would touch the cliff at north 10, and would have to be 42 m up at north 9.
  photos = [photo("A1", -35, 9.9004, 40), photo("A2", 45, 9.9004, 40)]
  flight = plan(rectangle(0, 20, 10, 30), [line(photos)])
  with_files([("t.asc", grid(["-0.5", "200", "0"])), ("p.json", flight)], () => {
    expect run_command(whole_command).stdout.contains(
      "  A1b at east 5, north 9.9004, altitude 40\n"
        + "1 photograph is left unrounded, so that the plan passes.\n"
    )
    expect run_command("t.asc out.json").exit_code == 0
  })
}

test "an unrounded photograph is written where the report has it, and warned of" with scenarios {
  stdout = """
    Plan    Avg ground  Forward  Side  Old checker  Terrain  Thin cells
    p.json         0 m     0.0%     -  rejected     FAIL     1 of 1

    == p.json needs 1 photograph of each cell ==

    0A

    {legend(10, east: 0, north: 30)}

    Gap A: 1 cell, down to 0 photographs at east 5, north 25, height -0.3 m
      to the west: A, whose frame is 35 m short
      to the east: B, whose frame is 39 m short

    == Repair ==

    Climb 0 m and add 1 photograph.
      Ab at east 7, north 9.9004, altitude 40
    1 photograph is left unrounded, so that the plan passes.
    Warning: Ab is less than 30 m above the ground.
    Climbing alone would take more than 100 m.
    Wrote out.json.

    """
  ground = grid(["-0.3", "200", "15"], no_data: -9999)
  (a, b) = (photo("A", -35, 9.9004, 40), photo("B", 49, 9.9004, 40))
  flight = plan(rectangle(0, 20, 10, 30), [line([a, b])])
  with_files([("t.asc", ground), ("p.json", flight)], () => {
    expect run_command(whole_command) == CommandResult { exit_code: 1, stdout }
    written = read_file("out.json") else panic("it was written")
    expect written.contains([a, photo("Ab", 7, 9.9004, 40), b].join(",\n      "))
  })
}
