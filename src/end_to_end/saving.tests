// When --repair writes its file, and what happens if it can't.
import server/scenarios { CommandResult, read_file, run_command }
import ../main { with_files }
import ./sites { bump, over_bump }
import ./texts { grid, legend, line, photo, plan, rectangle }

const repair_command = "t.asc p.json --repair out.json"

const bump_report = """
  Plan    Avg ground  Forward  Side  Old checker  Terrain  Thin cells
  p.json         7 m    14.2%     -  rejected     FAIL     1 of 9

  == p.json needs 1 photograph of each cell ==

  . .a. 0A. .a. . .

  {legend(10, east: 0, north: 10)}

  Gap A: 1 cell, down to 0 photographs at east 35, north 5, height 30 m
    to the west: A1, whose frame is 7.5 m short
    to the east: A2, whose frame is 7.5 m short

  == Repair ==

  Climb 0 m and add 1 photograph.
    A1b at east 35, north 5, altitude 100
  Climbing alone would take 30 m.

  """

test "a repair is reported after the gaps, and the plan as given still fails" with scenarios {
  with_files([("t.asc", bump), ("p.json", over_bump())], () => {
    expect run_command(repair_command)
      == CommandResult { exit_code: 1, stdout: "{bump_report}Wrote out.json.\n" }
    expect run_command("t.asc out.json").exit_code == 0
    expect read_file("p.json") == over_bump()
  })
}

test "a file that exists is never replaced, even if the plan needs no repair" with scenarios {
  (out, ground) = (each("p.json", "t.asc", "empty"), each(bump, grid(["0 0 0 0 0 0 0 0 0"])))
  stderr = "overlap: {out}: exists already, and --repair only writes a new file\n"
  with_files([("t.asc", ground), ("p.json", over_bump()), ("empty", "")], () => {
    had = read_file(out)
    expect run_command("t.asc p.json --repair {out}") == CommandResult { exit_code: 2, stderr }
    expect read_file(out) == had
  })
}

test "nothing is repaired for two plans, a refused plan or a limit out of range" with scenarios {
  refused = over_bump(names: ["A1", "A1", "A3"])
  with_files([("t.asc", bump), ("p.json", over_bump()), ("q.json", refused)], () => {
    expect run_command("t.asc p.json missing.json --repair out.json")
      == CommandResult { exit_code: 2, stderr: "overlap: --repair takes only one plan\n" }
    for limit in ["-1", "10001", "1.5"] {
      result = run_command("{repair_command} --max-climb {limit}")
      expect result.exit_code == 2 and result.stdout == "" and result.stderr.contains("--max-climb")
    }

    expect run_command("t.asc q.json --repair out.json")
      == CommandResult { exit_code: 2, stderr: "overlap: q.json: A1 is listed twice\n" }
    expect read_file("out.json") is none
  })
}

test "a repair that can't be written is still reported" with scenarios {
  with_files([("t.asc", bump), ("p.json", over_bump())], () => {
    expect run_command("t.asc p.json --repair no/out.json") == CommandResult {
      exit_code: 3,
      stdout: bump_report,
      stderr: "overlap: the repair couldn't be written: no/out.json: no such file or folder\n",
    }

    scenarios.set_disk_fault(:full)
    result = run_command(repair_command)
    expect result.exit_code == 3 and result.stdout == bump_report
    expect read_file("out.json") is none
  })
}

test "of two repairs to one file at once, one is written and the other refused" with scenarios {
  other = over_bump(names: ["B1", "A2", "A3"])
  with_files([("t.asc", bump), ("p.json", over_bump()), ("q.json", other)], () => {
    scenarios.check_concurrent(repair_command, "t.asc q.json --repair out.json")
  })
}

// The cell lies between the two frames.
const one_cell = grid(["0"], no_data: -9999)

const past_one_cell =
  plan(rectangle(0, 0, 10, 10), [line([photo("A", -25, 5, 100), photo("B", 39, 5, 100)])])

test "no folder is created for a repair" with scenarios {
  stdout = """
    Plan    Avg ground  Forward  Side  Old checker  Terrain  Thin cells
    p.json         0 m     0.0%     -  rejected     FAIL     1 of 1

    == p.json needs 1 photograph of each cell ==

    0A

    {legend(10, east: 0, north: 10)}

    Gap A: 1 cell, down to 0 photographs at east 5, north 5, height 0 m
      to the west: A, whose frame is 10 m short
      to the east: B, whose frame is 14 m short

    == Repair ==

    Climb 0 m and add 1 photograph.
      Ab at east 7, north 5, altitude 100
    Climbing alone would take 40 m.

    """
  stderr = "overlap: the repair couldn't be written: no/out.json: no such file or folder\n"
  with_files([("t.asc", one_cell), ("p.json", past_one_cell)], () => {
    expect run_command("t.asc p.json --repair no/out.json")
      == CommandResult { exit_code: 3, stdout, stderr }
    expect read_file("no/out.json") is none
  })
}

test "two plans are refused, even if each could be repaired" with scenarios {
  with_files([("t.asc", one_cell), ("p.json", past_one_cell), ("q.json", past_one_cell)], () => {
    expect run_command("t.asc p.json q.json --repair out.json")
      == CommandResult { exit_code: 2, stderr: "overlap: --repair takes only one plan\n" }
    expect read_file("out.json") is none
  })
}
