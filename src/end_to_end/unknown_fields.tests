// Which fields a plan may have.
import server/scenarios { CommandResult, run_command }
import ../main { with_files }
import ./texts { camera, grid, headings, line, photo, plan, rectangle }

// Two level cells, and a line over them with 70% forward overlap.
const level = grid(["0 0"])
const both_cells = rectangle(0, 0, 20, 10)
const level_line = line([photo("A1", 0, 5, 200), photo("A2", 30, 5, 200)])

test "a photograph can't have a heading of its own" with scenarios {
  strip = grid(["0", "0", "0", "0", "0", "0", "0", "0"])
  turned = plan(rectangle(0, 0, 10, 80), [line([photo("A1", 5, 40, 100, extra: `"heading": 0`)])])
  stderr = "overlap: p.json: \"lines[0].photos[0].heading\": isn't a field of a photograph\n"
  with_files([("t.asc", strip), ("p.json", turned)], () => {
    expect run_command("t.asc p.json") == CommandResult { exit_code: 2, stderr }
  })
}

test "a misspelled overlap has the plan refused" with scenarios {
  misspelled = plan(both_cells, [level_line], extra: `"forward_overlp": 80`)
  stderr = "overlap: p.json: \"forward_overlp\": isn't a field of a plan\n"
  with_files([("t.asc", level), ("p.json", misspelled)], () => {
    expect run_command("t.asc p.json") == CommandResult { exit_code: 2, stderr }
  })
}

test "a camera can't have a tilt, but anything can have a name and a note" with scenarios {
  tilted = plan(both_cells, [level_line], camera: camera(40, 20, 40, extra: `"tilt": 20`))
  photos = [photo("A1", 0, 5, 200, extra: `"note": "run-in"`), photo("A2", 30, 5, 200)]
  labeled = plan(
    both_cells,
    [line(photos, extra: `"name": "L1", "note": "into the wind"`)],
    camera: camera(40, 20, 40, extra: `"name": "Body 2", "note": "new lens"`),
    extra: `"forward_overlap": 80, "name": "Quarry road", "note": "second visit"`,
  )
  with_files([("t.asc", level), ("p.json", tilted), ("q.json", labeled)], () => {
    expect run_command("t.asc p.json q.json") == CommandResult {
      exit_code: 2,
      stdout: "{headings}\nq.json         0 m    70.0%     -  rejected     pass     0 of 2\n"
        + "\nq.json was rejected on flat ground, but covers the terrain.\n",
      stderr: "overlap: p.json: \"camera.tilt\": isn't a field of a camera\n",
    }
  })
}
