// Plans with a camera at or below the ground.
import server/scenarios { CommandResult, run_command }
import ../main { with_files }
import ./texts { grid, headings, line, photo, plan, rectangle }

// The boundary takes in the two level cells, and leaves out the hill.
const hill = grid(["0 0 250"], no_data: -9999)
const beside_hill = rectangle(0, 0, 20, 10)
const a1 = photo("A1", 5, 5, 200)

fn a2_is_buried(altitude: Int) -> Text {
  "overlap: p.json: A2 is at altitude {altitude} m, but the ground there is 250 m high. "
    + "The plan has 1 photograph at or below the ground. "
    + "Altitudes are above the datum, and not above the ground.\n"
}

test "a camera inside a hill has its plan refused, even at the grid's corner" with scenarios {
  (east, north) = each((25.0, 5.0), (30.0, 10.0))
  flight = plan(beside_hill, [line([a1, photo("A2", east, north, 200)])], required: 2)
  with_files([("t.asc", hill), ("p.json", flight)], () => {
    expect run_command("t.asc p.json") == CommandResult { exit_code: 2, stderr: a2_is_buried(200) }
  })
}

test "a camera on a hill's edge has to be above it, by any amount" with scenarios {
  level = plan(beside_hill, [line([a1, photo("A2", 20, 5, 250)])], required: 2)
  above = plan(beside_hill, [line([a1, photo("A2", 20, 5, 250.001)])], required: 2)
  with_files([("t.asc", hill), ("p.json", level), ("q.json", above)], () => {
    expect run_command("t.asc p.json q.json") == CommandResult {
      exit_code: 2,
      stdout: "{headings}\nq.json         0 m    86.6%     -  approved     pass     0 of 2\n",
      stderr: a2_is_buried(250),
    }
  })
}

test "a camera may be over a hole, or off the grid" with scenarios {
  ground = grid(["0 0 32767"], no_data: -9999)
  photos = [photo("A1", 5, 5, 200), photo("A2", 25, 5, 200), photo("A3", 45, 5, 200)]
  flight = plan(beside_hill, [line(photos)], required: 3)
  stdout = "{headings}\np.json         0 m    80.0%     -  approved     pass     0 of 2\n"
  with_files([("t.asc", ground), ("p.json", flight)], () => {
    expect run_command("t.asc p.json") == CommandResult { stdout }
  })
}

test "the first buried camera is named with its highest cell, and all are counted" with scenarios {
  // A1 is on the edge between two cells, and A2 is deeper.
  ground = grid(["210 230.5 900"], no_data: -9999)
  photos = [photo("A1", 10, 5, 200), photo("A2", 25, 5, 200)]
  flight = plan(beside_hill, [line(photos)], required: 2)
  stderr = "overlap: p.json: A1 is at altitude 200 m, but the ground there is 230.5 m high. "
    + "The plan has 2 photographs at or below the ground. "
    + "Altitudes are above the datum, and not above the ground.\n"
  with_files([("t.asc", ground), ("p.json", flight)], () => {
    expect run_command("t.asc p.json") == CommandResult { exit_code: 2, stderr }
  })
}
