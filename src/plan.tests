import ./samples { frame_at, point }

const sample = `
  {
    "camera": {"focal_length_mm": 40, "sensor_along_mm": 20, "sensor_across_mm": 40.0},
    "boundary": [[0, 0], [60, 0], [60, 10]],
    "required_photos": 2,
    "side_overlap": 25,
    "lines": [
      {"heading": 0, "photos": [{"name": "a1", "east": 1, "north": 2, "altitude": 100}]},
      {"heading": 180, "photos": [{"name": "b1", "east": 61, "north": -2, "altitude": 110}]}
    ]
  }
  `

fn problem(from: Str, to: Str) -> Text {
  _ = read(sample.replace(from, to)) catch e { return e.message }
  "none"
}

test "each photograph takes the plan's camera and its line's heading" {
  expect read(sample) == Plan {
    boundary: Boundary { corners: [point(0, 0), point(60, 0), point(60, 10)] },
    required_photos: 2,
    photos: [
      Photo { name: "a1", frame: frame_at(1, 2, 100, heading: 0) },
      Photo { name: "b1", frame: frame_at(61, -2, 110, heading: 180) },
    ],
  }
}

test "a mistake is refused, and its place is named" {
  expect problem("b1", "a1") == "a1 is listed twice"
  expect problem("b1", " ") == `"lines[1].photos[0].name": can't be blank`
  expect problem(", [60, 10]", "") == `"boundary": must have at least 3 corners`
  expect problem("180", "361") == `"lines[1].heading": must be -360 to 360`
  expect problem("110", "1e7") == `"lines[1].photos[0].altitude": must be within 1,000 km of 0`
  expect problem(`h_mm": 40`, `h_mm": 0`) == `"camera.focal_length_mm": must be 1 to 10000`
  expect problem(`photos": 2`, `photos": 0`) == `"required_photos": must be at least 1`
  expect problem("required_photos", "required") == `"required_photos": is needed`
  expect problem("side_overlap", "required_photos") == `"required_photos": appears twice`
}

test "whatever the file's types allow can be converted" (file: PlanFile) {
  _ = read(json.encode(file)) catch e {
    expect e.message.ends_with("is listed twice")
    return
  }
}

test "every photograph and corner in the file is read once, in order" (file: PlanFile) {
  // Generated names often repeat, which would have the plan refused.
  var named = copy file, listed = List<(PhotoEntry, F64)>()
  for edit line in named.lines {
    for edit photo in line.photos {
      photo.name = "p{listed.size}"
      listed.push((photo, line.heading))
    }
  }

  plan = read(json.encode(named))
  expect plan.required_photos == file.required_photos
  expect plan.boundary.corners.size == file.boundary.size
  for i, (east, north) in file.boundary {
    corner = plan.boundary.corners[i]
    expect is_about(corner.east, east) and is_about(corner.north, north)
  }

  expect plan.photos.map(photo => photo.name) == listed.map(((photo, _)) => photo.name)
  for i, (photo, heading) in listed {
    Frame { camera, position, altitude, heading: way } = plan.photos[i].frame
    expect is_about(position.east, photo.east) and is_about(position.north, photo.north)
    expect is_about(altitude, photo.altitude)
    expect is_about(camera.focal_length, file.camera.focal_length_mm / 1000.0)
    expect is_about(camera.sensor_along, file.camera.sensor_along_mm / 1000.0)
    expect is_about(camera.sensor_across, file.camera.sensor_across_mm / 1000.0)

    // The proofs take a Direction to be of unit length. A shorter one would widen every frame.
    expect (F64(way.east).hypot(F64(way.north)) - 1e9).abs() < 1.0
    turn = F64(way.east).atan2(F64(way.north)) - heading.to_radians()
    expect turn.sin().abs() < 1e-9 and turn.cos() > 0.0
  }
}

// Half a micrometer is for rounding, and the rest for a float's own error at 100,000 km.
fn is_about(micrometers: Int, meters: F64) -> Bool {
  (F64(micrometers) - meters * 1e6).abs() <= 0.52
}
