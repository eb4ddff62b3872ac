import ./samples { frame_at, point }

const sample = `
  {
    "camera": {"focal_length_mm": 40, "sensor_along_mm": 20, "sensor_across_mm": 40.0},
    "boundary": [[0, 0], [60, 0], [60, 10]],
    "required_photos": 2,
    "side_overlap": 25,
    "lines": [
      {"heading": 0, "photos": [{"name": "a1", "east": 1, "north": 2, "altitude": 100}]},
      {"heading": 180, "photos": [{"name": "b1", "east": 61, "north": -2, "altitude": 110}]}
    ]
  }
  `

fn problem(from: Str, to: Str) -> Text {
  _ = read(sample.replace(from, to)) catch e { return e.message }
  "none"
}

test "each photograph takes the plan's camera and its line's heading" {
  expect read(sample) == Plan {
    boundary: Boundary { corners: [point(0, 0), point(60, 0), point(60, 10)] },
    required_photos: 2,
    photos: [
      Photo { name: "a1", line: 0, frame: frame_at(1, 2, 100, heading: 0) },
      Photo { name: "b1", line: 1, frame: frame_at(61, -2, 110, heading: 180) },
    ],
  }
}

test "a mistake is refused, and its place is named" {
  expect problem("b1", "a1") == "a1 is listed twice"
  expect problem("b1", " ") == `"lines[1].photos[0].name": can't be blank`
  expect problem(", [60, 10]", "") == `"boundary": must have at least 3 corners`
  expect problem("180", "361") == `"lines[1].heading": must be -360 to 360`
  expect problem("110", "1e7") == `"lines[1].photos[0].altitude": must be within 1,000 km of 0`
  expect problem(`h_mm": 40`, `h_mm": 0`) == `"camera.focal_length_mm": must be 1 to 10000`
  expect problem(`photos": 2`, `photos": 0`) == `"required_photos": must be at least 1`
  expect problem(`"required_photos": 2,`, "") == `"required_photos": is needed`
  expect problem("required_photos", "required") == `"required": isn't a field of a plan`
  expect problem("side_overlap", "required_photos") == `"required_photos": appears twice`
}

test "whatever the file's types allow can be converted" (file: PlanFile) {
  _ = read(json.encode(file)) catch e {
    expect e.message.ends_with("is listed twice")
    return
  }
}

// Generated names often repeat, which would have the plan refused.
fn with_unique_names(take file: PlanFile) -> PlanFile {
  var named = file
  for i, edit line in named.lines {
    for j, edit photo in line.photos { photo.name = "p{i}-{j}" }
  }

  named
}

test "every photograph and corner in the file is read once, in order" (file: PlanFile) {
  named = with_unique_names(file)
  listed = named.lines.flat_map(line => line.photos.map(photo => (photo, line.heading)))
  plan = read(json.encode(named))
  expect plan.required_photos == file.required_photos
  expect plan.boundary.corners.size == file.boundary.size
  for i, (east, north) in file.boundary {
    corner = plan.boundary.corners[i]
    expect is_about(corner.east, east) and is_about(corner.north, north)
  }

  expect plan.photos.map(photo => photo.name) == listed.map(((photo, _)) => photo.name)
  for i, (photo, heading) in listed {
    Frame { camera, position, altitude, heading: way } = plan.photos[i].frame
    expect is_about(position.east, photo.east) and is_about(position.north, photo.north)
    expect is_about(altitude, photo.altitude)
    expect is_about(camera.focal_length, file.camera.focal_length_mm / 1000.0)
    expect is_about(camera.sensor_along, file.camera.sensor_along_mm / 1000.0)
    expect is_about(camera.sensor_across, file.camera.sensor_across_mm / 1000.0)

    // The proofs take a Direction to be of unit length. A shorter one would widen every frame.
    expect (F64(way.east).hypot(F64(way.north)) - 1e9).abs() < 1.0
    turn = F64(way.east).atan2(F64(way.north)) - heading.to_radians()
    expect turn.sin().abs() < 1e-9 and turn.cos() > 0.0
  }
}

// Half a micrometer is for rounding, and the rest for a float's own error at 100,000 km.
fn is_about(micrometers: Int, meters: F64) -> Bool {
  (F64(micrometers) - meters * 1e6).abs() <= 0.52
}

// What README.md gives for each kind of object, apart from `name` and `note`.
table ObjectKind | documented: Str {
  plan           | "camera boundary required_photos lines forward_overlap side_overlap"
  camera         | "focal_length_mm sensor_along_mm sensor_across_mm"
  line           | "heading photos"
  photograph     | "east north altitude"
}

// An object in a plan's JSON. `path` is what goes before the name of a field of it.
data Object { kind: ObjectKind, path: Text }

// They're in the order that they're written.
fn objects_in(file: PlanFile) -> List<Object> {
  var objects: List<Object> = [
    Object { kind: :plan, path: "" },
    Object { kind: :camera, path: "camera." },
  ]
  for i, line in file.lines {
    objects.push(Object { kind: :line, path: "lines[{i}]." })
    for j in 0..line.photos.size {
      objects.push(Object { kind: :photograph, path: "lines[{i}].photos[{j}]." })
    }
  }

  objects
}

// Writes the file with one more field, in the object at this position.
fn with_field(file: PlanFile, object: Int, name: Str, value: Str) -> Text {
  var parts = json.encode(file).split('{').map(part => "{part}")
  parts[object + 1] = "{json.quote(name)}: {value}, {parts[object + 1]}"
  parts.join("\{")
}

test "a field is refused wherever README.md doesn't give it, whatever it holds" (
  drawn: PlanFile,
  position: Size,
  drawn_name: Text,
  value: json.Sample,
) {
  file = with_unique_names(drawn)
  objects = objects_in(file)
  at = position % objects.size
  Object { kind, path } = objects[at]

  // Another kind's field is the likeliest mistake.
  names = ObjectKind.all.flat_map(each => each.documented.words().map(word => "{word}"))
  for name in names + ["Note", drawn_name] {
    if name is "name" | "note" or kind.documented.words().has(name) { continue }
    message = "{json.quote(path + name)}: isn't a field of a {kind.name}"
    expect read(with_field(file, at, name, value.tree().json())) fails e and e.message == message
  }
}

test "a name or a note changes nothing, and has to be text" (
  drawn: PlanFile,
  position: Size,
  label: Text,
) {
  file = with_unique_names(drawn)
  objects = objects_in(file)
  at = position % objects.size
  for field in ["name", "note"] {
    if field == "name" and objects[at].kind is :photograph { continue }
    expect read(with_field(file, at, field, json.quote(label))) == read(json.encode(file))
    for other in ["7", "null", `["a"]`, `{"tilt": 20}`] {
      expect read(with_field(file, at, field, other)) fails e
        and e.message.starts_with("\"{objects[at].path}{field}\": ")
    }
  }
}

test "the old checker's fields may hold anything" (value: json.Sample) {
  field = each("forward_overlap", "side_overlap")
  text = sample.replace(`"side_overlap": 25`, "\"{field}\": {value.tree().json()}")
  expect read(text) == read(sample)
}

test "a plan with only known fields needn't be the strictest JSON" {
  (from, to) = each(
    (`photos": 2`, `photos": 2.0`),
    ("25", `25, "side_overlap": 30`),
    ("25", `{"a": 1, "a": 1e999}`),
    ("25", "[".repeat(500) + "]".repeat(500)),
    ("25", `25, "note": "cut inside an emoji \ud83d"`),
    (`"heading"`, `"h\u0065ading"`),
  )

  expect read("\u{feff}" + sample.replace(from, to)) == read(sample)
}

test "an unknown field can't hide in the first of two objects with one name" {
  tilted =
    `"camera": {"focal_length_mm": 4, "sensor_along_mm": 2, "sensor_across_mm": 4, "tilt": 9}`
  expect problem(`"camera"`, "{tilted}, \"camera\"") == `"camera": appears twice`
}
