import ./climbs { Climb, raised }
import ./frame { Frame }
import ./geometry { Point }
import ./samples { frame_at }

const given = `
  {"note": "Say \"hi\"", "side_overlap": 25, "side_overlap": {"any": [1e400, null]},
   "camera": {"name": "Body 2", "focal_length_mm": 40.0, "sensor_along_mm": 2e1,
              "sensor_across_mm": 40},
   "boundary": [[0, 0], [60.00000001, 0], [60, 10]], "required_photos": 2.0,
   "lines": [{"photos": [], "heading": 10},
             {"heading": 90, "name": "L1", "note": "into the wind", "photos": [
               {"altitude": 100.50, "name": "Ä1", "east": 1.0, "north": 2, "note": "run-in"},
               {"name": "Ä2", "east": 61, "north": -2, "altitude": 110}]}]}
  `

fn climbed(text: Str, climb: Climb) -> Plan {
  var flight = plan.read(text)
  for edit photo in flight.photos { photo.frame = raised(photo.frame, climb) }
  flight
}

fn with_added(name: Str, position: Point, altitude: Height) -> Plan {
  var flight = climbed(given, 8)
  frame = Frame { ..frame_at(0, 0, 0, heading: 90), position, altitude }
  flight.photos.insert(1, Photo { name, line: 1, frame })
  flight
}

test "all that was given is kept, with a photograph on each line of the file" {
  repaired = with_added("Ä1b", Point { east: 31_000_001, north: 0 }, 113_250_000)
  expect write(given, repaired).lines() == [
    `{`,
    `  "note": "Say \"hi\"",`,
    `  "side_overlap": 25,`,
    `  "side_overlap": {"any":[1e400,null]},`,
    `  "camera": {"name": "Body 2", "focal_length_mm": 40.0, "sensor_along_mm": 2e1, `
      + `"sensor_across_mm": 40},`,
    `  "boundary": [`,
    `    [0, 0],`,
    `    [60.00000001, 0],`,
    `    [60, 10]`,
    `  ],`,
    `  "required_photos": 2.0,`,
    `  "lines": [`,
    `    {"photos": [], "heading": 10},`,
    `    {"heading": 90, "name": "L1", "note": "into the wind", "photos": [`,
    `      {"altitude": 108.50, "name": "Ä1", "east": 1.0, "north": 2, "note": "run-in"},`,
    `      {"name": "Ä1b", "east": 31.000001, "north": 0, "altitude": 113.25},`,
    `      {"name": "Ä2", "east": 61, "north": -2, "altitude": 118}`,
    `    ]}`,
    `  ]`,
    `}`,
  ]
}

test "an altitude keeps its decimals where it can" {
  (from, to) = each(
    ("127.3", "135.3"),
    ("100.123456789", "108.123456789"),
    ("-0.25", "7.75"),
    ("-8.5", "-0.5"),
    ("-8", "0"),
    ("1.5e2", "158"),
    ("999992", "1000000"),
  )
  text = given.replace("110", from)
  expect write(text, climbed(text, 8)).contains("\"north\": -2, \"altitude\": {to}}")
}

test "a byte-order mark, half an emoji and a deeply nested overlap don't stop it" {
  deep = "[".repeat(300) + "]".repeat(300)
  text = "\u{feff}" + given.replace("25", deep).replace("Ä1", `\ud83d`)
  written = write(text, climbed(text, 8))
  expect written.contains(deep) and written.contains(`\ud83d`)
}

test "any added photograph reads back" (name: Text, position: Point, altitude: Height) {
  repaired = with_added(name + "b", position, altitude)
  expect plan.read(write(given, repaired)) == repaired
}

test "any altitude reads back after any climb" (nanometers: Int, climb: Climb) {
  text = given.replace("110", "{F64(nanometers % 990_000_000_000_000) / 1e9}")
  expect plan.read(write(text, climbed(text, climb))) == climbed(text, climb)
}
