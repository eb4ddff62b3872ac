import ./frame { Frame }
import ./geometry { Point, meter }
import ./samples { frame_at, plan_of, square }

fn described(
  climb: Climb,
  added: [Photo],
  climb_alone: Climb?,
  in_whole_meters: Bool = false,
  take warnings: List<Warning> = [],
) -> Text {
  plan = plan_of(square(0, 0, 10), 1, [])
  found = Repair { plan, climb, added: copy added, warnings, climb_alone }
  describe(:found(found), 10_000, in_whole_meters)
}

test "counts have commas, and lengths don't" {
  photo = Photo { name: "A1b", line: 0, frame: frame_at(430_100, -5, 2500) }
  text = described(1500, List.filled(1200, photo), none)
  expect text.starts_with("\n== Repair ==\n\nClimb 1500 m and add 1,200 photographs.\n")
  expect text.count("  A1b at east 430100, north -5, altitude 2500\n") == 1200
  expect text.ends_with("\nClimbing alone would take more than 10000 m.\n")
}

test "a position is rounded to a millimeter, and is never a negative zero" {
  frame = Frame { ..frame_at(0, 0, 100), position: Point { east: 1_234_567, north: -400 } }
  expect described(0, [Photo { name: "A1b", line: 0, frame }], 3)
    .contains("  A1b at east 1.235, north 0, altitude 100\n")
}

test "a name can't add lines to the report" {
  photo = Photo { name: "A1\nWrote x\u{1b}b", line: 0, frame: frame_at(0, 0, 100) }
  text = described(0, [photo], 3)
  expect text.lines().size == 6 and not text.contains("\u{1b}")
}

test "in whole meters, those that are unrounded are given in full, and counted" {
  whole = frame_at(0, -2, 100)
  frames = [
    Frame { ..whole, position: Point { east: 1_234_567, north: 0 } },
    whole,
    Frame { ..whole, position: Point { east: 0, north: -1 } },
    Frame { ..whole, altitude: 100_000_400 },
  ]
  added = frames.map(frame => Photo { name: "A1b", line: 0, frame })
  expect described(0, added, 3, in_whole_meters: true).lines()[4..] == [
    "  A1b at east 1.234567, north 0, altitude 100",
    "  A1b at east 0, north -2, altitude 100",
    "  A1b at east 0, north -0.000001, altitude 100",
    "  A1b at east 0, north -2, altitude 100.0004",
    "3 photographs are left unrounded, so that the plan passes.",
    "Climbing alone would take 3 m.",
  ]
}

test "warnings follow the count of unrounded photographs, and their names can't add lines" {
  photo = Photo { name: "A\nb", line: 0, frame: Frame { ..frame_at(0, 0, 0), altitude: meter / 2 } }
  warnings: List<Warning> = [Warning { name: photo.name, hazard: :low }]
  expect described(0, [photo], 3, true, warnings).lines()[5..] == [
    "1 photograph is left unrounded, so that the plan passes.",
    "Warning: A\u{fffd}b is less than 30 m above the ground.",
    "Climbing alone would take 3 m.",
  ]
}
