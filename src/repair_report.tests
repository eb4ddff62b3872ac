import random
import ./frame { Frame }
import ./geometry { Point, Rectangle, meter }
import ./samples { frame_at, plan_of, square, terrain_of }
import ./survey { Survey }
import ./terrain { Terrain }

fn described(
  climb: Climb,
  added: [Photo],
  climb_alone: Climb?,
  in_whole_meters: Bool = false,
  take warnings: List<Warning> = [],
) -> Text {
  plan = plan_of(square(0, 0, 10), 1, [])
  found = Repair { plan, climb, added: copy added, warnings, climb_alone }
  describe(:found(found), 10_000, in_whole_meters)
}

test "counts have commas, and lengths don't" {
  photo = Photo { name: "A1b", line: 0, frame: frame_at(430_100, -5, 2500) }
  text = described(1500, List.filled(1200, photo), none)
  expect text.starts_with("\n== Repair ==\n\nClimb 1500 m and add 1,200 photographs.\n")
  expect text.count("  A1b at east 430100, north -5, altitude 2500\n") == 1200
  expect text.ends_with("\nClimbing alone would take more than 10000 m.\n")
}

test "a position is rounded to a millimeter, and is never a negative zero" {
  frame = Frame { ..frame_at(0, 0, 100), position: Point { east: 1_234_567, north: -400 } }
  expect described(0, [Photo { name: "A1b", line: 0, frame }], 3)
    .contains("  A1b at east 1.235, north 0, altitude 100\n")
}

test "a name can't add lines to the report" {
  photo = Photo { name: "A1\nWrote x\u{1b}b", line: 0, frame: frame_at(0, 0, 100) }
  text = described(0, [photo], 3)
  expect text.lines().size == 6 and not text.contains("\u{1b}")
}

test "in whole meters, those that are unrounded are given in full, and counted" {
  whole = frame_at(0, -2, 100)
  frames = [
    Frame { ..whole, position: Point { east: 1_234_567, north: 0 } },
    whole,
    Frame { ..whole, position: Point { east: 0, north: -1 } },
    Frame { ..whole, altitude: 100_000_400 },
  ]
  added = frames.map(frame => Photo { name: "A1b", line: 0, frame })
  expect described(0, added, 3, in_whole_meters: true).lines()[4..] == [
    "  A1b at east 1.234567, north 0, altitude 100",
    "  A1b at east 0, north -2, altitude 100",
    "  A1b at east 0, north -0.000001, altitude 100",
    "  A1b at east 0, north -2, altitude 100.0004",
    "3 photographs are left unrounded, so that the plan passes.",
    "Climbing alone would take 3 m.",
  ]
}

test "warnings follow the count of unrounded photographs, and their names can't add lines" {
  photo = Photo { name: "A\nb", line: 0, frame: Frame { ..frame_at(0, 0, 0), altitude: meter / 2 } }
  warnings: List<Warning> = [Warning { name: photo.name, hazard: :low }]
  expect described(0, [photo], 3, true, warnings).lines()[5..] == [
    "1 photograph is left unrounded, so that the plan passes.",
    "Warning: A\u{fffd}b is less than 30 m above the ground.",
    "Climbing alone would take 3 m.",
  ]
}

// The boundary is the southern row, and the flight wanders over the holes and hills beside it. Its
// places are often on the cells' edges or exactly 30 m up, or a micrometer from there.
fn risky_survey(edit rng: random.Rng) -> (Terrain, plan.Plan) {
  hills = List.filled_by(2, _ => List.filled_by(12, _ => [-9999, 0, 50, 50, 51, 79][rng.below(6)]))
  terrain = terrain_of(hills + [List.filled(12, 0)])
  frames = [-40, 40, 120, 200].map(east => {
    frame = frame_at(east, 10 * rng.below(5), 80, heading: 90)
    position = Point { ..frame.position, east: frame.position.east + rng.below(3) - 1 }
    Frame { ..frame, position, altitude: frame.altitude + rng.below(3) - 1 }
  })

  (terrain, plan_of(Rectangle { ..terrain.extent(), north: 10 * meter }, 1 + rng.below(2), frames))
}

// The ticket's words, with a look at every cell.
fn model_warnings(terrain: Terrain, photo: Photo) -> Text {
  var under = List<Int?>(), text = ""
  for row in 0..terrain.rows() {
    for column in 0..terrain.columns {
      cell = terrain.cell(row, column)
      if cell.area.has(photo.frame.position) { under.push(cell.height.map(height => Int(height))) }
    }
  }

  if under.is_empty() or under.has(none) {
    text.add("Warning: {photo.name} is over ground of unknown height.\n")
  }

  if under.any(height => height is some(ground) and photo.frame.altitude < ground + 30_000_000) {
    text.add("Warning: {photo.name} is less than 30 m above the ground.\n")
  }

  text
}

test "each dangerous photograph that's added to a plan has its warnings, and no other" (seed: u64) {
  var rng = random.new(seed)
  in_whole_meters = each(false, true)
  for _ in 0..10 {
    (terrain, plan) = risky_survey(edit rng)
    outcome = repair.find(terrain, plan, Survey.of(terrain, plan), 100, in_whole_meters)
    :found(found) = outcome else panic("a climb of 100 m is plenty")
    warnings = found.plan.photos
      .filter(photo => not plan.photos.any(original => original.name == photo.name))
      .map(photo => model_warnings(terrain, photo))
      .join("")
    text = describe(outcome, 100, in_whole_meters)
    expect text.contains("\n{warnings}Climbing alone")
    expect text.count("Warning") == warnings.count("Warning")
  }
}
