import random
import ./geometry { Point, Rectangle }
import ./plan { Plan }
import ./repair
import ./repair_report
import ./samples { frame_at, plan_of, point, terrain_of }
import ./survey { Survey }

fn is_found(terrain: Terrain, frame: Frame) -> Bool {
  not find_buried(terrain, [Photo { name: "p1", line: 0, frame }]).is_empty()
}

test "a camera is over a cell right up to its edges and corners, and no farther" {
  // The peak is at the grid's outer edge in the first, and has ground all around it in the second.
  (terrain, near) =
    each((terrain_of([[100]]), 0), (terrain_of([[0, 0, 0], [0, 100, 0], [0, 0, 0]]), 10))
  steps = [-1, 0, 5_000_000, 10_000_000, 10_000_001]
  (x, y) = (each(0..5), each(0..5))
  corner = point(near, near)
  position = Point { east: corner.east + steps[x], north: corner.north + steps[y] }
  expect is_found(terrain, Frame { ..frame_at(0, 0, 100), position }) == (0 < x < 4 and 0 < y < 4)
}

test "a hole beside a camera doesn't hide the ground on its other side" {
  expect is_found(terrain_of([[-9999, 100], [-9999, -9999]]), frame_at(10, 10, 100))
  expect not is_found(terrain_of([[-9999, 100], [-9999, -9999]]), frame_at(5, 10, -20_000))
}

test "a camera may be below the datum, if the ground is lower" {
  expect not is_found(terrain_of([[-400]]), frame_at(5, 5, -399))
  expect is_found(terrain_of([[-400]]), frame_at(5, 5, -400))
}

fn hazards(terrain: Terrain, frame: Frame) -> List<Hazard> {
  find_warnings(terrain, [Photo { name: "p1", line: 0, frame }]).map(warning => warning.hazard)
}

test "a camera on the grid's outer edge is over known ground, and one on a hole's edge isn't" {
  terrain = terrain_of([[0, 0], [0, -9999]])
  expect hazards(terrain, frame_at(0, 20, 30)) == []
  expect hazards(terrain, frame_at(-1, 20, 1)) == [:unknown_ground]
  expect hazards(terrain, frame_at(10, 10, 30)) == [:unknown_ground]
  expect hazards(terrain, frame_at(10, 10, 29)) == [:unknown_ground, :low]
}

// The boundary is the southern row, and the flight wanders over the holes and hills beside it. Its
// places are often on the cells' edges or exactly 30 m up, or a micrometer from there.
fn risky_survey(edit rng: random.Rng) -> (Terrain, Plan) {
  hills = List.filled_by(2, _ => List.filled_by(12, _ => [-9999, 0, 50, 50, 51, 79][rng.below(6)]))
  terrain = terrain_of(hills + [List.filled(12, 0)])
  frames = [-40, 40, 120, 200].map(east => {
    frame = frame_at(east, 10 * rng.below(5), 80, heading: 90)
    position = Point { ..frame.position, east: frame.position.east + rng.below(3) - 1 }
    Frame { ..frame, position, altitude: frame.altitude + rng.below(3) - 1 }
  })

  (terrain, plan_of(Rectangle { ..terrain.extent(), north: 10 * meter }, 1 + rng.below(2), frames))
}

// A slow model of the report's warnings about one photograph, which looks at every cell.
fn model_warnings(terrain: Terrain, photo: Photo) -> Text {
  var under = List<Int?>(), text = ""
  for row in 0..terrain.rows() {
    for column in 0..terrain.columns {
      cell = terrain.cell(row, column)
      if cell.area.has(photo.frame.position) { under.push(cell.height.map(height => Int(height))) }
    }
  }

  if under.is_empty() or under.has(none) {
    text.add("Warning: {photo.name} is over ground of unknown height.\n")
  }

  if under.any(height => height is some(ground) and photo.frame.altitude < ground + 30_000_000) {
    text.add("Warning: {photo.name} is less than 30 m above the ground.\n")
  }

  text
}

test "each dangerous photograph that's added to a plan has its warnings, and no other" (seed: u64) {
  var rng = random.new(seed)
  in_whole_meters = each(false, true)
  for _ in 0..10 {
    (terrain, plan) = risky_survey(edit rng)
    outcome = repair.find(terrain, plan, Survey.of(terrain, plan), 100, in_whole_meters)
    :found(found) = outcome else panic("a climb of 100 m is plenty")
    warnings = found.plan.photos
      .filter(photo => not plan.photos.any(original => original.name == photo.name))
      .map(photo => model_warnings(terrain, photo))
      .join("")
    text = repair_report.describe(outcome, 100, in_whole_meters)
    expect text.contains("\n{warnings}Climbing alone")
    expect text.count("Warning") == warnings.count("Warning")
  }
}
