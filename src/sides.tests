import ./frame { Frame }
import ./samples { frame_at, plan_of, square }

// Describes the photographs beside a 10 m cell that's centered on the origin. From an altitude of
// 100 m, a frame reaches 25 m along its line and 50 m across it.
fn beside(frames: [Frame], height: Int = 0) -> Text {
  area = square(-5, -5, 10)
  plan = plan_of(area, 1, frames)
  either_side(plan.photos, area, height * meter)
    .map(miss => "{miss.name} {miss.side.compass_point()} {miss.shortfall.to_fixed(0)}")
    .join(", ")
}

test "a gap along a line is between the neighbors that miss it" {
  line = [-60, -30, 0, 35, 60].map(north => frame_at(0, north, 100))
  expect beside(line) == "p2 south 10, p4 north 15"
  expect beside(line, height: 40) == "p2 south 20, p4 north 25"
}

test "a gap between two lines has a photograph from each" {
  west = [-40, 0, 40].map(north => frame_at(-48, north, 100))
  east = [40, 0, -40].map(north => frame_at(60, north, 100, heading: 180))
  expect beside(west + east) == "p2 west 3, p5 east 15"

  // At the edge of a survey, the rest of the line isn't on the other side.
  expect beside(west) == "p2 west 3"
}

test "the narrower gap is named, even if the nearest frame isn't part of it" {
  line = [-30, 35].map(north => frame_at(0, north, 100))
  expect beside(line + [frame_at(46, 0, 100), frame_at(-200, 0, 100)]) == "p1 south 10, p2 north 15"
}

test "a frame that's off diagonally will do if there's no other" {
  expect beside([frame_at(-46, 0, 100), frame_at(48, 24, 100)]) == "p1 west 1, p2 east 5"
}

test "sides follow the heading" {
  expect beside([frame_at(-30, -30, 100, heading: 45), frame_at(40, 40, 100, heading: 225)])
    == "p1 southwest 24, p2 northeast 39"
}

test "a camera below the ground reaches nothing" {
  expect beside([frame_at(0, -7, 100)], height: 200) == "p1 south 13"
}

test "there's nothing to name if no photograph misses the cell" {
  expect beside([]) == "" and beside([frame_at(0, 0, 100)]) == ""
}

test "only photographs that miss the cell are named, once each" (shots: List<(i8, i8, u8, u8)>) {
  cell = Cell { area: square(-5, -5, 10), height: 0 }
  frames = shots.map(((east, north, altitude, heading)) => frame_at(east, north, altitude, heading))
  photos = plan_of(cell.area, 1, frames).photos
  missing = photos.filter(photo => not photo.frame.contains(cell))
  named = either_side(photos, cell.area, 0)
  expect named.is_empty() == missing.is_empty()
  expect missing.count(photo => named.any(miss => miss.name == photo.name)) == named.size
}
