import random
import ./samples { frame_at, plan_of, point, square }

// Describes the photographs beside a 10 m cell that's centered on the origin. From an altitude of
// 100 m, a frame reaches 25 m along its line and 50 m across it.
fn beside(frames: [Frame], height: Int = 0) -> Text {
  area = square(-5, -5, 10)
  plan = plan_of(area, 1, frames)
  either_side(plan.photos, area, height * meter)
    .map(miss => "{miss.name} {miss.side.compass_point()} {miss.shortfall.to_fixed(0)}")
    .join(", ")
}

test "a gap along a line is between the neighbors that miss it" {
  line = [-60, -30, 0, 35, 60].map(north => frame_at(0, north, 100))
  expect beside(line) == "p2 south 10, p4 north 15"
  expect beside(line, height: 40) == "p2 south 20, p4 north 25"
}

test "a gap between two lines has a photograph from each" {
  west = [-40, 0, 40].map(north => frame_at(-48, north, 100))
  east = [40, 0, -40].map(north => frame_at(60, north, 100, heading: 180))
  expect beside(west + east) == "p2 west 3, p5 east 15"

  // At the edge of a survey, the rest of the line isn't on the other side.
  expect beside(west) == "p2 west 3"
}

test "the narrower gap is named, even if the nearest frame isn't part of it" {
  line = [-30, 35].map(north => frame_at(0, north, 100))
  expect beside(line + [frame_at(46, 0, 100), frame_at(-200, 0, 100)]) == "p1 south 10, p2 north 15"
}

test "a frame that's off diagonally is on both of its sides" {
  expect beside([frame_at(-46, 0, 100), frame_at(48, 24, 100)]) == "p1 west 1, p2 east 5"
}

test "the next line is named, and not one beyond it whose frame happens to be in step" {
  next_line = [-30, 32].map(north => frame_at(70, north, 100))
  expect beside([frame_at(-60, 0, 100)] + next_line + [frame_at(200, 0, 100)])
    == "p1 west 15, p2 east 27"
}

test "sides follow the heading" {
  expect beside([frame_at(-30, -30, 100, heading: 45), frame_at(40, 40, 100, heading: 225)])
    == "p1 southwest 24, p2 northeast 39"
}

test "a camera below the ground reaches nothing" {
  expect beside([frame_at(0, -7, 100)], height: 200) == "p1 south 13"
}

test "there's nothing to name if no photograph misses the cell" {
  expect beside([]) == "" and beside([frame_at(0, 0, 100)]) == ""
}

test "only photographs that miss the cell are named, once each" (shots: List<(i8, i8, u8, u8)>) {
  cell = Cell { area: square(-5, -5, 10), height: 0 }
  frames = shots.map(((east, north, altitude, heading)) => frame_at(east, north, altitude, heading))
  photos = plan_of(cell.area, 1, frames).photos
  missing = photos.filter(photo => not photo.frame.contains(cell))
  named = either_side(photos, cell.area, 0)
  expect named.is_empty() == missing.is_empty()
  expect missing.count(photo => named.any(miss => miss.name == photo.name)) == named.size
}

test "a frame whose edge is flush with the cell's is squarely beside it" {
  area = square(-5, -5, 10)
  for reach in 6..200 {
    plan = plan_of(area, 1, [frame_at(-1000, reach - 5, altitude: 4 * reach)])
    expect either_side(plan.photos, area, 0).map(miss => miss.is_squarely_beside) == [true]
  }
}

test "a flight line is never passed over for one beyond it" (seed: u64) {
  var rng = random.new(seed)
  for _ in 0..10 {
    // Four lines run north and south, two on each side of the cell, and are out of step.
    (between_lines, between_photos) = (110 + rng.below(90), 20 + rng.below(30))
    (first_line, altitude) = (rng.below(between_lines) - 2 * between_lines, 20 + rng.below(80))
    var frames = List<Frame>()
    for line in 0..4 {
      (east, start) = (first_line + line * between_lines, rng.below(between_photos))
      for step in -5..5 {
        frames.push(frame_at(east, start + step * between_photos, altitude, line % 2 * 180))
      }
    }

    area = square(-5, -5, 10)
    named = either_side(plan_of(area, 1, frames).photos, area, 0)
    expect named.size == 2 and named.all(miss => miss.camera.east.abs() <= between_lines * meter)
  }
}

test "lines that only stop too soon aren't reported as too far apart" (seed: u64) {
  var rng = random.new(seed)
  for _ in 0..10 {
    // Five lines run north. The middle one's last frame is nearer to the cell than any other.
    (short, between_lines) = (1 + rng.below(9), 55 + rng.below(500))
    var frames: List<Frame> = [frame_at(0, -20 - short, 100)]
    for line in -2..=2 {
      last = if line == 0 { -50 - short } else { rng.below(60) - 40 }
      for step in 0..3 {
        frames.push(frame_at(line * between_lines, last - 30 * step, 100))
      }
    }

    expect beside(frames) == "p1 south {short}"
  }
}

test "leaving out distant frames doesn't change which are named" (seed: u64) {
  var rng = random.new(seed)
  for _ in 0..10 {
    (area, spread) = (square(0, 0, 1 + rng.below(10)), 50 + rng.below(1000))
    frames = List.filled_by(rng.below(30), _ => {
      (east, north) = (rng.below(2 * spread) - spread, rng.below(2 * spread) - spread)
      frame_at(east, north, rng.below(spread), rng.below(360))
    })

    photos = plan_of(area, 1, frames).photos
    var all = List<Miss>()
    for photo in photos {
      if not photo.frame.contains(Cell { area, height: 0 }) {
        all.append(misses_of(photo, area, 0))
      }
    }

    expect either_side(photos, area, 0) == narrowest(all)
  }
}

// The rest of this file checks the choice against a model, which uses degrees and trigonometry.
data Shot { east: i8, north: i8, altitude: u8, heading: Heading }
type Heading = Int where 0 <= it < 360

// A way in which a photograph falls short. `bearing` is from the cell toward its frame.
data Lack { name: Text, camera: Point, bearing: Int, shortfall: F64, is_square: Bool }

// In meters. It allows for a Direction's rounding, at a few hundred meters from the camera.
const slack = 1e-6

// The cell is 10 m wide, and centered on the origin.
fn lacks_of(name: Str, shot: Shot, height: Int) -> List<Lack> {
  depth = F64(max(shot.altitude - height, 0))
  var short_sides = List<(Int, F64)>()
  for (axis, reach) in [(Int(shot.heading), depth / 4.0), (shot.heading + 90, depth / 2.0)] {
    (sin, cos) = (F64(axis).to_radians().sin(), F64(axis).to_radians().cos())
    ahead = F64(shot.east) * sin + F64(shot.north) * cos
    short = ahead.abs() + 5.0 * (sin.abs() + cos.abs()) - reach
    if short > slack {
      short_sides.push((if ahead > -slack { axis } else { axis + 180 }, short))
    }
  }

  short_sides.map(((bearing, _)) => Lack {
    name,
    camera: point(shot.east, shot.north),
    bearing: bearing % 360,
    shortfall: short_sides.map(((_, short)) => short * short).sum().sqrt(),
    is_square: short_sides.size == 1,
  })
}

fn Lack.matches(self, miss: Miss) -> Bool {
  bearing = F64(miss.side.east).atan2(F64(miss.side.north)).to_degrees().round()
  miss.name == @name
    and miss.camera == @camera
    and bearing.to_int_clamped(-180, 180).floor_mod(360) == @bearing
    and (miss.shortfall - @shortfall).abs() < slack
    and miss.is_squarely_beside == @is_square
}

fn Lack.degrees_from(self, other: Lack) -> Int {
  180 - ((@bearing - other.bearing).abs() - 180).abs()
}

fn Lack.is_opposite(self, other: Lack) -> Bool { @degrees_from(other) >= 135 }
fn Lack.is_crosswise(self, other: Lack) -> Bool { 45 < @degrees_from(other) < 135 }

fn Lack.beats(self, other: Lack) -> Bool { @shortfall < other.shortfall - slack }

// There are several if they tie.
fn nearest_of(lacks: [Lack]) -> List<Lack> {
  lacks.filter(lack => not lacks.any(other => other.beats(lack)))
}

// The start, with each photograph that's nearest from the opposite side.
fn pairs_from(start: Lack, lacks: [Lack]) -> List<List<Lack>> {
  nearest_of(lacks.filter(lack => lack.is_opposite(start))).map(other => [start, other])
}

fn width(pair: [Lack]) -> F64 { pair[0].shortfall + pair[1].shortfall }

fn narrowest_of(pairs: [List<Lack>]) -> List<List<Lack>> {
  pairs.filter(pair => not pairs.any(other => width(other) < width(pair) - 2.0 * slack))
}

// Every answer that NOTES.md allows. There's just one, unless photographs tie.
fn right_answers(lacks: [Lack]) -> List<List<Lack>> {
  if lacks.is_empty() { return [[]] }

  var answers = List<List<Lack>>()
  for nearest in nearest_of(lacks) {
    own = pairs_from(nearest, lacks)
    if own.is_empty() {
      answers.push([nearest])
      continue
    }

    crosswise = lacks.filter(lack => lack.is_square and lack.is_crosswise(nearest))
    var choices = nearest_of(crosswise).map(start => own + pairs_from(start, crosswise))
    if choices.is_empty() { choices.push(own) }
    for pairs in choices { answers.append(narrowest_of(pairs)) }
  }

  answers
}

fn agrees_with_model(shots: [Shot], height: Int) -> Bool {
  area = square(-5, -5, 10)
  frames = shots.map(shot => frame_at(shot.east, shot.north, shot.altitude, shot.heading))
  photos = plan_of(area, 1, frames).photos
  var lacks = List<Lack>()
  for i, shot in shots { lacks.append(lacks_of(photos[i].name, shot, height)) }

  named = either_side(photos, area, height * meter)
  right_answers(lacks).any(answer => {
    answer.size == named.size and every i in 0..named.size { answer[i].matches(named[i]) }
  })
}

type Shots = List<Shot> where it.size <= 12

test "the nearest photographs from opposite sides are named, with their shortfalls" (
  shots: Shots,
  height: i8,
) {
  expect agrees_with_model(shots, height)
}

// Generated numbers are mostly small or extreme, so few of them give a near miss.
test "the same holds for flights that nearly cover the cell" (seed: u64) {
  var rng = random.new(seed)
  for _ in 0..10 {
    (first, turn) = (rng.below(360), rng.choice([1, 45, 90, 180]) else panic("there are four"))
    shots = List.filled_by(rng.below(12), _ => Shot {
      east: i8(rng.below(161) - 80),
      north: i8(rng.below(161) - 80),
      altitude: u8(80 + rng.below(60)),
      heading: (first + turn * rng.below(360)) % 360,
    })

    expect agrees_with_model(shots, height: rng.below(60) - 20)
  }
}
