import random
import ./clearance { find_warnings }
import ./frame { Camera }
import ./geometry { Coordinate, Height, Point, from_meters, meter }
import ./plan { Plan }
import ./repair { Repair, outcome, rough_survey }
import ./samples { frame_at, patch, plan_of, terrain_of }
import ./survey { Survey }

// Flies east, so it sees a quarter of its height to the east and west.
fn at(east: F64, north: F64, altitude: F64) -> Frame {
  lengths = [east, north, altitude].map(each => from_meters(each) else panic("it's in range"))
  position = Point { east: lengths[0], north: lengths[1] }
  Frame { ..frame_at(0, 0, 0, heading: 90), position, altitude: lengths[2] }
}

// Each patch needs one photograph, and `ground` is a strip of cells.
fn rounded_over(patches: [Patch], frames: [Frame], ground: [Int] = [0]) -> List<Frame> {
  chosen = frames.map(frame => {
    Place { after: 0, step: :half, photo: Photo { name: "A1b", line: 0, frame } }
  })

  to_whole_meters(terrain_of([copy ground]), patches, [], 1, chosen).map(place => place.photo.frame)
}

test "each number goes to the nearest meter, and a half goes up" {
  (from, to) =
    each((62.5, 63.0), (62.499999, 62.0), (-2.5, -2.0), (-2.500001, -3.0), (-0.5, 0.0), (7.0, 7.0))
  expect rounded_over([], [at(from, from, from)], ground: [-100]) == [at(to, to, to)]
}

test "two that round to one position are both kept" {
  expect rounded_over([], [at(4.8, 5.0, 50.0), at(5.2, 5.0, 50.0)])
    == [at(5.0, 5.0, 50.0), at(5.0, 5.0, 50.0)]
}

test "only the photograph that would lose a cell goes the other way" {
  knoll = Patch { ..patch(0, 0, 0), height: meter / 4 }
  expect rounded_over([knoll], [at(5.0, 5.2, 20.4), at(50.0, 5.2, 20.4)])
    == [at(5.0, 5.0, 21.0), at(50.0, 5.0, 20.0)]
}

test "of two that contain a cell, only the first may lose it" {
  expect rounded_over([patch(0, 0, 1)], [at(5.6, 5.0, 23.4), at(5.6, 6.0, 23.4)])
    == [at(6.0, 5.0, 23.0), at(5.0, 6.0, 23.0)]
}

test "one may lose a cell that another gains at its nearest meters" {
  expect rounded_over([patch(0, 0, 1)], [at(5.6, 5.0, 23.4), at(5.4, 5.0, 21.0)])
    == [at(6.0, 5.0, 23.0), at(5.0, 5.0, 21.0)]
}

test "a camera isn't rounded down to the ground, or sideways into a cliff" {
  expect rounded_over([], [at(5.0, 5.0, 30.4)], ground: [30]) == [at(5.0, 5.0, 31.0)]
  expect rounded_over([], [at(9.6, 5.0, 30.0)], ground: [0, 200]) == [at(9.0, 5.0, 30.0)]
}

test "no position out of range is tried" {
  sign = each(1.0, -1.0)
  corner = at(sign * 1e8, sign * 1e8, sign * 1e6)
  expect rounded_over([], [at(5.0, 5.0, 0.4), corner]) == [at(5.0, 5.0, 1.0), corner]
}

test "a place stays where it is if no whole meters will do" {
  // At east 10 it would touch the cliff, and at east 9 it would have to be 84 m up.
  frame = at(9.9, 5.0, 80.4)
  expect rounded_over([patch(20, 0, 0)], [frame], ground: [0, 200, 0]) == [frame]
}

// A slow model of rounding follows. It starts from the repair that's found without whole meters,
// and looks at every cell for each move that it tries.

fn numbers(frame: Frame) -> List<Int> {
  [frame.position.east, frame.position.north, frame.altitude]
}

// The positions in whole meters that are within a meter, with the best first.
fn model_positions(place: Frame) -> List<Frame> {
  exact = numbers(place)
  List
    .filled_by(125, n => List.filled_by(3, i => (exact[i] / meter + n / 5.pow(i) % 5 - 2) * meter))
    .filter(whole => every i in 0..3 { (whole[i] - exact[i]).abs() <= meter })
    .sorted_by(whole => ([0, 1, 2].sum(i => (whole[i] - exact[i]).pow(2)), whole.map(n => -n)))
    .map(whole => {
      Frame { ..place, position: Point { east: whole[0], north: whole[1] }, altitude: whole[2] }
    })
}

// A photograph counts only if it contains the cell in both plans.
fn keeps_enough(terrain: Terrain, exact: Plan, moved: Plan) -> Bool {
  every row in 0..terrain.rows(), column in 0..terrain.columns {
    cell = terrain.cell(row, column)
    List
        .filled_by(exact.photos.size, i => {
          Int(exact.photos[i].frame.contains(cell) and moved.photos[i].frame.contains(cell))
        })
        .sum()
      >= exact.required_photos
  }
}

fn model_nearest(exact: Repair) -> Plan {
  var flight = copy exact.plan
  for edit photo in flight.photos {
    if exact.added.has(photo) { photo.frame = model_positions(photo.frame)[0] }
  }

  flight
}

fn is_accepted_and_passes(terrain: Terrain, flight: Plan) -> Bool {
  Survey.of(terrain, flight).passes() catch _ { false }
}

fn model_first_round(terrain: Terrain, exact: Repair) -> Plan {
  if is_accepted_and_passes(terrain, model_nearest(exact)) { return model_nearest(exact) }

  var flight = copy exact.plan
  for i, photo in exact.plan.photos {
    if not exact.added.has(photo) { continue }
    for frame in model_positions(photo.frame) + [photo.frame] {
      flight.photos[i].frame = frame
      if is_clear(frame, terrain) and keeps_enough(terrain, exact.plan, flight) { break }
    }
  }

  flight
}

// The positions in the plan's list of the added photographs that have decimals.
fn unrounded(flight: Plan, added: [Photo]) -> List<Int> {
  List.filled_by(flight.photos.size, i => i).filter(i => {
    added.any(each => each.name == flight.photos[i].name)
      and numbers(flight.photos[i].frame).any(number => number % meter != 0)
  })
}

// The first unrounded photograph that has whole meters at which the plan passes, and the closest.
fn model_move(terrain: Terrain, flight: Plan, added: [Photo]) -> (Int, Frame)? {
  for i in unrounded(flight, added) {
    var tried = copy flight
    for frame in model_positions(flight.photos[i].frame) {
      tried.photos[i].frame = frame
      if is_accepted_and_passes(terrain, tried) { return (i, frame) }
    }
  }

  none
}

// Also returns which photographs were moved after the first round, in the order that they were.
fn model_rounds(terrain: Terrain, exact: Repair) -> (Plan, List<Int>) {
  var flight = model_first_round(terrain, exact), moved = List<Int>()
  while model_move(terrain, flight, exact.added) is some((i, frame)) {
    flight.photos[i].frame = frame
    moved.push(i)
  }

  (flight, moved)
}

fn model_rounded(terrain: Terrain, exact: Repair) -> Plan { model_rounds(terrain, exact).0 }

// It's level, and 30 m long. Few of its cells' edges are at whole meters.
fn fine_strip() -> Terrain {
  eastings = List.filled_by(101, i => Coordinate(i * 3 * meter / 10))
  Terrain.of(eastings, [meter, 0], [List.filled(100, Height.of(0))]) else panic("the sizes fit")
}

// Three lines along the strip. Each frame is about 2 m long, so a repair has little to spare, and
// a meter's climb hardly makes up for a move.
fn tight_survey(seed: u64) -> (Terrain, Plan) {
  var rng = random.new(seed), photos = List<Photo>()
  for line in 0..3 {
    for stop in -1..5 {
      frame = Frame {
        ..frame_at(0, 0, 0, heading: 90),
        camera: Camera { focal_length: 40_000, sensor_along: 2000, sensor_across: 40_000 },
        position: Point { east: 8 * stop * meter + rng.below(2 * meter), north: rng.below(meter) },
        altitude: 40 * meter + rng.below(10 * meter),
      }

      photos.push(Photo { name: "{line}:{stop}", line, frame })
    }
  }

  terrain = fine_strip()
  (terrain, Plan { ..plan_of(terrain.extent(), 1 + rng.below(2), []), photos })
}

test "agrees with the slow model in whole meters, and still passes" (seed: u64) {
  (terrain, plan) = if each(true, false) { rough_survey(seed) } else { tight_survey(seed) }
  var expected = outcome(terrain, plan, 60)
  if expected is :found(exact) {
    flight = model_rounded(terrain, exact)
    expect Survey.of(terrain, flight).passes()
    added = flight.photos.filter(photo => exact.added.any(each => each.name == photo.name))
    warnings = find_warnings(terrain, added)
    expected = :found(Repair { ..exact, plan: flight, added, warnings })
  }

  expect outcome(terrain, plan, 60, in_whole_meters: true) == expected
}

test "a photograph is left unrounded only if no whole meters would do for it" (seed: u64) {
  (terrain, plan) = tight_survey(seed)
  :found(repair) = outcome(terrain, plan, 60, in_whole_meters: true) else panic("there's a repair")
  expect model_move(terrain, repair.plan, repair.added) is none
}

test "the drawn surveys include repairs that the nearest meters would spoil" {
  spoiled = List.filled_by(200, seed => rough_survey(u64(seed))).count(((terrain, plan)) => {
    outcome(terrain, plan, 60) is :found(exact)
      and model_rounded(terrain, exact) != model_nearest(exact)
  })

  expect 10 <= spoiled <= 50
}

test "the tight surveys include moves that free an earlier photograph, and ones that stay stuck" {
  var going_back = 0, stuck = 0
  for seed in 0..50 {
    (terrain, plan) = tight_survey(u64(seed))
    :found(exact) = outcome(terrain, plan, 60) else panic("there's a repair")
    (flight, moved) = model_rounds(terrain, exact)
    going_back += Int(not moved.is_sorted())
    stuck += Int(not unrounded(flight, exact.added).is_empty())
  }

  expect going_back >= 5 and stuck >= 5
}
