import random
import ./frame { Camera, Frame }
import ./geometry { Coordinate, Height, Point, meter }
import ./samples { frame_at, plan_of, terrain_of }

fn outcome(terrain: Terrain, plan: Plan, limit: Climb, in_whole_meters: Bool = false) -> Outcome {
  find(terrain, plan, Survey.of(terrain, plan), limit, in_whole_meters)
}

// Flies east along a strip of 9 cells, and needs one photograph of each.
fn over_strip(heights: List<Int>, limit: Climb = 100) -> Outcome {
  terrain = terrain_of([heights])
  frames = [15, 55, 75].map(east => frame_at(east, 5, 100, heading: 90))
  outcome(terrain, plan_of(terrain.extent(), 1, frames), limit)
}

test "an added photograph goes between its neighbors" {
  :found(repair) = over_strip([0, 0, 0, 30, 30, 0, 0, 0, 0]) else panic("there's a repair")
  expect (repair.climb, repair.climb_alone) == (0, 30)
  expect repair.added == [Photo { name: "p1b", line: 0, frame: frame_at(35, 5, 100, heading: 90) }]
  expect repair.plan.photos.map(photo => photo.name) == ["p1", "p1b", "p2", "p3"]
}

test "there's no repair for a plan that passes, has a hole, or needs too high a climb" {
  expect over_strip([0, 0, 0, 0, 0, 0, 0, 0, 0]) == :not_needed
  expect over_strip([0, 0, 0, 99, 0, 0, 0, 0, -9999]) == :has_hole
  expect over_strip([0, 0, 0, 99, 0, 0, 0, 0, 0], limit: 18) == :beyond_limit
  expect over_strip([0, 0, 0, 99, 0, 0, 0, 0, 0], limit: 19) is :found(_)
}

test "a hole outside the boundary doesn't stop a repair" {
  plan = plan_of(terrain_of([[0]]).extent(), 1, [frame_at(5, 5, 10)])
  expect outcome(terrain_of([[0, -9999]]), plan, 100) is :found(Repair { climb: 10, .. })
}

test "no climb makes up for too few photographs" {
  terrain = terrain_of([[0]])
  frames = [frame_at(0, 5, 100), frame_at(10, 5, 100)]
  expect outcome(terrain, plan_of(terrain.extent(), 1, []), 10_000) == :beyond_limit
  expect outcome(terrain, plan_of(terrain.extent(), 6, frames), 10_000) == :beyond_limit
  expect outcome(terrain, plan_of(terrain.extent(), 5, frames), 10_000)
    is :found(Repair { climb: 0, climb_alone: none, .. })
}

test "a climb that would take a camera out of range isn't a repair" {
  // The second camera needs 10 m, and the first is too far away to help.
  terrain = terrain_of([[0]])
  (altitude, is_found) = each((999_990, true), (999_991, false))
  plan = plan_of(terrain.extent(), 1, [frame_at(90_000_000, 5, altitude), frame_at(5, 5, 10)])
  expect (outcome(terrain, plan, 100) is :found(_)) == is_found
}

// The ticket's words, with a whole survey for each question. A `Slot` is a photograph or a place.
data Slot { photo: Photo, quarters: Int, is_used: Bool }

fn slots(terrain: Terrain, plan: Plan, climb: Int) -> List<Slot> {
  var all = List<Slot>()
  for i, from in plan.photos {
    to = plan.photos.get(i + 1) else from
    (a, b) = (from.frame, to.frame)
    for quarters in 0..if from.line == to.line and a.position != b.position { 4 } else { 1 } {
      position = Point {
        east: (a.position.east * (4 - quarters) + b.position.east * quarters) / 4,
        north: (a.position.north * (4 - quarters) + b.position.north * quarters) / 4,
      }

      altitude = (a.altitude * (4 - quarters) + b.altitude * quarters) / 4 + climb * meter
      name = from.name + ["", "a", "b", "c"][quarters]
      photo = Photo { name, line: from.line, frame: Frame { ..a, position, altitude } }
      if clearance.find_buried(terrain, [photo]).is_empty() {
        all.push(Slot { photo, quarters, is_used: quarters == 0 })
      }
    }
  }

  all
}

fn flown(plan: Plan, slots: [Slot], with_all: Bool = false) -> Plan {
  Plan { ..plan, photos: slots.filter(slot => slot.is_used or with_all).map(slot => slot.photo) }
}

fn model_climb(terrain: Terrain, plan: Plan, limit: Climb, with_all: Bool) -> Climb? {
  for climb in 0..=limit {
    if Survey.of(terrain, flown(plan, slots(terrain, plan, climb), with_all)).passes() {
      return climb
    }
  }

  none
}

fn model_gain(terrain: Terrain, survey: Survey, slot: Slot) -> Int {
  var gain = 0
  for row in 0..terrain.rows() {
    for column in 0..terrain.columns {
      gain += Int(
        survey.is_thin(row, column) and slot.photo.frame.contains(terrain.cell(row, column))
      )
    }
  }

  gain
}

fn model(terrain: Terrain, plan: Plan, limit: Climb) -> Outcome {
  if Survey.of(terrain, plan).passes() { return :not_needed }
  if terrain.heights.any(row => row.has(none)) { return :has_hole }

  climb = model_climb(terrain, plan, limit, with_all: true) else return :beyond_limit
  var all = slots(terrain, plan, climb)
  loop {
    survey = Survey.of(terrain, flown(plan, all))
    if survey.passes() { break }
    best = all.find_min_by(
      slot => (slot.is_used, -model_gain(terrain, survey, slot), slot.quarters != 2)
    )
    all[best else panic("there are places")].is_used = true
  }

  // The warnings have a model of their own, in repair_report.tests.
  added = all.filter(slot => slot.is_used and slot.quarters > 0).map(slot => slot.photo)
  :found(Repair {
    plan: flown(plan, all),
    climb,
    added,
    warnings: find_warnings(terrain, added),
    climb_alone: model_climb(terrain, plan, limit, with_all: false),
  })
}

// Three lines over rough ground. The boundary is the whole grid, and a few peaks reach the cameras.
fn rough_survey(seed: u64) -> (Terrain, Plan) {
  var rng = random.new(seed)
  terrain = terrain_of(List.filled_by(6, _ => List.filled_by(9, _ => match rng.below(600) {
    0 => -9999
    1..=15 => 80 + rng.below(40)
    else => rng.below(30)
  })))

  var photos = List<Photo>()
  for line in 0..3 {
    heading = [90, 270, rng.below(360)][rng.below(3)]
    for stop in 0..4 {
      frame = frame_at(30 * stop + rng.below(9) - 4, 5 + 25 * line, 80 + rng.below(30), heading)
      if is_clear(frame, terrain) { photos.push(Photo { name: "{line}-{stop}", line, frame }) }
    }
  }

  (terrain, Plan { ..plan_of(terrain.extent(), 1 + rng.below(4), []), photos })
}

test "agrees with the slow model" (seed: u64) {
  (terrain, plan) = rough_survey(seed)
  expect outcome(terrain, plan, 60) == model(terrain, plan, 60)
}

test "the drawn surveys include every outcome, and repairs that both climb and add" {
  outcomes = List.filled_by(100, seed => {
    (terrain, plan) = rough_survey(u64(seed))
    outcome(terrain, plan, 60)
  })

  expect outcomes.has(:not_needed) and outcomes.has(:has_hole) and outcomes.has(:beyond_limit)
  expect outcomes.count(
    each => each is :found(repair) and repair.climb > 0 and repair.added.size > 1
  ) >= 20
}

fn numbers(frame: Frame) -> List<Int> {
  [frame.position.east, frame.position.north, frame.altitude]
}

// The positions in whole meters that are within a meter, with the best first.
fn model_positions(place: Frame) -> List<Frame> {
  exact = numbers(place)
  List
    .filled_by(125, n => List.filled_by(3, i => (exact[i] / meter + n / 5.pow(i) % 5 - 2) * meter))
    .filter(whole => every i in 0..3 { (whole[i] - exact[i]).abs() <= meter })
    .sorted_by(whole => ([0, 1, 2].sum(i => (whole[i] - exact[i]).pow(2)), whole.map(n => -n)))
    .map(whole => {
      Frame { ..place, position: Point { east: whole[0], north: whole[1] }, altitude: whole[2] }
    })
}

// A photograph counts only if it contains the cell in both plans.
fn keeps_enough(terrain: Terrain, exact: Plan, moved: Plan) -> Bool {
  every row in 0..terrain.rows(), column in 0..terrain.columns {
    cell = terrain.cell(row, column)
    List
        .filled_by(exact.photos.size, i => {
          Int(exact.photos[i].frame.contains(cell) and moved.photos[i].frame.contains(cell))
        })
        .sum()
      >= exact.required_photos
  }
}

fn model_nearest(exact: Repair) -> Plan {
  var flight = copy exact.plan
  for edit photo in flight.photos {
    if exact.added.has(photo) { photo.frame = model_positions(photo.frame)[0] }
  }

  flight
}

fn is_accepted_and_passes(terrain: Terrain, flight: Plan) -> Bool {
  Survey.of(terrain, flight).passes() catch _ { false }
}

fn model_first_round(terrain: Terrain, exact: Repair) -> Plan {
  if is_accepted_and_passes(terrain, model_nearest(exact)) { return model_nearest(exact) }

  var flight = copy exact.plan
  for i, photo in exact.plan.photos {
    if not exact.added.has(photo) { continue }
    for frame in model_positions(photo.frame) + [photo.frame] {
      flight.photos[i].frame = frame
      if is_clear(frame, terrain) and keeps_enough(terrain, exact.plan, flight) { break }
    }
  }

  flight
}

// The positions in the plan's list of the added photographs that have decimals.
fn unrounded(flight: Plan, added: [Photo]) -> List<Int> {
  List.filled_by(flight.photos.size, i => i).filter(i => {
    added.any(each => each.name == flight.photos[i].name)
      and numbers(flight.photos[i].frame).any(number => number % meter != 0)
  })
}

// The first unrounded photograph that has whole meters at which the plan passes, and the closest.
fn model_move(terrain: Terrain, flight: Plan, added: [Photo]) -> (Int, Frame)? {
  for i in unrounded(flight, added) {
    var tried = copy flight
    for frame in model_positions(flight.photos[i].frame) {
      tried.photos[i].frame = frame
      if is_accepted_and_passes(terrain, tried) { return (i, frame) }
    }
  }

  none
}

// Also returns which photographs were moved after the first round, in the order that they were.
fn model_rounds(terrain: Terrain, exact: Repair) -> (Plan, List<Int>) {
  var flight = model_first_round(terrain, exact), moved = List<Int>()
  while model_move(terrain, flight, exact.added) is some((i, frame)) {
    flight.photos[i].frame = frame
    moved.push(i)
  }

  (flight, moved)
}

fn model_rounded(terrain: Terrain, exact: Repair) -> Plan { model_rounds(terrain, exact).0 }

// It's level, and 30 m long. Few of its cells' edges are at whole meters.
fn fine_strip() -> Terrain {
  eastings = List.filled_by(101, i => Coordinate(i * 3 * meter / 10))
  Terrain.of(eastings, [meter, 0], [List.filled(100, Height.of(0))]) else panic("the sizes fit")
}

// Three lines along the strip. Each frame is about 2 m long, so a repair has little to spare, and
// a meter's climb hardly makes up for a move.
fn tight_survey(seed: u64) -> (Terrain, Plan) {
  var rng = random.new(seed), photos = List<Photo>()
  for line in 0..3 {
    for stop in -1..5 {
      frame = Frame {
        ..frame_at(0, 0, 0, heading: 90),
        camera: Camera { focal_length: 40_000, sensor_along: 2000, sensor_across: 40_000 },
        position: Point { east: 8 * stop * meter + rng.below(2 * meter), north: rng.below(meter) },
        altitude: 40 * meter + rng.below(10 * meter),
      }

      photos.push(Photo { name: "{line}:{stop}", line, frame })
    }
  }

  terrain = fine_strip()
  (terrain, Plan { ..plan_of(terrain.extent(), 1 + rng.below(2), []), photos })
}

test "agrees with the slow model in whole meters, and still passes" (seed: u64) {
  (terrain, plan) = if each(true, false) { rough_survey(seed) } else { tight_survey(seed) }
  var expected = outcome(terrain, plan, 60)
  if expected is :found(exact) {
    flight = model_rounded(terrain, exact)
    expect Survey.of(terrain, flight).passes()
    added = flight.photos.filter(photo => exact.added.any(each => each.name == photo.name))
    warnings = find_warnings(terrain, added)
    expected = :found(Repair { ..exact, plan: flight, added, warnings })
  }

  expect outcome(terrain, plan, 60, in_whole_meters: true) == expected
}

test "a photograph is left unrounded only if no whole meters would do for it" (seed: u64) {
  (terrain, plan) = tight_survey(seed)
  :found(repair) = outcome(terrain, plan, 60, in_whole_meters: true) else panic("there's a repair")
  expect model_move(terrain, repair.plan, repair.added) is none
}

test "the drawn surveys include repairs that the nearest meters would spoil" {
  spoiled = List.filled_by(200, seed => rough_survey(u64(seed))).count(((terrain, plan)) => {
    outcome(terrain, plan, 60) is :found(exact)
      and model_rounded(terrain, exact) != model_nearest(exact)
  })

  expect 10 <= spoiled <= 50
}

test "the tight surveys include moves that free an earlier photograph, and ones that stay stuck" {
  var going_back = 0, stuck = 0
  for seed in 0..50 {
    (terrain, plan) = tight_survey(u64(seed))
    :found(exact) = outcome(terrain, plan, 60) else panic("there's a repair")
    (flight, moved) = model_rounds(terrain, exact)
    going_back += Int(not moved.is_sorted())
    stuck += Int(not unrounded(flight, exact.added).is_empty())
  }

  expect going_back >= 5 and stuck >= 5
}
