import random
import ./frame { Frame }
import ./geometry { Point, meter }
import ./samples { frame_at, plan_of, terrain_of }

pub fn outcome(
  terrain: Terrain,
  plan: Plan,
  limit: Climb,
  in_whole_meters: Bool = false,
) -> Outcome {
  find(terrain, plan, Survey.of(terrain, plan), limit, in_whole_meters)
}

// Flies east along a strip of 9 cells, and needs one photograph of each.
fn over_strip(heights: List<Int>, limit: Climb = 100) -> Outcome {
  terrain = terrain_of([heights])
  frames = [15, 55, 75].map(east => frame_at(east, 5, 100, heading: 90))
  outcome(terrain, plan_of(terrain.extent(), 1, frames), limit)
}

test "an added photograph goes between its neighbors" {
  :found(repair) = over_strip([0, 0, 0, 30, 30, 0, 0, 0, 0]) else panic("there's a repair")
  expect (repair.climb, repair.climb_alone) == (0, 30)
  expect repair.added == [Photo { name: "p1b", line: 0, frame: frame_at(35, 5, 100, heading: 90) }]
  expect repair.plan.photos.map(photo => photo.name) == ["p1", "p1b", "p2", "p3"]
}

test "there's no repair for a plan that passes, has a hole, or needs too high a climb" {
  expect over_strip([0, 0, 0, 0, 0, 0, 0, 0, 0]) == :not_needed
  expect over_strip([0, 0, 0, 99, 0, 0, 0, 0, -9999]) == :has_hole
  expect over_strip([0, 0, 0, 99, 0, 0, 0, 0, 0], limit: 18) == :beyond_limit
  expect over_strip([0, 0, 0, 99, 0, 0, 0, 0, 0], limit: 19) is :found(_)
}

test "a hole outside the boundary doesn't stop a repair" {
  plan = plan_of(terrain_of([[0]]).extent(), 1, [frame_at(5, 5, 10)])
  expect outcome(terrain_of([[0, -9999]]), plan, 100) is :found(Repair { climb: 10, .. })
}

test "no climb makes up for too few photographs" {
  terrain = terrain_of([[0]])
  frames = [frame_at(0, 5, 100), frame_at(10, 5, 100)]
  expect outcome(terrain, plan_of(terrain.extent(), 1, []), 10_000) == :beyond_limit
  expect outcome(terrain, plan_of(terrain.extent(), 6, frames), 10_000) == :beyond_limit
  expect outcome(terrain, plan_of(terrain.extent(), 5, frames), 10_000)
    is :found(Repair { climb: 0, climb_alone: none, .. })
}

test "a climb that would take a camera out of range isn't a repair" {
  // The second camera needs 10 m, and the first is too far away to help.
  terrain = terrain_of([[0]])
  (altitude, is_found) = each((999_990, true), (999_991, false))
  plan = plan_of(terrain.extent(), 1, [frame_at(90_000_000, 5, altitude), frame_at(5, 5, 10)])
  expect (outcome(terrain, plan, 100) is :found(_)) == is_found
}

// A slow model of a repair, which takes a whole survey for each question. It tries each climb in
// turn, and then adds the place with the most thin cells until the plan passes. A `Slot` is a
// photograph or a place.
data Slot { photo: Photo, quarters: Int, is_used: Bool }

fn slots(terrain: Terrain, plan: Plan, climb: Int) -> List<Slot> {
  var all = List<Slot>()
  for i, from in plan.photos {
    to = plan.photos.get(i + 1) else from
    (a, b) = (from.frame, to.frame)
    for quarters in 0..if from.line == to.line and a.position != b.position { 4 } else { 1 } {
      position = Point {
        east: (a.position.east * (4 - quarters) + b.position.east * quarters) / 4,
        north: (a.position.north * (4 - quarters) + b.position.north * quarters) / 4,
      }

      altitude = (a.altitude * (4 - quarters) + b.altitude * quarters) / 4 + climb * meter
      name = from.name + ["", "a", "b", "c"][quarters]
      photo = Photo { name, line: from.line, frame: Frame { ..a, position, altitude } }
      if clearance.find_buried(terrain, [photo]).is_empty() {
        all.push(Slot { photo, quarters, is_used: quarters == 0 })
      }
    }
  }

  all
}

fn flown(plan: Plan, slots: [Slot], with_all: Bool = false) -> Plan {
  Plan { ..plan, photos: slots.filter(slot => slot.is_used or with_all).map(slot => slot.photo) }
}

fn model_climb(terrain: Terrain, plan: Plan, limit: Climb, with_all: Bool) -> Climb? {
  for climb in 0..=limit {
    if Survey.of(terrain, flown(plan, slots(terrain, plan, climb), with_all)).passes() {
      return climb
    }
  }

  none
}

fn model_gain(terrain: Terrain, survey: Survey, slot: Slot) -> Int {
  var gain = 0
  for row in 0..terrain.rows() {
    for column in 0..terrain.columns {
      gain += Int(
        survey.is_thin(row, column) and slot.photo.frame.contains(terrain.cell(row, column))
      )
    }
  }

  gain
}

fn model(terrain: Terrain, plan: Plan, limit: Climb) -> Outcome {
  if Survey.of(terrain, plan).passes() { return :not_needed }
  if terrain.heights.any(row => row.has(none)) { return :has_hole }

  climb = model_climb(terrain, plan, limit, with_all: true) else return :beyond_limit
  var all = slots(terrain, plan, climb)
  loop {
    survey = Survey.of(terrain, flown(plan, all))
    if survey.passes() { break }
    best = all.find_min_by(
      slot => (slot.is_used, -model_gain(terrain, survey, slot), slot.quarters != 2)
    )
    all[best else panic("there are places")].is_used = true
  }

  // The warnings have a model of their own, in clearance.tests.
  added = all.filter(slot => slot.is_used and slot.quarters > 0).map(slot => slot.photo)
  :found(Repair {
    plan: flown(plan, all),
    climb,
    added,
    warnings: find_warnings(terrain, added),
    climb_alone: model_climb(terrain, plan, limit, with_all: false),
  })
}

// Three lines over rough ground. The boundary is the whole grid, and a few peaks reach the cameras.
pub fn rough_survey(seed: u64) -> (Terrain, Plan) {
  var rng = random.new(seed)
  terrain = terrain_of(List.filled_by(6, _ => List.filled_by(9, _ => match rng.below(600) {
    0 => -9999
    1..=15 => 80 + rng.below(40)
    else => rng.below(30)
  })))

  var photos = List<Photo>()
  for line in 0..3 {
    heading = [90, 270, rng.below(360)][rng.below(3)]
    for stop in 0..4 {
      frame = frame_at(30 * stop + rng.below(9) - 4, 5 + 25 * line, 80 + rng.below(30), heading)
      if is_clear(frame, terrain) { photos.push(Photo { name: "{line}-{stop}", line, frame }) }
    }
  }

  (terrain, Plan { ..plan_of(terrain.extent(), 1 + rng.below(4), []), photos })
}

test "agrees with the slow model" (seed: u64) {
  (terrain, plan) = rough_survey(seed)
  expect outcome(terrain, plan, 60) == model(terrain, plan, 60)
}

test "the drawn surveys include every outcome, and repairs that both climb and add" {
  outcomes = List.filled_by(100, seed => {
    (terrain, plan) = rough_survey(u64(seed))
    outcome(terrain, plan, 60)
  })

  expect outcomes.has(:not_needed) and outcomes.has(:has_hole) and outcomes.has(:beyond_limit)
  expect outcomes.count(
    each => each is :found(repair) and repair.climb > 0 and repair.added.size > 1
  ) >= 20
}
