// Works out a climb and some extra photographs that make a failing plan pass.
part proofs/repair

import ./choice
import ./clearance { Warning, are_warnings_for, find_warnings, is_buried, is_clear }
import ./climbs { Climb, after, covers, has_room, higher_is_no_worse, raised, usable_views }
import ./frame { Frame }
import ./geometry { Cell, meter }
import ./patches { Patch, find_thin }
import ./places { Place, frames_of }
import ./plan { Photo, Plan }
import ./rounding { are_stuck, is_a_move, to_whole_meters, views_after }
import ./survey { Survey, is_accepted, is_covered }
import ./terrain { Terrain }

// `plan` is the repaired one, `added` its new photographs, in order, and `warnings` are about
// those. `climb_alone` is what it would take without them, and is none if that's beyond the limit.
pub data Repair {
  plan: Plan,
  climb: Climb,
  added: List<Photo>,
  warnings: List<Warning>,
  climb_alone: Climb?,
}

pub type Outcome = found(Repair) | not_needed | has_hole | beyond_limit

pub fn find(
  terrain: Terrain,
  plan: Plan,
  survey: Survey,
  limit: Climb,
  in_whole_meters: Bool,
) -> Outcome {
  proved require is_accepted(terrain, plan), survey.is_of(terrain, plan)

  claim (result is :not_needed) == survey.passes()
  claim (result is :has_hole) == any row in 0..terrain.rows(), column in 0..terrain.columns {
    cell = terrain.cell(row, column)
    plan.boundary.includes(cell.area) and cell.height is none
  }

  // **A repaired plan is accepted, and passes.**
  claim if result is :found(repair) {
    is_accepted(terrain, repair.plan) and is_covered(terrain, repair.plan)
  }

  // **It asks as much as the original did, and has each of its photographs.**
  claim if result is :found(repair) {
    repair.plan.boundary == plan.boundary
      and repair.plan.required_photos == plan.required_photos
      and every photo in plan.photos {
        repair.plan.photos.any(each => is_raised(each, photo, repair.climb))
      }
  }

  // **No crew is sent off its route,** except by up to a meter if they ask for whole meters.
  claim if result is :found(repair) {
    every each in repair.plan.photos {
      plan.photos.any(photo => is_raised(each, photo, repair.climb))
        or places.find(plan).any(place => {
          if in_whole_meters {
            is_raised_within_a_meter(each, place.photo, repair.climb)
          } else {
            is_raised(each, place.photo, repair.climb)
          }
        })
    }
  }

  // **No added photograph is over unknown ground, or less than 30 m up, without a warning.**
  claim if result is :found(repair) {
    are_warnings_for(repair.warnings, repair.added, terrain) and every each in repair.plan.photos {
      repair.added.has(each) or plan.photos.any(photo => is_raised(each, photo, repair.climb))
    }
  }

  // **A photograph is left unrounded only if no whole meters would do for it in the new plan.**
  claim if in_whole_meters and result is :found(repair) {
    none_can_be_rounded(repair.added, terrain, repair.plan)
  }

  // **The climb is the least that would pass with every usable place,** and there's a repair if any
  // within the limit would.
  claim if result is :found(repair) {
    is_least(repair.climb, terrain, plan, frames_of(places.find(plan)), limit)
      and is_least(repair.climb_alone, terrain, plan, [], limit)
  }

  claim if result is :beyond_limit {
    is_least(none, terrain, plan, frames_of(places.find(plan)), limit)
  }

  if survey.passes() { return :not_needed }
  patches = thin_patches(terrain, plan, survey) else return :has_hole
  every_place = places.find(plan)
  climb =
    least_climb(terrain, plan, patches, frames_of(every_place), limit) else return :beyond_limit
  var chosen = choose_places(terrain, plan, patches, every_place, climb)
  if in_whole_meters {
    originals = plan.photos.map(photo => raised(photo.frame, climb))
    chosen = to_whole_meters(terrain, patches, originals, plan.required_photos, chosen)
    proof thin_patches_are_gaps(terrain, plan, patches, climb, originals, chosen)
  }

  added = chosen.map(place => place.photo)
  :found(Repair {
    plan: repaired(terrain, plan, patches, chosen, climb),
    climb,
    added,
    warnings: find_warnings(terrain, added),
    climb_alone: least_climb(terrain, plan, patches, [], limit),
  })
}

spec fn is_raised(photo: Photo, original: Photo, climb: Int) -> Bool {
  photo.frame.altitude == original.frame.altitude + climb * meter
    and original
      == Photo { ..photo, frame: Frame { ..photo.frame, altitude: original.frame.altitude } }
}

// The same, but east, north and altitude may each be off by up to a meter.
spec fn is_raised_within_a_meter(photo: Photo, original: Photo, climb: Int) -> Bool {
  (here, there) = (photo.frame, original.frame)
  (photo.name, photo.line) == (original.name, original.line)
    and (here.camera, here.heading) == (there.camera, there.heading)
    and (here.position.east - there.position.east).abs() <= meter
    and (here.position.north - there.position.north).abs() <= meter
    and (here.altitude - (there.altitude + climb * meter)).abs() <= meter
}

spec fn none_can_be_rounded(added: [Photo], terrain: Terrain, plan: Plan) -> Bool {
  every photo in added, frame: Frame {
    if is_a_move(photo.frame, frame, terrain) { leaves_a_gap(terrain, plan, photo.frame, frame) }
  }
}

// Whether the plan would fail, if one of its photographs went from one frame to the other.
spec fn leaves_a_gap(terrain: Terrain, plan: Plan, from: Frame, to: Frame) -> Bool {
  any row in 0..terrain.rows(), column in 0..terrain.columns {
    cell = terrain.cell(row, column)
    now = plan.photos.count(photo => photo.frame.contains(cell))
    plan.boundary.includes(cell.area)
      and now - Int(from.contains(cell)) + Int(to.contains(cell)) < plan.required_photos
  }
}

// Whether this is the least climb within the limit at which the plan would pass, with those of the
// extra frames that are then usable. None means that there's no such climb.
spec fn is_least(found: Climb?, terrain: Terrain, plan: Plan, extra: [Frame], limit: Int) -> Bool {
  (if found is some(climb) { climb <= limit and would_pass(terrain, plan, extra, climb) })
    and every lower in 0..(found else limit + 1) { not would_pass(terrain, plan, extra, lower) }
}

spec fn would_pass(terrain: Terrain, plan: Plan, extra: [Frame], climb: Int) -> Bool {
  has_room(plan.frames() + extra, climb)
    and every row in 0..terrain.rows(), column in 0..terrain.columns {
      cell = terrain.cell(row, column)
      if plan.boundary.includes(cell.area) {
        usable_views(terrain, plan.frames() + extra, cell, climb) >= plan.required_photos
      }
    }
}

fn least_climb(
  terrain: Terrain,
  plan: Plan,
  patches: [Patch],
  extra: [Frame],
  limit: Climb,
) -> Climb? {
  proved require is_accepted(terrain, plan), are_the_thin_cells(patches, terrain, plan)

  claim is_least(result, terrain, plan, extra, limit)

  prove every climb: Int {
    if climb >= 0 and has_room(plan.frames() + extra, climb) {
      would_pass(terrain, plan, extra, climb)
        == covers(terrain, patches, plan.frames() + extra, plan.required_photos, climb)
    }
  } by {
    thin_cells_decide(terrain, plan, patches, extra, climb)
  }

  frames = plan.frames() + extra
  climbs.least(terrain, patches, frames, plan.required_photos, climbs.highest(frames, limit))
}

// The places that it returns have been raised.
fn choose_places(
  terrain: Terrain,
  plan: Plan,
  patches: [Patch],
  every_place: [Place],
  climb: Climb,
) -> List<Place> {
  claim every each in result {
    not is_buried(each.photo.frame, terrain)
      and every_place.any(place => is_raised(each.photo, place.photo, climb))
  }

  usable = every_place
    .map(place => Place { ..place, photo: raised_photo(place.photo, climb) })
    .filter(place => is_clear(place.photo.frame, terrain))
  frames = plan.photos.map(photo => raised(photo.frame, climb))
  choice.choose(find_thin(patches, frames, plan.required_photos), usable)
}

fn repaired(terrain: Terrain, plan: Plan, patches: [Patch], chosen: [Place], climb: Climb) -> Plan {
  proved require is_accepted(terrain, plan), are_the_thin_cells(patches, terrain, plan)
  proved require has_room(plan.frames(), climb)
  proved require every place in chosen { not is_buried(place.photo.frame, terrain) }

  claim result == Plan { ..plan, photos: merged(plan.photos, climb, chosen) }
  claim is_accepted(terrain, result) and is_covered(terrain, result)
  claim has_no_more_views(result.photos, plan.photos, climb, chosen)

  flight = Plan { ..plan, photos: merged(plan.photos, climb, chosen) }

  // That the choice covers them, after any rounding, isn't proved. So it's checked.
  if not find_thin(patches, flight.frames(), plan.required_photos).is_empty() {
    panic("the places that were chosen cover every thin cell")
  }

  proof climbing_keeps(terrain, plan, climb)
  prove every patch in patches {
    flight.frames().count(frame => frame.contains(patch.cell())) >= plan.required_photos
  }

  prove every cell: Cell {
    flight.frames().count(frame => frame.contains(cell))
      >= plan.photos.count(photo => photo.frame.contains(cell))
  }

  flight
}

// A repair lowers no count, so only the cells that are thin now have to be looked at. It's none if
// one of them is a hole.
fn thin_patches(terrain: Terrain, plan: Plan, survey: Survey) -> List<Patch>? {
  proved require survey.is_of(terrain, plan)

  claim if result is some(patches) { are_the_thin_cells(patches, terrain, plan) }
  claim (result is none) == any row in 0..terrain.rows(), column in 0..terrain.columns {
    survey.is_thin(row, column) and terrain.cell(row, column).height is none
  }

  var patches = List<Patch>()
  for row in 0..terrain.rows() {
    for column in 0..terrain.columns {
      if survey.is_thin(row, column) {
        cell = terrain.cell(row, column)
        patches.push(Patch { area: cell.area, height: try cell.height })
      }
    }
  }

  patches
}

fn raised_photo(photo: Photo, climb: Climb) -> Photo {
  Photo { ..photo, frame: raised(photo.frame, climb) }
}

// Raises each photograph, and follows it with those that were chosen after it.
fn merged(photos: [Photo], climb: Climb, chosen: [Place]) -> List<Photo> {
  proved require has_room(photos.map(photo => photo.frame), climb)

  claim every photo in photos { result.any(each => is_raised(each, photo, climb)) }
  claim every each in result {
    photos.any(photo => is_raised(each, photo, climb)) or chosen.any(place => each == place.photo)
  }

  claim every cell: Cell {
    result.count(photo => photo.frame.contains(cell))
      >= photos.count(photo => after(photo.frame, climb).contains(cell))
  }

  claim has_no_more_views(result, photos, climb, chosen)

  var all = List<Photo>(), next = 0
  for at, photo in photos {
    invariant 0 <= next <= chosen.size
      and has_no_more_views(all, photos[..at], climb, chosen[..next])

    all.push(raised_photo(photo, climb))
    while next < chosen.size and chosen[next].after == at {
      invariant 0 <= next <= chosen.size
        and has_no_more_views(all, photos[..at + 1], climb, chosen[..next])

      all.push(chosen[next].photo)
      next += 1
    }
  }

  all
}
