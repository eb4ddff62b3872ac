// Works out a climb and some extra photographs that make a failing plan pass.
import ./choice
import ./clearance { is_clear }
import ./climbs { Climb, raised }
import ./patches { Patch, find_thin }
import ./places { Place }
import ./plan { Photo, Plan }
import ./survey { Survey }
import ./terrain { Terrain }

// `plan` is the repaired one, and `added` its new photographs, in order. `climb_alone` is what it
// would take without them, and is none if that's beyond the limit.
pub data Repair { plan: Plan, climb: Climb, added: List<Photo>, climb_alone: Climb? }

pub type Outcome = found(Repair) | not_needed | has_hole | beyond_limit

// `survey` is this plan's, over this terrain.
pub fn find(terrain: Terrain, plan: Plan, survey: Survey, limit: Climb) -> Outcome {
  if survey.passes() { return :not_needed }

  // A repair lowers no count, so only the cells that are thin now have to be looked at.
  thin = thin_patches(terrain, survey) else return :has_hole
  (needed, frames) = (plan.required_photos, plan.frames())
  most = climbs.highest(frames, limit)
  every_place = places.find(plan)
  every_frame = frames + every_place.map(place => place.photo.frame)
  climb = climbs.least(terrain, thin, every_frame, needed, most) else return :beyond_limit

  usable = every_place
    .map(place => Place { ..place, photo: raised_photo(place.photo, climb) })
    .filter(place => is_clear(place.photo.frame, terrain))
  still_thin = find_thin(thin, frames.map(frame => raised(frame, climb)), needed)
  chosen = choice.choose(still_thin, usable)
  repaired = Plan { ..plan, photos: merged(plan.photos, climb, chosen) }

  climb_alone = climbs.least(terrain, thin, frames, needed, most)
  :found(Repair { plan: repaired, climb, added: chosen.map(place => place.photo), climb_alone })
}

// It's none if one of the thin cells is a hole.
fn thin_patches(terrain: Terrain, survey: Survey) -> List<Patch>? {
  var thin = List<Patch>()
  for row in 0..terrain.rows() {
    for column in 0..terrain.columns {
      if survey.is_thin(row, column) {
        cell = terrain.cell(row, column)
        thin.push(Patch { area: cell.area, height: try cell.height })
      }
    }
  }

  thin
}

fn raised_photo(photo: Photo, climb: Climb) -> Photo {
  Photo { ..photo, frame: raised(photo.frame, climb) }
}

// Raises each photograph, and follows it with those that were chosen after it.
fn merged(photos: [Photo], climb: Climb, chosen: [Place]) -> List<Photo> {
  var all = List<Photo>(), next = 0
  for at, photo in photos {
    all.push(raised_photo(photo, climb))
    while next < chosen.size and chosen[next].after == at {
      all.push(chosen[next].photo)
      next += 1
    }
  }

  all
}
