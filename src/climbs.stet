// Finds how far a flight has to climb.
import ./clearance { is_clear }
import ./frame { Frame }
import ./geometry { max_height, meter }
import ./patches { Patch, find_thin }
import ./terrain { Terrain }

// In whole meters.
pub type Climb = Int where 0 <= it <= 10_000

pub fn raised(frame: Frame, climb: Climb) -> Frame {
  Frame { ..frame, altitude: frame.altitude + climb * meter }
}

// The most, up to the limit, that leaves every altitude in the range that a plan may have.
pub fn highest(frames: [Frame], limit: Climb) -> Climb {
  var most = limit
  for frame in frames { most = min(most, (max_height - frame.altitude) / meter) }
  most
}

// The least climb at which `needed` of the frames contain each patch. A frame doesn't count while
// its camera is at or below the ground.
pub fn least(
  terrain: Terrain,
  patches: [Patch],
  frames: [Frame],
  needed: Int,
  limit: Climb,
) -> Climb? {
  if not thin_after(terrain, patches, frames, needed, limit).is_empty() { return none }

  // Climbing never uncovers a patch. So the answer can be found by halving, and a patch that's
  // covered at a climb that's too low needn't be looked at again.
  var low: Climb = 0, high = limit, left = copy patches
  while low < high {
    middle = (low + high) / 2
    thin = thin_after(terrain, left, frames, needed, middle)
    if thin.is_empty() { high = middle } else { (low, left) = (middle + 1, thin) }
  }

  high
}

fn thin_after(
  terrain: Terrain,
  patches: [Patch],
  frames: [Frame],
  needed: Int,
  climb: Climb,
) -> List<Patch> {
  usable = frames.map(frame => raised(frame, climb)).filter(frame => is_clear(frame, terrain))
  find_thin(patches, usable, needed).map(thin => thin.patch)
}
