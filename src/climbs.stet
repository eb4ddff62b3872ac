// Finds how far a flight has to climb.
import ./clearance { is_buried, is_clear }
import ./frame { Frame, deeper_shows_more }
import ./geometry { Cell, max_height, meter }
import ./patches { Patch, find_thin }
import ./terrain { Terrain }

// In whole meters.
pub type Climb = Int where 0 <= it <= 10_000

pub fn raised(frame: Frame, climb: Climb) -> Frame {
  Frame { ..frame, altitude: frame.altitude + climb * meter }
}

pub spec fn has_room(frames: [Frame], climb: Int) -> Bool {
  every frame in frames { frame.altitude + climb * meter <= max_height }
}

// A spec has to have a value for any climb. This one is only relied on where there's room.
pub spec fn after(frame: Frame, climb: Int) -> Frame {
  Frame { ..frame, altitude: (frame.altitude + climb * meter).clamp(frame.altitude, max_height) }
}

// How many of the frames are above the ground and contain the cell, after the climb.
pub spec fn usable_views(terrain: Terrain, frames: [Frame], cell: Cell, climb: Int) -> Int {
  frames.count(frame => {
    not is_buried(after(frame, climb), terrain) and after(frame, climb).contains(cell)
  })
}

pub spec fn covers(
  terrain: Terrain,
  patches: [Patch],
  frames: [Frame],
  needed: Int,
  climb: Int,
) -> Bool {
  every patch in patches { usable_views(terrain, frames, patch.cell(), climb) >= needed }
}

// **Climbing never takes a cell out of a frame, or a camera into the ground.**
pub proof fn higher_is_no_worse(terrain: Terrain, frame: Frame, cell: Cell, low: Int, high: Int) {
  require low <= high

  claim if after(frame, low).contains(cell) { after(frame, high).contains(cell) }
  claim if is_buried(after(frame, high), terrain) { is_buried(after(frame, low), terrain) }

  if cell.height is some(height) {
    deeper_shows_more(after(frame, low), height, after(frame, high), height)
  }
}

pub proof fn usable_views_never_fall(
  terrain: Terrain,
  frames: [Frame],
  cell: Cell,
  low: Int,
  high: Int,
) {
  require low <= high

  claim usable_views(terrain, frames, cell, low) <= usable_views(terrain, frames, cell, high)

  prove every frame in frames {
    if not is_buried(after(frame, low), terrain) and after(frame, low).contains(cell) {
      not is_buried(after(frame, high), terrain) and after(frame, high).contains(cell)
    }
  } by {
    higher_is_no_worse(terrain, frame, cell, low, high)
  }
}

// The most, up to the limit, that leaves every altitude in the range that a plan may have.
pub fn highest(frames: [Frame], limit: Climb) -> Climb {
  claim result <= limit and has_room(frames, result)
  claim result == limit or not has_room(frames, result + 1)

  var most = limit
  for frame in frames { most = min(most, (max_height - frame.altitude) / meter) }
  most
}

// The least climb at which `needed` of the frames contain each patch. A frame doesn't count while
// its camera is at or below the ground.
pub fn least(
  terrain: Terrain,
  patches: [Patch],
  frames: [Frame],
  needed: Int,
  limit: Climb,
) -> Climb? {
  proved require has_room(frames, limit)

  claim if result is some(climb) {
    climb <= limit and covers(terrain, patches, frames, needed, climb)
  }

  claim every lower in 0..(result else limit + 1) {
    not covers(terrain, patches, frames, needed, lower)
  }

  prove every patch in patches, a: Int, b: Int {
    if a <= b {
      usable_views(terrain, frames, patch.cell(), a)
        <= usable_views(terrain, frames, patch.cell(), b)
    }
  } by {
    usable_views_never_fall(terrain, frames, patch.cell(), a, b)
  }

  if not uncovered_after(terrain, patches, frames, needed, limit).is_empty() { return none }

  // Climbing never uncovers a patch. So the answer can be found by halving, and a patch that's
  // covered at a climb that's too low needn't be looked at again.
  var low: Climb = 0, high = limit, left = copy patches
  while low < high {
    // `high` is enough, and nothing below `low` is.
    invariant low <= high <= limit and covers(terrain, patches, frames, needed, high)
    invariant low == 0 or not covers(terrain, patches, frames, needed, low - 1)
    invariant every patch in left { patches.has(patch) }
    invariant every patch in patches {
      left.has(patch) or usable_views(terrain, frames, patch.cell(), low) >= needed
    }

    middle = (low + high) / 2
    uncovered = uncovered_after(terrain, left, frames, needed, middle)
    if uncovered.is_empty() { high = middle } else { (low, left) = (middle + 1, uncovered) }
  }

  high
}

fn uncovered_after(
  terrain: Terrain,
  patches: [Patch],
  frames: [Frame],
  needed: Int,
  climb: Climb,
) -> List<Patch> {
  proved require has_room(frames, climb)

  claim every patch in result {
    patches.has(patch) and usable_views(terrain, frames, patch.cell(), climb) < needed
  }

  claim every patch in patches {
    result.has(patch) or usable_views(terrain, frames, patch.cell(), climb) >= needed
  }

  usable = frames.map(frame => raised(frame, climb)).filter(frame => is_clear(frame, terrain))
  find_thin(patches, usable, needed).map(thin => thin.patch)
}
