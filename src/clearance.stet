// Checks a plan's camera positions against the ground.
import ./frame { Frame }
import ./geometry { Height, meter }
import ./plan { Photo }
import ./terrain { Terrain }

// Whether the camera is at or below a cell that it's over. On an edge, it's over all that it
// touches.
pub spec fn is_buried(frame: Frame, terrain: Terrain) -> Bool {
  any row in 0..terrain.rows(), column in 0..terrain.columns {
    cell = terrain.cell(row, column)
    cell.area.has(frame.position) and cell.height is some(ground) and frame.altitude <= ground
  }
}

pub fn is_clear(frame: Frame, terrain: Terrain) -> Bool {
  claim result == not is_buried(frame, terrain)

  ground = terrain.highest_at(frame.position) else return true
  frame.altitude > ground
}

// A photograph whose camera is buried, and the height of the highest cell that it's over.
pub data Buried { photo: Photo, ground: Height }

// They're in the plan's order.
pub fn find_buried(terrain: Terrain, photos: [Photo]) -> List<Buried> {
  claim result.map(each => each.photo) == photos.filter(photo => is_buried(photo.frame, terrain))
  claim every each in result { terrain.highest_at(each.photo.frame.position) == each.ground }

  var buried = List<Buried>()
  for photo in photos {
    ground = terrain.highest_at(photo.frame.position) else continue
    if photo.frame.altitude <= ground { buried.push(Buried { photo, ground }) }
  }

  buried
}

// What a crew should know before it flies to a position that the program has proposed.
pub table Hazard | wording: Str {
  unknown_ground | "is over ground of unknown height"
  low            | "is less than 30 m above the ground"
}

pub data Warning { name: Text, hazard: Hazard }

pub spec fn Hazard.applies(self, frame: Frame, terrain: Terrain) -> Bool {
  (self is :unknown_ground and not terrain.extent().has(frame.position))
    or any row in 0..terrain.rows(), column in 0..terrain.columns {
      cell = terrain.cell(row, column)
      cell.area.has(frame.position) and match self {
        :unknown_ground => cell.height is none
        :low => cell.height is some(ground) and frame.altitude < ground + 30 * meter
      }
    }
}

// Whether each hazard of each photograph has its warning, and every warning is true.
pub spec fn are_warnings_for(warnings: [Warning], photos: [Photo], terrain: Terrain) -> Bool {
  (every photo in photos, hazard: Hazard {
    if hazard.applies(photo.frame, terrain) { warnings.has(Warning { name: photo.name, hazard }) }
  })
    and every warning in warnings {
      photos.any(
        photo => photo.name == warning.name and warning.hazard.applies(photo.frame, terrain)
      )
    }
}

// They're in the order of the photographs.
pub fn find_warnings(terrain: Terrain, photos: [Photo]) -> List<Warning> {
  claim are_warnings_for(result, photos, terrain)

  var warnings = List<Warning>()
  for photo in photos {
    spot = photo.frame.position
    if not terrain.extent().has(spot) or terrain.has_hole_at(spot) {
      warnings.push(Warning { name: photo.name, hazard: :unknown_ground })
    }

    if terrain.highest_at(spot) is some(ground) and photo.frame.altitude - ground < 30 * meter {
      warnings.push(Warning { name: photo.name, hazard: :low })
    }
  }

  warnings
}
