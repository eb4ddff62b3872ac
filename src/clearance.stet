// Checks a plan's camera positions against the ground.
import ./frame { Frame }
import ./terrain { Terrain }

// Whether the camera is at or below a cell that it's over. On an edge, it's over all that it
// touches.
pub spec fn is_buried(frame: Frame, terrain: Terrain) -> Bool {
  any row in 0..terrain.rows(), column in 0..terrain.columns {
    cell = terrain.cell(row, column)
    cell.area.has(frame.position) and cell.height is some(ground) and frame.altitude <= ground
  }
}
