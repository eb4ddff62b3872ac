// Finds the cells that are inside a survey's boundary.
import ./edges { Edge, cancel_retraced }
import ./geometry { Point, Rectangle }
import ./terrain { Terrain }

// A polygon, listed in either direction. The last corner is joined to the first.
pub data Boundary { corners: List<Point> }

// Where the outline doubles back it encloses nothing, so those stretches are left out.
fn Boundary.edges(self) -> List<Edge> {
  cancel_retraced(List.filled_by(@corners.size, i => Edge {
    from: @corners[i],
    to: @corners[(i + 1) % @corners.size],
  }))
}

// Whether any of the area is inside the boundary.
pub spec fn Boundary.includes(self, area: Rectangle) -> Bool { takes_in(@edges(), area) }

spec fn takes_in(edges: [Edge], area: Rectangle) -> Bool {
  edges.any(edge => edge.cuts(area)) or edges.sum(edge => edge.winding(area.center())) != 0
}

// Says whether each cell is inside the boundary, by row and then by column.
pub fn Boundary.cells_inside(self, terrain: Terrain) -> List<List<Bool>> {
  claim terrain.fits(result)
  claim every row in 0..terrain.rows(), column in 0..terrain.columns {
    result[row][column] == @includes(terrain.cell(row, column).area)
  }

  edges = @edges()
  List.filled_by(terrain.rows(), row => row_inside(edges, terrain, row))
}

fn row_inside(edges: [Edge], terrain: Terrain, row: Int) -> List<Bool> {
  proved require 0 <= row < terrain.rows()

  claim result.size == terrain.columns
  claim every column in 0..terrain.columns {
    result[column] == takes_in(edges, terrain.cell(row, column).area)
  }

  // An outline may have thousands of edges, but few of them reach any one row.
  north = terrain.north - row * terrain.cell_size
  near = edges.filter(edge => edge.spans(north - terrain.cell_size, north))
  List.filled_by(terrain.columns, column => {
    area = terrain.cell(row, column).area
    near.any(edge => edge.cuts(area)) or near.sum(edge => edge.winding(area.center())) != 0
  })
}
