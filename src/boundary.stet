// Finds the cells that are inside a survey's boundary.
part proofs/boundary

import ./edges { Edge, cancel_retraced, is_closed, times_around, times_into }
import ./geometry { Point, Rectangle }
import ./terrain { Terrain }

// A polygon, listed in either direction. The last corner is joined to the first.
pub data Boundary { corners: List<Point> }

// Whether the spot is inside the boundary. This is the definition, and uses none of the code below.
pub spec fn Boundary.surrounds(self, spot: Point) -> Bool { times_around(@outline(), spot) != 0 }

spec fn Boundary.outline(self) -> [Edge] {
  range_list(0, @corners.size).map(i => Edge {
    from: @corners[i],
    to: @corners[if i + 1 < @corners.size { i + 1 } else { 0 }],
  })
}

// Where the outline doubles back it encloses nothing, so those stretches are left out.
fn Boundary.edges(self) -> List<Edge> {
  claim is_closed(result)
  claim every spot: Point { (times_around(result, spot) != 0) == @surrounds(spot) }

  traced = List.filled_by(@corners.size, i => Edge {
    from: @corners[i],
    to: @corners[(i + 1) % @corners.size],
  })

  proof outline_is_closed(self)
  cancel_retraced(traced)
}

// The plain way to tell whether any of the area is inside the boundary.
pub spec fn Boundary.includes(self, area: Rectangle) -> Bool { takes_in(@edges(), area) }

spec fn takes_in(edges: [Edge], area: Rectangle) -> Bool {
  edges.any(edge => edge.cuts(area)) or edges.sum(edge => edge.winding(area.center())) != 0
}

// Says whether each cell is inside the boundary, by row and then by column.
pub fn Boundary.cells_inside(self, terrain: Terrain) -> List<List<Bool>> {
  claim terrain.fits(result)
  claim every row in 0..terrain.rows(), column in 0..terrain.columns {
    result[row][column] == @includes(terrain.cell(row, column).area)
  }

  // **No spot inside the boundary is in a cell that's left out.**
  claim every row in 0..terrain.rows(), column in 0..terrain.columns, spot: Point {
    if terrain.cell(row, column).area.owns(spot) and @surrounds(spot) { result[row][column] }
  }

  edges = @edges()
  prove every area: Rectangle, spot: Point {
    if area.owns(spot) and area.owns(area.center()) and @surrounds(spot) { takes_in(edges, area) }
  } by {
    center_decides(edges, area, spot)
  }

  List.filled_by(terrain.rows(), row => row_inside(edges, terrain, row))
}

fn row_inside(edges: [Edge], terrain: Terrain, row: Int) -> List<Bool> {
  proved require 0 <= row < terrain.rows()

  claim result.size == terrain.columns
  claim every column in 0..terrain.columns {
    result[column] == takes_in(edges, terrain.cell(row, column).area)
  }

  // An outline may have thousands of edges, but few of them reach any one row.
  near = edges.filter(edge => edge.spans(terrain.northings[row + 1], terrain.northings[row]))
  List.filled_by(terrain.columns, column => {
    area = terrain.cell(row, column).area
    near.any(edge => edge.cuts(area)) or near.sum(edge => edge.winding(area.center())) != 0
  })
}
