// Finds the cells that are inside a survey's boundary.
import ./geometry { Point, Rectangle }
import ./terrain { Terrain }

// A polygon, listed in either direction. The last corner is joined to the first.
pub data Boundary { corners: List<Point> }

data Edge { from: Point, to: Point }

fn Boundary.edges(self) -> List<Edge> {
  List.filled_by(@corners.size, i => Edge {
    from: @corners[i],
    to: @corners[(i + 1) % @corners.size],
  })
}

// Whether any of the area is inside the boundary.
pub spec fn Boundary.includes(self, area: Rectangle) -> Bool {
  @edges().any(edge => edge.cuts(area)) or @edges().sum(edge => edge.winding(area.center())) != 0
}

// Says whether each cell is inside the boundary, by row and then by column.
pub fn Boundary.cells_inside(self, terrain: Terrain) -> List<List<Bool>> {
  claim terrain.fits(result)
  claim every row in 0..terrain.rows(), column in 0..terrain.columns {
    result[row][column] == @includes(terrain.cell(row, column).area)
  }

  edges = @edges()
  List.filled_by(terrain.rows(), row => row_inside(edges, terrain, row))
}

fn row_inside(edges: [Edge], terrain: Terrain, row: Int) -> List<Bool> {
  // An outline may have thousands of edges, but few of them reach any one row.
  north = terrain.north - row * terrain.cell_size
  near = edges.filter(edge => edge.spans(north - terrain.cell_size, north))
  List.filled_by(terrain.columns, column => {
    area = terrain.cell(row, column).area
    near.any(edge => edge.cuts(area)) or near.sum(edge => edge.winding(area.center())) != 0
  })
}

// Whether some of the edge lies strictly between these two northings.
fn Edge.spans(self, south: Int, north: Int) -> Bool {
  min(@from.north, @to.north) < north and max(@from.north, @to.north) > south
}

// Whether the edge passes through the area. Running along its side doesn't count.
fn Edge.cuts(self, area: Rectangle) -> Bool {
  @spans(area.south, area.north)
    and min(@from.east, @to.east) < area.east
    and max(@from.east, @to.east) > area.west
    and area.corners().any(corner => @side(corner) > 0)
    and area.corners().any(corner => @side(corner) < 0)
}

// 1 or -1 if the edge goes north or south across a ray that runs east from the point. These add up
// to the number of times that the boundary goes around the point.
fn Edge.winding(self, point: Point) -> Int {
  if @from.north <= point.north < @to.north and @side(point) > 0 { return 1 }
  if @to.north <= point.north < @from.north and @side(point) < 0 { return -1 }
  0
}

// Positive on the left of the edge, and negative on its right.
fn Edge.side(self, point: Point) -> i128 {
  i128(@to.east - @from.east) * (point.north - @from.north)
    - i128(@to.north - @from.north) * (point.east - @from.east)
}
