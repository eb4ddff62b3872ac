// A grid of ground heights. Row 0 is the northernmost, and column 0 the westernmost.
import ./geometry { Cell, Coordinate, Height, Point, Rectangle, max_coordinate, meter }

pub type CellSize = Int where meter / 1000 <= it <= max_coordinate

pub type Terrain {
  pub readonly west: Coordinate,
  pub readonly north: Coordinate,
  pub readonly cell_size: CellSize,
  pub readonly columns: Size,
  pub readonly heights: List<List<Height?>>,
}
  claim every row in @heights { row.size == @columns }
  claim @west + @columns * @cell_size <= max_coordinate
  claim @north - @heights.size * @cell_size >= -max_coordinate

// Returns none if the rows differ in length, or the grid runs past the largest coordinate.
pub fn Terrain.of(
  west: Coordinate,
  south: Coordinate,
  cell_size: CellSize,
  take heights: List<List<Height?>>,
) -> Terrain? {
  claim if result is some(terrain) {
    terrain.heights == heights
      and terrain.cell_size == cell_size
      and terrain.west == west
      and terrain.north == south + heights.size * cell_size
  }

  columns = (try heights.first()).size
  if heights.any(row => row.size != columns) { return none }
  east = west + i128(columns) * cell_size
  north = south + i128(heights.size) * cell_size
  if east > max_coordinate or north > max_coordinate { return none }
  Terrain { west, north: Int(north), cell_size, columns, heights }
}

pub fn Terrain.rows(self) -> Size { @heights.size }

// Whether the grid has one value for each cell.
pub spec fn Terrain.fits<T: Exact>(self, grid: [List<T>]) -> Bool {
  grid.size == @rows() and every row in grid { row.size == @columns }
}

// The row and the column that a spot is in. They're out of range if it's off the grid.
pub spec fn Terrain.row_at(self, spot: Point) -> Int {
  (@north - 1 - spot.north).floor_div(@cell_size)
}

pub spec fn Terrain.column_at(self, spot: Point) -> Int {
  (spot.east - @west).floor_div(@cell_size)
}

// It's none off the grid, and in a hole.
pub spec fn Terrain.height_at(self, spot: Point) -> Height? {
  row = try @heights.get(@row_at(spot))
  try row.get(@column_at(spot))
}

// The cells leave no cracks between them, and each has the height of the ground that it lies on.
pub proof fn has_a_cell_for(terrain: Terrain, spot: Point) {
  require terrain.extent().owns(spot)

  spec (row, column) = (terrain.row_at(spot), terrain.column_at(spot))
  claim 0 <= row < terrain.rows() and 0 <= column < terrain.columns
  claim terrain.cell(row, column).area.owns(spot)
  claim terrain.cell(row, column).height == terrain.height_at(spot)
}

pub fn Terrain.extent(self) -> Rectangle {
  Rectangle {
    west: @west,
    east: @west + @columns * @cell_size,
    south: @north - @rows() * @cell_size,
    north: @north,
  }
}

pub fn Terrain.cell(self, row: Int, column: Int) -> Cell {
  require 0 <= row < @rows(), 0 <= column < @columns

  west = @west + column * @cell_size
  north = @north - row * @cell_size
  Cell {
    area: Rectangle { west, east: west + @cell_size, south: north - @cell_size, north },
    height: @heights[row][column],
  }
}
