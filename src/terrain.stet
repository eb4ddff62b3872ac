// A grid of ground heights. Row 0 is the northernmost, and column 0 the westernmost.
import ./geometry { Cell, Coordinate, Height, Rectangle, max_coordinate, meter }

pub type CellSize = Int where meter / 1000 <= it <= max_coordinate

pub type Terrain {
  pub readonly west: Coordinate,
  pub readonly north: Coordinate,
  pub readonly cell_size: CellSize,
  pub readonly columns: Size,
  pub readonly heights: List<List<Height?>>,
}
  claim every row in @heights { row.size == @columns }
  claim @west + @columns * @cell_size <= max_coordinate
  claim @north - @heights.size * @cell_size >= -max_coordinate

// Returns none if the rows differ in length, or the grid runs past the largest coordinate.
pub fn Terrain.of(
  west: Coordinate,
  south: Coordinate,
  cell_size: CellSize,
  take heights: List<List<Height?>>,
) -> Terrain? {
  columns = (try heights.first()).size
  if heights.any(row => row.size != columns) { return none }
  east = west + i128(columns) * cell_size
  north = south + i128(heights.size) * cell_size
  if east > max_coordinate or north > max_coordinate { return none }
  Terrain { west, north: Int(north), cell_size, columns, heights }
}

pub fn Terrain.rows(self) -> Size { @heights.size }

// Whether the grid has one value for each cell.
pub spec fn Terrain.fits<T: Exact>(self, grid: [List<T>]) -> Bool {
  grid.size == @rows() and every row in grid { row.size == @columns }
}

pub fn Terrain.extent(self) -> Rectangle {
  Rectangle {
    west: @west,
    east: @west + @columns * @cell_size,
    south: @north - @rows() * @cell_size,
    north: @north,
  }
}

pub fn Terrain.cell(self, row: Int, column: Int) -> Cell {
  require 0 <= row < @rows(), 0 <= column < @columns

  west = @west + column * @cell_size
  north = @north - row * @cell_size
  Cell {
    area: Rectangle { west, east: west + @cell_size, south: north - @cell_size, north },
    height: @heights[row][column],
  }
}
