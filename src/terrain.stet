// A grid of ground heights. Row 0 is the northernmost, and column 0 the westernmost.
import ./geometry { Cell, Coordinate, Height, Point, Rectangle }

// The lines between the cells are listed, since a cell's size needn't be a whole number of
// micrometers. They include the outer edges, and go in the order of the columns and the rows.
pub type Terrain {
  pub readonly eastings: List<Coordinate>,
  pub readonly northings: List<Coordinate>,
  pub readonly columns: Size,
  pub readonly heights: List<List<Height?>>,
}
  claim @columns > 0 and @heights.size > 0
  claim every row in @heights { row.size == @columns }
  claim @eastings.size == @columns + 1 and is_spaced(@eastings, 1)
  claim @northings.size == @heights.size + 1 and is_spaced(@northings, -1)

// Whether the lines go in this direction, with room for a center between any two.
spec fn is_spaced(lines: [Coordinate], direction: Int) -> Bool {
  every i in 0..lines.size, j in i + 1..lines.size { direction * (lines[j] - lines[i]) >= 2 }
}

// Returns none unless the lines are in order, and there's one height for each cell between them.
pub fn Terrain.of(
  take eastings: List<Coordinate>,
  take northings: List<Coordinate>,
  take heights: List<List<Height?>>,
) -> Terrain? {
  claim if result is some(terrain) {
    terrain.heights == heights and terrain.eastings == eastings and terrain.northings == northings
  }

  columns = (try heights.first()).size
  if columns == 0 or heights.any(row => row.size != columns) { return none }
  if eastings.size != columns + 1 or northings.size != heights.size + 1 { return none }
  if any i in 1..eastings.size { eastings[i] - eastings[i - 1] < 2 } { return none }
  if any i in 1..northings.size { northings[i - 1] - northings[i] < 2 } { return none }
  Terrain { eastings, northings, columns, heights }
}

pub fn Terrain.rows(self) -> Size { @heights.size }

// Whether the grid has one value for each cell.
pub spec fn Terrain.fits<T: Exact>(self, grid: [List<T>]) -> Bool {
  grid.size == @rows() and every row in grid { row.size == @columns }
}

// The row and the column that a spot is in. They're out of range if it's off the grid.
pub spec fn Terrain.row_at(self, spot: Point) -> Int {
  (@northings.find_where(north => north <= spot.north) else @northings.size) - 1
}

pub spec fn Terrain.column_at(self, spot: Point) -> Int {
  (@eastings.find_where(east => east > spot.east) else @eastings.size) - 1
}

// It's none off the grid, and in a hole.
pub spec fn Terrain.height_at(self, spot: Point) -> Height? {
  row = try @heights.get(@row_at(spot))
  try row.get(@column_at(spot))
}

// The cells leave no cracks between them, and each has the height of the ground that it lies on.
pub proof fn has_a_cell_for(terrain: Terrain, spot: Point) {
  require terrain.extent().owns(spot)

  spec (row, column) = (terrain.row_at(spot), terrain.column_at(spot))
  claim 0 <= row < terrain.rows() and 0 <= column < terrain.columns
  claim terrain.cell(row, column).area.owns(spot)
  claim terrain.cell(row, column).height == terrain.height_at(spot)
}

pub fn Terrain.extent(self) -> Rectangle {
  Rectangle {
    west: @eastings[0],
    east: @eastings[@columns],
    south: @northings[@rows()],
    north: @northings[0],
  }
}

// To within a micrometer, which is near enough for drawing.
pub fn Terrain.cell_size(self) -> Int { (@eastings[@columns] - @eastings[0]) / @columns }

pub fn Terrain.cell(self, row: Int, column: Int) -> Cell {
  require 0 <= row < @rows(), 0 <= column < @columns

  Cell {
    area: Rectangle {
      west: @eastings[column],
      east: @eastings[column + 1],
      south: @northings[row + 1],
      north: @northings[row],
    },
    height: @heights[row][column],
  }
}

// The height of the highest cell that has the spot in it or on its edge. It's none if they're all
// holes, or the spot is off the grid.
pub fn Terrain.highest_at(self, spot: Point) -> Height? {
  claim every row in 0..@rows(), column in 0..@columns {
    cell = @cell(row, column)
    if cell.area.has(spot) and cell.height is some(known) {
      result is some(highest) and known <= highest
    }
  }

  claim if result is not none {
    any row in 0..@rows(), column in 0..@columns {
      @cell(row, column).area.has(spot) and @cell(row, column).height == result
    }
  }

  (first_row, end_row) = @rows_at(spot)
  (first_column, end_column) = @columns_at(spot)
  var highest: Height? = none
  for row in first_row..end_row {
    for column in first_column..end_column {
      if @heights[row][column] is some(known) { highest = max(highest else known, known) }
    }
  }

  highest
}

// Whether the spot is in a hole, or on the edge of one.
pub fn Terrain.has_hole_at(self, spot: Point) -> Bool {
  claim result == any row in 0..@rows(), column in 0..@columns {
    @cell(row, column).area.has(spot) and @cell(row, column).height is none
  }

  (first_row, end_row) = @rows_at(spot)
  (first_column, end_column) = @columns_at(spot)
  any row in first_row..end_row, column in first_column..end_column {
    @heights[row][column] is none
  }
}

// The range of rows that have the spot in them or on their edge. Its end isn't included.
fn Terrain.rows_at(self, spot: Point) -> (Size, Size) {
  (
    @northings[1..].partition_point(south => south > spot.north),
    @northings[..@rows()].partition_point(north => north >= spot.north),
  )
}

fn Terrain.columns_at(self, spot: Point) -> (Size, Size) {
  (
    @eastings[1..].partition_point(east => east < spot.east),
    @eastings[..@columns].partition_point(west => west <= spot.east),
  )
}
