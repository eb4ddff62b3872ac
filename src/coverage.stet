// Counts the photographs that contain each cell of the terrain.
import ./frame { Frame }
import ./geometry { Height, max_height }
import ./terrain { Terrain }

// One for each cell, by row and then by column.
pub type Counts = List<List<Int>>

pub fn count_photos(terrain: Terrain, frames: [Frame]) -> Counts {
  claim terrain.fits(result)

  // **A cell's count is the number of listed photographs whose frames contain it.**
  claim every row in 0..terrain.rows(), column in 0..terrain.columns {
    result[row][column] == frames.count(frame => frame.contains(terrain.cell(row, column)))
  }

  lowest = lowest_height(terrain)
  var counts = List.filled(terrain.rows(), List.filled(terrain.columns, 0))
  for frame in frames {
    add_photo(edit counts, terrain, frame, window(terrain, frame, lowest))
  }

  counts
}

// **Adding a photograph never lowers any count,** wherever in the list it goes.
pub proof fn adding_never_lowers(terrain: Terrain, before: [Frame], after: [Frame], at: Int) {
  require 0 <= at < after.size, before == after[..at] + after[at + 1..]

  claim every row in 0..terrain.rows(), column in 0..terrain.columns {
    count_photos(terrain, after)[row][column] >= count_photos(terrain, before)[row][column]
  }
}

spec fn is_floor(lowest: Height, terrain: Terrain) -> Bool {
  every row in terrain.heights, height in row {
    if height is some(known) { lowest <= known }
  }
}

fn lowest_height(terrain: Terrain) -> Height {
  claim is_floor(result, terrain)

  var lowest: Height = max_height
  for row in terrain.heights {
    for height in row {
      if height is some(known) { lowest = min(lowest, known) }
    }
  }

  lowest
}

// The part of the grid that's worth trying for one photograph. The ends aren't included.
data Window { first_row: Int, end_row: Int, first_column: Int, end_column: Int }

spec fn Window.has(self, row: Int, column: Int) -> Bool {
  @first_row <= row < @end_row and @first_column <= column < @end_column
}

fn window(terrain: Terrain, frame: Frame, lowest: Height) -> Window {
  proved require is_floor(lowest, terrain)

  claim every row in 0..terrain.rows(), column in 0..terrain.columns {
    if frame.contains(terrain.cell(row, column)) { result.has(row, column) }
  }

  reach = frame.reach(lowest)
  down = terrain.north - frame.position.north
  across = frame.position.east - terrain.west
  Window {
    first_row: cells_before(down - reach.north, terrain.cell_size, terrain.rows()),
    end_row: cells_before(down + reach.north, terrain.cell_size, terrain.rows()),
    first_column: cells_before(across - reach.east, terrain.cell_size, terrain.columns),
    end_column: cells_before(across + reach.east, terrain.cell_size, terrain.columns),
  }
}

// How many of a line of cells end within `distance` of its start.
fn cells_before(distance: i128, cell_size: Int, cells: Size) -> Int {
  Int((distance / cell_size).clamp(0, cells))
}

fn add_photo(edit counts: Counts, terrain: Terrain, frame: Frame, part: Window) {
  proved require terrain.fits(counts)
  proved require 0 <= part.first_row, part.end_row <= terrain.rows()
  proved require 0 <= part.first_column, part.end_column <= terrain.columns

  claim terrain.fits(counts)
  claim every r in 0..terrain.rows(), c in 0..terrain.columns {
    counts[r][c] == (old counts)[r][c] + Int(part.has(r, c) and frame.contains(terrain.cell(r, c)))
  }

  for row in part.first_row..part.end_row {
    add_to_row(edit counts[row], terrain, row, frame, part)
  }
}

fn add_to_row(edit counts: List<Int>, terrain: Terrain, row: Int, frame: Frame, part: Window) {
  proved require counts.size == terrain.columns, 0 <= row < terrain.rows()
  proved require 0 <= part.first_column, part.end_column <= terrain.columns

  claim counts.size == terrain.columns
  claim every c in 0..terrain.columns {
    counts[c]
      == (old counts)[c]
        + Int(part.first_column <= c < part.end_column and frame.contains(terrain.cell(row, c)))
  }

  for column in part.first_column..part.end_column {
    if frame.contains(terrain.cell(row, column)) { counts[column] += 1 }
  }
}
