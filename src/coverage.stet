// Counts the photographs that contain each cell of the terrain.
import ./frame { Frame }
import ./geometry { Height, Rectangle, max_height }
import ./terrain { Terrain }

// One for each cell, by row and then by column.
pub type Counts = List<List<Int>>

pub fn count_photos(terrain: Terrain, frames: [Frame]) -> Counts {
  claim terrain.fits(result)

  // **A cell's count is the number of listed photographs whose frames contain it.**
  claim every row in 0..terrain.rows(), column in 0..terrain.columns {
    result[row][column] == frames.count(frame => frame.contains(terrain.cell(row, column)))
  }

  var counts = List.filled(terrain.rows(), List.filled(terrain.columns, 0))
  whole = Block {
    first_row: 0,
    end_row: terrain.rows(),
    first_column: 0,
    end_column: terrain.columns,
  }

  count_in(edit counts, terrain, frames, whole)
  counts
}

// **Adding a photograph never lowers any count,** wherever in the list it goes.
pub proof fn adding_never_lowers(terrain: Terrain, before: [Frame], after: [Frame], at: Int) {
  require 0 <= at < after.size, before == after[..at] + after[at + 1..]

  claim every row in 0..terrain.rows(), column in 0..terrain.columns {
    count_photos(terrain, after)[row][column] >= count_photos(terrain, before)[row][column]
  }
}

// A part of the grid. The ends aren't included.
data Block { first_row: Size, end_row: Size, first_column: Size, end_column: Size }
  where first_row < end_row and first_column < end_column

// Splitting a block this small would cost more than it saves.
const small_block_side = 16

spec fn Block.has(self, row: Int, column: Int) -> Bool {
  @first_row <= row < @end_row and @first_column <= column < @end_column
}

spec fn Block.is_on(self, terrain: Terrain) -> Bool {
  @end_row <= terrain.rows() and @end_column <= terrain.columns
}

// Cuts across the longer side. It's none if the block is small.
fn Block.halves(self) -> (Block, Block)? {
  (rows, columns) = (@end_row - @first_row, @end_column - @first_column)
  if max(rows, columns) <= small_block_side { return none }
  if rows > columns {
    middle = @first_row + rows / 2
    (Block { ..self, end_row: middle }, Block { ..self, first_row: middle })
  } else {
    middle = @first_column + columns / 2
    (Block { ..self, end_column: middle }, Block { ..self, first_column: middle })
  }
}

// A frame reaches farthest over the lowest ground. Asking that of ever smaller blocks keeps a
// valley from slowing the count on the heights around it.
fn count_in(edit counts: Counts, terrain: Terrain, frames: [Frame], block: Block) {
  proved require terrain.fits(counts), block.is_on(terrain)

  claim terrain.fits(counts)
  claim every r in 0..terrain.rows(), c in 0..terrain.columns {
    counts[r][c]
      == (old counts)[r][c]
        + if block.has(r, c) {
          frames.count(frame => frame.contains(terrain.cell(r, c)))
        } else {
          0
        }
  }

  near = frames_near(terrain, frames, block)
  if block.halves() is some((one, other)) {
    count_in(edit counts, terrain, near, one)
    count_in(edit counts, terrain, near, other)
  } else {
    for at, frame in near {
      invariant terrain.fits(counts)
      invariant every r in 0..terrain.rows(), c in 0..terrain.columns {
        seen = near[..at].count(each => each.contains(terrain.cell(r, c)))
        counts[r][c] == (old counts)[r][c] + if block.has(r, c) { seen } else { 0 }
      }

      add_photo(edit counts, terrain, frame, block)
    }
  }
}

fn add_photo(edit counts: Counts, terrain: Terrain, frame: Frame, part: Block) {
  proved require terrain.fits(counts), part.is_on(terrain)

  claim terrain.fits(counts)
  claim every r in 0..terrain.rows(), c in 0..terrain.columns {
    counts[r][c] == (old counts)[r][c] + Int(part.has(r, c) and frame.contains(terrain.cell(r, c)))
  }

  for row in part.first_row..part.end_row {
    add_to_row(edit counts[row], terrain, row, frame, part)
  }
}

fn add_to_row(edit counts: List<Int>, terrain: Terrain, row: Int, frame: Frame, part: Block) {
  proved require counts.size == terrain.columns, 0 <= row < terrain.rows(), part.is_on(terrain)

  claim counts.size == terrain.columns
  claim every c in 0..terrain.columns {
    counts[c]
      == (old counts)[c]
        + Int(part.first_column <= c < part.end_column and frame.contains(terrain.cell(row, c)))
  }

  for column in part.first_column..part.end_column {
    if frame.contains(terrain.cell(row, column)) { counts[column] += 1 }
  }
}

// Leaves out frames that are too far away to contain any of the block's cells.
fn frames_near(terrain: Terrain, frames: [Frame], block: Block) -> List<Frame> {
  proved require block.is_on(terrain)

  claim every row in block.first_row..block.end_row, column in block.first_column..block.end_column {
    cell = terrain.cell(row, column)
    result.count(frame => frame.contains(cell)) == frames.count(frame => frame.contains(cell))
  }

  lowest = lowest_height(terrain, block)
  northwest = terrain.cell(block.first_row, block.first_column).area
  southeast = terrain.cell(block.end_row - 1, block.end_column - 1).area
  area = Rectangle { ..northwest, east: southeast.east, south: southeast.south }
  frames.filter(frame => frame.may_show(area, lowest))
}

fn lowest_height(terrain: Terrain, block: Block) -> Height {
  proved require block.is_on(terrain)

  claim every row in block.first_row..block.end_row, column in block.first_column..block.end_column {
    if terrain.heights[row][column] is some(known) { result <= known }
  }

  var lowest: Height = max_height
  for row in block.first_row..block.end_row {
    for column in block.first_column..block.end_column {
      if terrain.heights[row][column] is some(known) { lowest = min(lowest, known) }
    }
  }

  lowest
}
