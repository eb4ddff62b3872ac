// Groups the thinly covered cells into gaps.
import ./survey { Survey }
import ./terrain { Terrain }

// Thin cells that touch, at a side or a corner. Those with no height make gaps of their own, as
// they need more elevations and not more photographs.
pub data Gap {
  cells: Int,
  // The cell with the fewest photographs, and of those the highest.
  worst: CellIndex,
}

// Where a cell is in the terrain's grid.
pub data CellIndex { row: Int, column: Int }

// The largest gap comes first. Those of one size go from north to south.
pub fn find(terrain: Terrain, survey: Survey) -> List<Gap> {
  proved require terrain.fits(survey.inside)

  // **The gaps add up to the thin cells,** so none is lost or counted twice.
  claim result.sum(gap => gap.cells) == survey.cells_lacking()

  var is_waiting = List.filled_by(terrain.rows(), row => {
    List.filled_by(terrain.columns, column => survey.is_thin(row, column))
  })

  var gaps = List<Gap>()
  prove every row in 0..terrain.rows() { is_waiting[row].count_of(true) == survey.lacking_in(row) }
  prove waiting(is_waiting) == survey.cells_lacking()
  for row in 0..terrain.rows() {
    invariant terrain.fits(is_waiting)
    invariant gaps.sum(gap => gap.cells) + waiting(is_waiting) == survey.cells_lacking()
    invariant every r in 0..row, c in 0..terrain.columns { not is_waiting[r][c] }

    for column in 0..terrain.columns {
      invariant terrain.fits(is_waiting)
      invariant gaps.sum(gap => gap.cells) + waiting(is_waiting) == survey.cells_lacking()
      invariant every r in 0..row, c in 0..terrain.columns { not is_waiting[r][c] }
      invariant every c in 0..column { not is_waiting[row][c] }

      if is_waiting[row][column] {
        gaps.push(take_gap(edit is_waiting, terrain, survey, CellIndex { row, column }))
      }
    }
  }

  prove every cells in is_waiting { cells.count_of(true) == 0 }
  gaps.sort_by(gap => -gap.cells)
  gaps
}

spec fn waiting(is_waiting: [List<Bool>]) -> Int { is_waiting.sum(row => row.count_of(true)) }

fn take_gap(
  edit is_waiting: List<List<Bool>>,
  terrain: Terrain,
  survey: Survey,
  start: CellIndex,
) -> Gap {
  proved require terrain.fits(is_waiting)
  proved require 0 <= start.row < terrain.rows(), 0 <= start.column < terrain.columns
  proved require is_waiting[start.row][start.column]

  claim terrain.fits(is_waiting) and not is_waiting[start.row][start.column]
  claim result.cells + waiting(is_waiting) == waiting(old is_waiting)
  claim every r in 0..terrain.rows(), c in 0..terrain.columns {
    if is_waiting[r][c] { (old is_waiting)[r][c] }
  }

  is_hole = terrain.heights[start.row][start.column] is none
  var gap = Gap { cells: 0, worst: start }, queue = Deque<CellIndex>()
  is_waiting[start.row][start.column] = false
  queue.push_back(start)
  while queue.pop_front() is some(cell) {
    invariant gap.cells + queue.size + waiting(is_waiting) == waiting(old is_waiting)

    gap.cells += 1
    if not is_hole and is_worse(terrain, survey, cell, gap.worst) { gap.worst = cell }

    for row in max(cell.row - 1, 0)..min(cell.row + 2, terrain.rows()) {
      for column in max(cell.column - 1, 0)..min(cell.column + 2, terrain.columns) {
        if is_waiting[row][column] and (terrain.heights[row][column] is none) == is_hole {
          is_waiting[row][column] = false
          queue.push_back(CellIndex { row, column })
        }
      }
    }
  }

  gap
}

fn is_worse(terrain: Terrain, survey: Survey, cell: CellIndex, other: CellIndex) -> Bool {
  rank(terrain, survey, cell) < rank(terrain, survey, other)
}

fn rank(terrain: Terrain, survey: Survey, cell: CellIndex) -> (Int, Int) {
  height = terrain.heights[cell.row][cell.column] else panic("holes aren't ranked")
  (survey.counts[cell.row][cell.column], -height)
}
