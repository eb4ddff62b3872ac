// Draws a survey as text, with north at the top. Each square is two characters wide, which makes it
// about square in a terminal: one for its coverage, and one for a gap's letter.
import ./gap_list { letter }
import ./gaps { CellIndex, Gap }
import ./geometry { Point }
import ./plan { Plan }
import ./sides
import ./survey { Survey }
import ./terrain { Terrain }
import ./wording { meters }

pub type MapSize = Int where it >= 1

// Where a square is on the map, counting from its top left.
data Square { row: Int, column: Int }

// The part of the grid that's drawn. A square is `step` cells on a side.
data Layout { corner: CellIndex, rows: Int, columns: Int, step: Int }

spec fn Layout.puts(self, row: Int, column: Int, square: Square) -> Bool {
  square.row * @step <= row - @corner.row < (square.row + 1) * @step
    and square.column * @step <= column - @corner.column < (square.column + 1) * @step
}

// Draws the cells inside the boundary, with at most `size` squares on a side.
pub fn draw(terrain: Terrain, plan: Plan, survey: Survey, gaps: [Gap], size: MapSize) -> Text {
  proved require terrain.fits(survey.inside)

  layout = Layout.around(survey, size)
  labels = labels_for(terrain, plan, gaps, layout)
  var text = ""
  for row in 0..layout.rows {
    var line = ""
    for column in 0..layout.columns {
      line.push_char(symbol(terrain, survey, layout, Square { row, column }))
      line.push_char(labels.get(Square { row, column }) else ' ')
    }

    text.add("{line.trim_end()}\n")
  }

  corner = terrain.cell(layout.corner.row, layout.corner.column).area
  """
    {text}
    North is up. Squares are {meters(layout.step * terrain.cell_size())} m, and the top left corner is east {meters(corner.west)}, north {meters(corner.north)}.
    . covered   0-9 too few photographs (+ is 10 or more)   ? no height
    A a gap's worst cell   a the cameras on either side of it

    """
}

fn Layout.around(survey: Survey, size: MapSize) -> Layout {
  // **No cell inside the boundary is off the map.**
  claim every row in 0..survey.inside.size, column in 0..survey.inside[row].size {
    if survey.inside[row][column] {
      0 <= row - result.corner.row < result.rows * result.step
        and 0 <= column - result.corner.column < result.columns * result.step
    }
  }

  var top = Int.max_value(), left = Int.max_value(), bottom = 0, right = 0
  for row, cells in survey.inside {
    invariant every r in 0..row, c in 0..survey.inside[r].size {
      if survey.inside[r][c] { top <= r < bottom and left <= c < right }
    }

    first = cells.find(true) else continue
    last = cells.find_last_where(is_inside => is_inside) else panic("the row has a first")
    top = min(top, row)
    bottom = row + 1
    left = min(left, first)
    right = max(right, last + 1)
  }

  step = max(bottom - top, right - left).ceil_div(size)
  Layout {
    corner: CellIndex { row: top, column: left },
    rows: (bottom - top).ceil_div(step),
    columns: (right - left).ceil_div(step),
    step,
  }
}

// A square shows its worst cell, so that shrinking the map never hides a gap.
fn symbol(terrain: Terrain, survey: Survey, layout: Layout, square: Square) -> Char {
  proved require terrain.fits(survey.inside)

  // **A square with a thin cell is never drawn as covered, or left blank.**
  claim every row in 0..terrain.rows(), column in 0..terrain.columns {
    if layout.puts(row, column, square) and survey.is_thin(row, column) {
      result != '.' and result != ' '
    }
  }

  top = layout.corner.row + square.row * layout.step
  left = layout.corner.column + square.column * layout.step
  var fewest: Int? = none
  for row in top..min(top + layout.step, terrain.rows()) {
    for column in left..min(left + layout.step, terrain.columns) {
      if not survey.inside[row][column] { continue }
      if terrain.heights[row][column] is none { return '?' }
      count = survey.counts[row][column]
      fewest = min(fewest else count, count)
    }
  }

  count = fewest else return ' '
  if count >= survey.required_photos { return '.' }
  Char("0123456789".get(count) else '+')
}

// Where letters compete for a square, a gap's comes before a camera's, and then the larger gap's.
fn labels_for(terrain: Terrain, plan: Plan, gaps: [Gap], layout: Layout) -> Map<Square, Char> {
  var worst_cells = List<(CellIndex, Char)>(), cameras = List<(CellIndex, Char)>()
  for index, gap in gaps {
    label = letter(index) else break
    worst_cells.push((gap.worst, label))

    cell = terrain.cell(gap.worst.row, gap.worst.column)
    height = cell.height else continue
    for miss in sides.either_side(plan.photos, cell.area, height) {
      cameras.push((cell_under(terrain, miss.camera), label.lower_ascii()))
    }
  }

  var labels = Map<Square, Char>()
  for (cell, label) in worst_cells + cameras {
    square = Square {
      row: (cell.row - layout.corner.row).floor_div(layout.step),
      column: (cell.column - layout.corner.column).floor_div(layout.step),
    }

    if not labels.has(square) { labels[square] = label }
  }

  labels
}

// The cell may be off the grid.
fn cell_under(terrain: Terrain, point: Point) -> CellIndex {
  CellIndex {
    row: (terrain.extent().north - point.north).floor_div(terrain.cell_size()),
    column: (point.east - terrain.extent().west).floor_div(terrain.cell_size()),
  }
}
