import ./samples { frame_at, plan_of, square, terrain_of }

// Over a 4 by 4 grid, one camera sees ground up to 320 m and the other up to 920 m, at least.
fn survey_of(terrain: Terrain) -> Survey {
  Survey.of(terrain, plan_of(square(0, 0, 40), 2, [frame_at(20, 20, 400), frame_at(20, 20, 1000)]))
}

// Gives each gap's size, and its worst cell's row and column.
fn gaps_in(heights: [List<Int>]) -> List<(Int, Int, Int)> {
  terrain = terrain_of(heights)
  find(terrain, survey_of(terrain)).map(gap => (gap.cells, gap.worst.row, gap.worst.column))
}

test "cells that meet at a corner are one gap, and the largest gap is first" {
  expect gaps_in([[500, 0, 0, 0], [0, 0, 0, 500], [0, 0, 600, 0], [0, 500, 0, 0]])
    == [(3, 2, 2), (1, 0, 0)]
}

test "the worst cell has the fewest photographs, even if another is higher" {
  expect gaps_in([[930, 0, 0, 0], [0, 950, 0, 0], [0, 0, 0, 0], [0, 0, 0, 0]]) == [(2, 0, 0)]
}

test "holes are kept apart from the thin ground beside them" {
  expect gaps_in([[-9999, -9999, 500, 0], [0, 0, 0, 0], [0, 0, 0, 0], [0, 0, 0, 0]])
    == [(2, 0, 0), (1, 0, 2)]
}

table Ground | height: Int {
  low        | 0
  high       | 500
  hole       | -9999
}

test "every thin cell is in one gap" (grid: [[Ground; 4]; 4]) {
  terrain = terrain_of(grid.map(row => row.map(ground => ground.height)))
  survey = survey_of(terrain)
  gaps = find(terrain, survey)
  expect gaps.sum(gap => gap.cells) == grid.sum(row => row.count(ground => ground != :low))
  expect gaps.sum(gap => gap.cells) == survey.thin_cells()
  expect gaps.all(gap => grid[gap.worst.row][gap.worst.column] != :low)
  expect gaps.is_empty() == survey.passes()
}
