import random
import ./samples { frame_at, plan_of, square, terrain_of }

// From just west of a 4 by 4 grid, one camera sees ground up to 318 m and the other up to 918 m, at
// least.
fn survey_of(terrain: Terrain) -> Survey {
  Survey.of(terrain, plan_of(square(0, 0, 40), 2, [frame_at(-1, 20, 400), frame_at(-1, 20, 1000)]))
}

// Gives each gap's size, and its worst cell's row and column.
fn gaps_in(heights: [List<Int>]) -> List<(Int, Int, Int)> {
  terrain = terrain_of(heights)
  find(terrain, survey_of(terrain)).map(gap => (gap.cells, gap.worst.row, gap.worst.column))
}

test "cells that meet at a corner are one gap, and the largest gap is first" {
  expect gaps_in([[500, 0, 0, 0], [0, 0, 0, 500], [0, 0, 600, 0], [0, 500, 0, 0]])
    == [(3, 2, 2), (1, 0, 0)]
}

test "the worst cell has the fewest photographs, even if another is higher" {
  expect gaps_in([[930, 0, 0, 0], [0, 950, 0, 0], [0, 0, 0, 0], [0, 0, 0, 0]]) == [(2, 0, 0)]
}

test "holes are kept apart from the thin ground beside them" {
  expect gaps_in([[-9999, -9999, 500, 0], [0, 0, 0, 0], [0, 0, 0, 0], [0, 0, 0, 0]])
    == [(2, 0, 0), (1, 0, 2)]
}

table Ground | height: Int {
  low        | 0
  high       | 500
  hole       | -9999
}

test "every thin cell is in one gap" (grid: [[Ground; 4]; 4]) {
  terrain = terrain_of(grid.map(row => row.map(ground => ground.height)))
  survey = survey_of(terrain)
  gaps = find(terrain, survey)
  expect gaps.sum(gap => gap.cells) == grid.sum(row => row.count(ground => ground != :low))
  expect gaps.sum(gap => gap.cells) == survey.thin_cells()
  expect gaps.all(gap => grid[gap.worst.row][gap.worst.column] != :low)
  expect gaps.is_empty() == survey.passes()
}

// A slow model. Each thin cell starts with its own label, and takes any lower one from a neighbor
// of its kind until none changes. So the groups come out from north to south.
fn groups_of(terrain: Terrain, survey: Survey) -> List<List<CellIndex>> {
  cells = List
    .filled_by(16, at => CellIndex { row: at / 4, column: at % 4 })
    .filter(cell => survey.is_thin(cell.row, cell.column))
  is_hole = cells.map(cell => terrain.heights[cell.row][cell.column] is none)
  var labels = List.filled_by(cells.size, i => i)
  for _ in cells {
    for i, a in cells {
      for j, b in cells {
        touches = (a.row - b.row).abs() <= 1 and (a.column - b.column).abs() <= 1
        if touches and is_hole[i] == is_hole[j] { labels[i] = min(labels[i], labels[j]) }
      }
    }
  }

  var groups = Map<Int, List<CellIndex>>()
  for i, cell in cells { groups.get_or_insert(labels[i], []).push(cell) }
  groups.values()
}

test "each gap is one touching group, named by its worst cell" (seed: u64) {
  var rng = random.new(seed)
  choices = [0, 0, 0, 0, 0, 500, 600, 930, 950, 990, -9999]
  heights = List.filled_by(4, _ => List.filled_by(4, _ => choices[rng.below(choices.size)]))
  terrain = terrain_of(heights)
  survey = survey_of(terrain)
  gaps = find(terrain, survey)
  groups = groups_of(terrain, survey).sorted_by(group => -group.size)
  expect gaps.map(gap => gap.cells) == groups.map(group => group.size)

  for i, gap in gaps {
    (row, column) = (gap.worst.row, gap.worst.column)
    expect groups[i].has(gap.worst)
    for other in groups[i] {
      (own_count, other_count) =
        (survey.counts[row][column], survey.counts[other.row][other.column])
      expect own_count <= other_count
      if own_count == other_count {
        expect heights[row][column] >= heights[other.row][other.column]
      }
    }
  }
}
