// Groups the thinly covered cells into gaps.
import ./survey { Survey }
import ./terrain { Terrain }

// Thin cells that touch, at a side or a corner. Those with no height make gaps of their own, as
// they need more elevations and not more photographs.
pub data Gap {
  cells: Int,
  // The cell with the fewest photographs, and of those the highest.
  worst: Place,
}

pub data Place { row: Int, column: Int }

// The largest gap comes first. Those of one size go from north to south.
pub fn find(terrain: Terrain, survey: Survey) -> List<Gap> {
  var is_waiting = List.filled_by(terrain.rows(), row => {
    List.filled_by(terrain.columns, column => survey.is_thin(row, column))
  })

  var gaps = List<Gap>()
  for row in 0..terrain.rows() {
    for column in 0..terrain.columns {
      if is_waiting[row][column] {
        gaps.push(take_gap(edit is_waiting, terrain, survey, Place { row, column }))
      }
    }
  }

  gaps.sort_by(gap => -gap.cells)
  gaps
}

fn take_gap(
  edit is_waiting: List<List<Bool>>,
  terrain: Terrain,
  survey: Survey,
  start: Place,
) -> Gap {
  is_hole = terrain.heights[start.row][start.column] is none
  var gap = Gap { cells: 0, worst: start }, queue = Deque<Place>()
  is_waiting[start.row][start.column] = false
  queue.push_back(start)
  while queue.pop_front() is some(place) {
    gap.cells += 1
    if not is_hole and is_worse(terrain, survey, place, gap.worst) { gap.worst = place }

    for row in max(place.row - 1, 0)..min(place.row + 2, terrain.rows()) {
      for column in max(place.column - 1, 0)..min(place.column + 2, terrain.columns) {
        if is_waiting[row][column] and (terrain.heights[row][column] is none) == is_hole {
          is_waiting[row][column] = false
          queue.push_back(Place { row, column })
        }
      }
    }
  }

  gap
}

fn is_worse(terrain: Terrain, survey: Survey, place: Place, other: Place) -> Bool {
  rank(terrain, survey, place) < rank(terrain, survey, other)
}

fn rank(terrain: Terrain, survey: Survey, place: Place) -> (Int, Int) {
  height = terrain.heights[place.row][place.column] else panic("holes aren't ranked")
  (survey.counts[place.row][place.column], -height)
}
