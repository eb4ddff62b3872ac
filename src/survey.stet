// Judges a flight plan over the terrain.
import ./boundary
import ./clearance { Buried, find_buried, is_buried }
import ./coverage { Counts, count_photos }
import ./frame { Frame }
import ./geometry { Cell, Point }
import ./plan { Plan, RequiredPhotos }
import ./terrain { Terrain, has_a_cell_for }
import ./wording { counted, meters }

// The grids go by row and then by column, as the terrain's does.
pub type Survey {
  pub readonly required_photos: RequiredPhotos,
  pub readonly counts: Counts,
  pub readonly inside: List<List<Bool>>,
}
  claim @counts.size == @inside.size
  claim every row in 0..@inside.size { @counts[row].size == @inside[row].size }

// The first two would let a plan pass with ground that nobody had checked, and the last with
// photographs that nobody could take.
pub type NoVerdict = off_the_grid | nothing_inside | buried(first: Buried, count: Int)

pub fn NoVerdict.message(self) -> Text {
  match self {
    :off_the_grid => "the boundary goes outside the elevation grid"
    :nothing_inside => "the boundary has no ground inside it"
    :buried(first, count) =>
      "{first.photo.name} is at altitude {meters(first.photo.frame.altitude)} m, "
        + "but the ground there is {meters(first.ground)} m high. "
        + "The plan has {counted(count, "photograph", "photographs")} at or below the ground. "
        + "Altitudes are above the datum, and not above the ground."
  }
}

pub fn Survey.of(terrain: Terrain, plan: Plan) -> Survey {
  claim succeeds == is_accepted(terrain, plan)

  // **No crew is sent to a camera position that's in the ground,** inside the boundary or not.
  claim if succeeds {
    every photo in plan.photos {
      if terrain.height_at(photo.frame.position) is some(ground) { photo.frame.altitude > ground }
    }
  }

  // The table, the map and the gaps are all made from this.
  claim if succeeds { result.is_of(terrain, plan) }

  // **A plan passes only if every cell inside the boundary has the required coverage,** and then
  // it does pass.
  claim if succeeds { result.passes() == is_covered(terrain, plan) }

  // **A plan that passes leaves no hole in the map,** not even in the corner of a cell.
  claim if succeeds and result.passes() {
    every row in 0..terrain.rows(), column in 0..terrain.columns {
      cell = terrain.cell(row, column)
      if plan.boundary.includes(cell.area) {
        every_spot_is_shown(cell, plan.frames(), plan.required_photos)
      }
    }
  }

  // **Nor does any spot inside the boundary go short,** whichever cells were found to be inside it.
  claim if succeeds and result.passes() {
    every spot: Point {
      if plan.boundary.surrounds(spot) { is_photographed(spot, terrain, plan) }
    }
  }

  if not plan.boundary.corners.all(corner => terrain.extent().has(corner)) {
    fail NoVerdict.off_the_grid
  }

  inside = plan.boundary.cells_inside(terrain)
  if not inside.any(row => row.has(true)) { fail NoVerdict.nothing_inside }

  buried = find_buried(terrain, plan.photos)
  if buried.first() is some(first) { fail NoVerdict.buried(first, buried.size) }

  counts = count_photos(terrain, plan.frames())
  survey = Survey { required_photos: plan.required_photos, counts, inside }
  prove every cell: Cell {
    plan.frames().count(frame => frame.contains(cell))
      == plan.photos.count(photo => photo.frame.contains(cell))
  }

  prove survey.passes() == every row in 0..terrain.rows(), column in 0..terrain.columns {
    not survey.is_thin(row, column)
  }

  prove every row in 0..terrain.rows(), column in 0..terrain.columns {
    cell = terrain.cell(row, column)
    survey.is_thin(row, column)
      == (plan.boundary.includes(cell.area)
        and plan.frames().count(frame => frame.contains(cell)) < plan.required_photos)
  }

  // A frame that counts for a cell shows each of its spots.
  prove every cell: Cell {
    if plan.frames().count(frame => frame.contains(cell)) >= plan.required_photos {
      every_spot_is_shown(cell, plan.frames(), plan.required_photos)
    }
  }

  // A surrounded spot is on the grid, so it has a cell, and that cell was found to be inside.
  prove every spot: Point {
    if survey.passes() and plan.boundary.surrounds(spot) { is_photographed(spot, terrain, plan) }
  } by {
    boundary.stays_within(plan.boundary, terrain.extent(), spot)
    has_a_cell_for(terrain, spot)
    (row, column) = (terrain.row_at(spot), terrain.column_at(spot))
    prove survey.inside[row][column]  // So the plan passed only if this cell has enough.
    counted_means_shown(terrain.cell(row, column), plan.frames(), plan.required_photos)
  }

  survey
}

pub spec fn is_accepted(terrain: Terrain, plan: Plan) -> Bool {
  (every corner in plan.boundary.corners { terrain.extent().has(corner) })
    and (every photo in plan.photos { not is_buried(photo.frame, terrain) })
    and any row in 0..terrain.rows(), column in 0..terrain.columns {
      plan.boundary.includes(terrain.cell(row, column).area)
    }
}

pub spec fn Survey.is_of(self, terrain: Terrain, plan: Plan) -> Bool {
  @required_photos == plan.required_photos
    and terrain.fits(@counts)
    and terrain.fits(@inside)
    and every row in 0..terrain.rows(), column in 0..terrain.columns {
      cell = terrain.cell(row, column)
      @counts[row][column] == plan.photos.count(photo => photo.frame.contains(cell))
        and @inside[row][column] == plan.boundary.includes(cell.area)
    }
}

pub spec fn is_covered(terrain: Terrain, plan: Plan) -> Bool {
  every row in 0..terrain.rows(), column in 0..terrain.columns {
    cell = terrain.cell(row, column)
    if plan.boundary.includes(cell.area) {
      plan.frames().count(frame => frame.contains(cell)) >= plan.required_photos
    }
  }
}

// Whether the spot's height is known, and it shows in as many photographs as the plan requires.
spec fn is_photographed(spot: Point, terrain: Terrain, plan: Plan) -> Bool {
  terrain.height_at(spot) is some(height)
    and plan.photos.count(photo => photo.frame.shows(spot, height)) >= plan.required_photos
}

spec fn every_spot_is_shown(cell: Cell, frames: [Frame], times: Int) -> Bool {
  cell.height is some(height) and every spot: Point {
    if cell.area.has(spot) { frames.count(frame => frame.shows(spot, height)) >= times }
  }
}

proof fn counted_means_shown(cell: Cell, frames: [Frame], times: Int) {
  require frames.count(frame => frame.contains(cell)) >= times >= 1
  claim every_spot_is_shown(cell, frames, times)
}

pub fn Survey.is_thin(self, row: Int, column: Int) -> Bool {
  @inside[row][column] and @counts[row][column] < @required_photos
}

pub fn Survey.passes(self) -> Bool {
  every row in 0..@inside.size, column in 0..@inside[row].size { not @is_thin(row, column) }
}

pub fn Survey.cells_inside(self) -> Int {
  claim result == @inside.sum(row => row.count_of(true))

  @inside.sum(row => row.count(is_inside => is_inside))
}

// How many cells are inside the boundary, and have too few photographs.
pub spec fn Survey.cells_lacking(self) -> Int {
  range_list(0, @inside.size).sum(row => @lacking_in(row))
}

pub spec fn Survey.lacking_in(self, row: Int) -> Int {
  is_inside = @inside.get(row) else return 0
  range_list(0, is_inside.size)
    .count(column => is_inside[column] and @counts[row][column] < @required_photos)
}

pub fn Survey.thin_cells(self) -> Int {
  claim result == @cells_lacking()
  claim (result == 0) == @passes()

  var total = 0
  for row, counts in @counts {
    for column in 0..counts.size { total += Int(@is_thin(row, column)) }
  }

  total
}
