// Why a repair only has to look at the cells that were thin.
part of repair

spec fn are_the_thin_cells(thin: [Patch], terrain: Terrain, plan: Plan) -> Bool {
  (every row in 0..terrain.rows(), column in 0..terrain.columns {
    cell = terrain.cell(row, column)
    if plan.boundary.includes(cell.area) {
      plan.photos.count(photo => photo.frame.contains(cell)) >= plan.required_photos
        or thin.any(patch => patch.cell() == cell)
    }
  })
    and every patch in thin {
      plan.boundary.includes(patch.area)
        and any row in 0..terrain.rows(), column in 0..terrain.columns {
          patch.cell() == terrain.cell(row, column)
        }
    }
}

// After a climb, the plan's own cameras are still above the ground, and see all that they did.
proof fn climbing_keeps(terrain: Terrain, plan: Plan, climb: Int) {
  require is_accepted(terrain, plan), climb >= 0

  claim every photo in plan.photos { not is_buried(after(photo.frame, climb), terrain) }

  claim every cell: Cell {
    plan.photos.count(photo => after(photo.frame, climb).contains(cell))
      >= plan.photos.count(photo => photo.frame.contains(cell))
  } by {
    prove every photo in plan.photos {
      if photo.frame.contains(cell) { after(photo.frame, climb).contains(cell) }
    } by {
      higher_is_no_worse(terrain, photo.frame, cell, 0, climb)
    }
  }
}

proof fn thin_cells_decide(
  terrain: Terrain,
  plan: Plan,
  thin: [Patch],
  extra: [Frame],
  climb: Int,
) {
  require is_accepted(terrain, plan), are_the_thin_cells(thin, terrain, plan)
  require climb >= 0, has_room(plan.frames() + extra, climb)

  claim would_pass(terrain, plan, extra, climb)
    == covers(terrain, thin, plan.frames() + extra, plan.required_photos, climb)

  climbing_keeps(terrain, plan, climb)
  prove every cell: Cell {
    views(terrain, plan.frames() + extra, cell, climb)
      >= plan.photos.count(photo => after(photo.frame, climb).contains(cell))
  }
}
