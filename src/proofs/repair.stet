// Why a repair only has to look at the cells that were thin.
part of repair

spec fn are_the_thin_cells(patches: [Patch], terrain: Terrain, plan: Plan) -> Bool {
  (every row in 0..terrain.rows(), column in 0..terrain.columns {
    cell = terrain.cell(row, column)
    if plan.boundary.includes(cell.area) {
      plan.photos.count(photo => photo.frame.contains(cell)) >= plan.required_photos
        or patches.any(patch => patch.cell() == cell)
    }
  })
    and every patch in patches {
      plan.boundary.includes(patch.area)
        and any row in 0..terrain.rows(), column in 0..terrain.columns {
          patch.cell() == terrain.cell(row, column)
        }
    }
}

// After a climb, the plan's own cameras are still above the ground, and see all that they did.
proof fn climbing_keeps(terrain: Terrain, plan: Plan, climb: Int) {
  require is_accepted(terrain, plan), climb >= 0

  claim every photo in plan.photos { not is_buried(after(photo.frame, climb), terrain) }

  claim every cell: Cell {
    plan.photos.count(photo => after(photo.frame, climb).contains(cell))
      >= plan.photos.count(photo => photo.frame.contains(cell))
  } by {
    prove every photo in plan.photos {
      if photo.frame.contains(cell) { after(photo.frame, climb).contains(cell) }
    } by {
      higher_is_no_worse(terrain, photo.frame, cell, 0, climb)
    }
  }
}

proof fn thin_cells_decide(
  terrain: Terrain,
  plan: Plan,
  patches: [Patch],
  extra: [Frame],
  climb: Int,
) {
  require is_accepted(terrain, plan), are_the_thin_cells(patches, terrain, plan)
  require climb >= 0, has_room(plan.frames() + extra, climb)

  claim would_pass(terrain, plan, extra, climb)
    == covers(terrain, patches, plan.frames() + extra, plan.required_photos, climb)

  climbing_keeps(terrain, plan, climb)
  prove every cell: Cell {
    usable_views(terrain, plan.frames() + extra, cell, climb)
      >= plan.photos.count(photo => after(photo.frame, climb).contains(cell))
  }
}

// Whether no cell is in more of `all` than of the raised photographs and the chosen ones together.
spec fn has_no_more_views(all: [Photo], photos: [Photo], climb: Int, chosen: [Place]) -> Bool {
  every cell: Cell {
    all.count(photo => photo.frame.contains(cell))
      <= photos.count(photo => after(photo.frame, climb).contains(cell))
        + chosen.count(place => place.photo.frame.contains(cell))
  }
}

// A move that would leave one of the patches thin would make the whole plan fail.
proof fn thin_patches_are_gaps(
  terrain: Terrain,
  plan: Plan,
  patches: [Patch],
  climb: Int,
  originals: [Frame],
  chosen: [Place],
) {
  require are_the_thin_cells(patches, terrain, plan)
  require originals == plan.photos.map(photo => after(photo.frame, climb))
  require are_stuck(chosen, terrain, find_thin(patches, originals, plan.required_photos))

  claim every photos: List<Photo> {
    if has_no_more_views(photos, plan.photos, climb, chosen) {
      none_can_be_rounded(chosen.map(place => place.photo), terrain, Plan { ..plan, photos })
    }
  } by {
    prove every patch in patches, place in chosen, frame: Frame {
      if originals.count(each => patch.is_in(each)) + views_after(chosen, place, frame, patch)
          < plan.required_photos {
        leaves_a_gap(terrain, Plan { ..plan, photos }, place.photo.frame, frame)
      }
    } by {
      cell = patch.cell()
      prove originals.count(each => patch.is_in(each))
        == plan.photos.count(photo => after(photo.frame, climb).contains(cell))
      prove chosen.count(each => patch.is_in(each.photo.frame))
        == chosen.count(each => each.photo.frame.contains(cell))
    }
  }
}
