import ./boundary { Boundary }
import ./samples { frame_at, plan_of, point, square, terrain_of }

// Judges two photographs of the southwest cell of a 2 by 2 grid, or of all of it.
fn passes(heights: [List<Int>], size: Int, required_photos: Int) -> Bool {
  plan = plan_of(square(0, 0, size), required_photos, [frame_at(5, 10, 100), frame_at(15, 5, 100)])
  Survey.of(terrain_of(heights), plan).passes()
}

test "exactly the required coverage is enough" {
  expect passes([[0, 0], [0, 0]], size: 20, required_photos: 2)
  expect not passes([[0, 0], [0, 0]], size: 20, required_photos: 3)
}

test "one peak or hole fails a plan, but only inside the boundary" {
  height = each(80, 100, -9999)
  expect not passes([[0, height], [0, 0]], size: 20, required_photos: 1)
  expect passes([[0, height], [0, 0]], size: 10, required_photos: 2)
}

test "a plan without photographs fails" {
  expect not Survey.of(terrain_of([[0]]), plan_of(square(0, 0, 10), 1, [])).passes()
}

test "there's no verdict on ground that wasn't supplied, or on none at all" {
  terrain = terrain_of([[0]])
  expect Survey.of(terrain, plan_of(square(0, 0, 11), 1, [])) fails :off_the_grid
  expect Survey.of(terrain, plan_of(square(-1, -1, 5), 1, [])) fails :off_the_grid
  expect Survey.of(terrain, plan_of(square(2, 2, 0), 1, [])) fails :nothing_inside
}

test "an outline that encloses nothing can't pass" {
  terrain = terrain_of([[0, 0], [0, 0]])
  boundary = Boundary { corners: [point(0, 5), point(20, 5), point(10, 5)] }
  plan = Plan { ..plan_of(terrain.extent(), 1, [frame_at(10, 10, 100)]), boundary }
  expect Survey.of(terrain, plan) fails :nothing_inside
}
