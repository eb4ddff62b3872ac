import ./boundary { Boundary }
import ./gaps
import ./samples { frame_at, plan_of, point, square, terrain_of }

fn drawing(terrain: Terrain, plan: Plan, size: Int) -> Text {
  survey = Survey.of(terrain, plan)
  draw(terrain, plan, survey, gaps.find(terrain, survey), size)
}

// Leaves out the legend.
fn squares(terrain: Terrain, plan: Plan, size: Int) -> Text {
  drawing(terrain, plan, size).cut_text("\n\nNorth").0
}

test "a ridge is marked between the cameras that miss it" {
  terrain = terrain_of([[0, 0, 0, 0, 0, 0, -9999], [0, 0, 0, 60, 0, 0, 0]])
  plan = plan_of(terrain.extent(), 1, [frame_at(5, 5, 100), frame_at(65, 5, 100)])
  expect drawing(terrain, plan, 7) == """
    . . . . . . ?A
    .b. . 0B. . .b

    North is up. Squares are 10 m, and the top left corner is east 0, north 20.
    . covered   0-9 too few photographs (+ is 10 or more)   ? no height
    A a gap's worst cell   a the cameras on either side of it

    """
}

test "only the ground inside the boundary is drawn" {
  terrain = terrain_of(List.filled(5, List.filled(5, 0)))
  boundary = Boundary { corners: [point(10, 10), point(40, 10), point(40, 40)] }
  plan = Plan { ..plan_of(terrain.extent(), 1, [frame_at(25, 25, 500)]), boundary }
  expect squares(terrain, plan, 9) == "    .\n  . .\n. . ."
  expect squares(terrain, plan, 2) == ". .\n. ."
  expect drawing(terrain, plan, 2).contains("20 m, and the top left corner is east 10, north 40.")
}

test "a count that needs two digits is a plus" {
  (photos, expected) = each((9, "9A"), (10, "+A"), (11, "."))
  plan = plan_of(square(0, 0, 10), 11, List.filled(photos, frame_at(5, 5, 100)))
  expect squares(terrain_of([[0]]), plan, 1) == expected
}

test "a camera's letter is where it stands, and is left off if that's beyond the map" {
  (east, north, expected) = each(
    (25, 55, ".a.\n. 0A"),
    (45, 55, ". .a\n. 0A"),
    (25, 35, ". .\n.a0A"),
    (19, 55, ". .\n. 0A"),
    (25, 61, ". .\n. 0A"),
  )

  // The survey is the middle of the grid, and has a peak in its southeast corner.
  var heights = List.filled(8, List.filled(8, 0))
  heights[5][5] = 990
  terrain = terrain_of(heights)
  plan = plan_of(square(20, 20, 40), 1, [frame_at(east, north, 1000)])
  expect squares(terrain, plan, 2) == expected
}

test "a camera just off the grid isn't drawn on its edge" {
  (east, north) = each((-1, 15), (5, 21))
  terrain = terrain_of([[0, 0], [0, 990]])
  plan = plan_of(terrain.extent(), 1, [frame_at(east, north, 1000)])
  expect squares(terrain, plan, 2) == ". .\n. 0A"
}

type Index = Int where 0 <= it < 7

test "a map of any size shows a single thin cell" (row: Index, column: Index, smaller_by: Index) {
  var heights = List.filled(7, List.filled(7, 0))
  heights[row][column] = 2000
  terrain = terrain_of(heights)
  size = 7 - smaller_by
  map = squares(terrain, plan_of(terrain.extent(), 1, [frame_at(-1, 35, 1000)]), size)
  step = 7.ceil_div(size)
  expect map.lines().size <= size and map.count("0") == 1
  expect map.lines()[row / step][2 * (column / step)..].starts_with("0A")
}
