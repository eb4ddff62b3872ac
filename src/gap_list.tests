import ./frame { Frame }
import ./gaps
import ./samples { frame_at, plan_of, point, terrain_of }

// Describes the gaps in a survey of one row of cells, which each need 2 photographs.
fn listing(heights: List<Int>, frames: [Frame], max_listed: Size = 26) -> Text {
  terrain = terrain_of([heights])
  plan = plan_of(terrain.extent(), 2, frames)
  survey = Survey.of(terrain, plan)
  describe(terrain, plan, survey, gaps.find(terrain, survey), max_listed)
}

test "each gap has its size, its worst cell and the photographs beside it" {
  expect listing([0, 0, 30, 50, 0, -9999], [frame_at(0, 5, 100), frame_at(60, 5, 100)]) == """
    Gap A: 2 cells, down to 0 photographs at east 35, north 5, height 50 m
      to the east: p2, whose frame is 5 m short
      to the west: p1, whose frame is 15 m short
    Gap B: 1 cell, down to 1 photograph at east 5, north 5, height 0 m
      to the east: p2, whose frame is 10 m short
      to the west: no photograph that misses it
    Gap C: 1 cell with no height in the grid, starting at east 55, north 5

    """
}

test "what's said of a side with nothing to name is true of the cameras there" (easts: List<i8>) {
  // From 100 m up, a camera on this line shows the cell if it's within 45 m of the middle.
  text = listing([0], easts.map(east => frame_at(5 + Int(east), 5, 100)))
  for (side, sign) in [("east", 1), ("west", -1)] {
    distances = easts.map(east => sign * Int(east)).filter(distance => distance > 0)
    if text.contains("{side}: no photograph") {
      expect text.contains("{side}: no photograph that misses it\n")
      expect distances.all(distance => distance <= 45)
    }
  }
}

test "a plan may just have too few photographs" {
  expect listing([0], [frame_at(5, 5, 100)])
    .ends_with("\n  the plan has too few photographs, and none misses this cell\n")
}

test "gaps after Z are numbered, and those that aren't listed are counted" {
  heights = List.filled_by(60, column => if column % 2 == 0 { 0 } else { -9999 })
  frames = [frame_at(300, 5, 1000), frame_at(301, 5, 1000)]
  expect listing(heights, frames, max_listed: 27).ends_with("""
    Gap Z: 1 cell with no height in the grid, starting at east 515, north 5
    Gap 27: 1 cell with no height in the grid, starting at east 535, north 5
    Not listed: 3 gaps. --gaps lists more.

    """)
}

test "a photograph's name can't control the terminal" {
  miss = Miss {
    name: "a\u{1b}[2J",
    camera: point(0, 0),
    side: frame_at(0, 0, 0).heading,
    shortfall: 0.01,
    is_squarely_beside: true,
  }

  expect side_line(miss) == "  to the north: a\u{fffd}[2J, whose frame is 0.1 m short\n"
}

test "a shortfall is rounded up, but not for a float's noise" {
  (shortfall, shown) = each((2.41, "2.5"), (2.400001, "2.5"), (2.4000000001, "2.4"), (0.0, "0.1"))
  side = frame_at(0, 0, 0).heading
  miss = Miss { name: "p1", camera: point(0, 0), side, shortfall, is_squarely_beside: true }
  expect side_line(miss) == "  to the north: p1, whose frame is {shown} m short\n"
}
