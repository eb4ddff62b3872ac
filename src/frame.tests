import ./samples { cell, frame_at, square }

test "a frame has the cells up to its edge, and none that cross it" {
  frame = frame_at(0, 0, 100, heading: each(0, 180, 360, -180))
  expect frame.contains(cell(40, 15, 10, height: 0))
  expect frame.contains(cell(-50, -25, 10, height: 0))
  expect not frame.contains(cell(41, 15, 10, height: 0))
  expect not frame.contains(cell(40, 16, 10, height: 0))
}

test "a frame covers less where the ground rises" {
  frame = frame_at(0, 0, 100)
  expect frame.contains(cell(15, 0, 10, height: 50))
  expect not frame.contains(cell(15, 0, 10, height: 51))
}

test "headings turn clockwise from north" {
  expect frame_at(0, 0, 100, heading: 90).contains(cell(15, 40, 10, height: 0))

  // Flying northeast, the frame's long side runs from northwest to southeast.
  expect frame_at(0, 0, 100, heading: 45).contains(cell(30, -31, 1, height: 0))
  expect not frame_at(0, 0, 100, heading: 45).contains(cell(30, 30, 1, height: 0))
}

test "ground that's level with the camera, above it or unknown is in no frame" {
  frame = frame_at(0, 0, 100)
  expect not frame.contains(cell(0, 0, 0, height: each(100, 101, 5000)))
  expect not frame.contains(Cell { area: square(0, 0, 1), height: none })
}

test "agrees with trigonometry, away from the edge" (east: i8, north: i8, heading: u8, ground: i8) {
  bearing = F64(east).atan2(F64(north)) - F64(heading).to_radians()
  distance = F64(east).hypot(F64(north))
  depth = 200.0 - F64(ground)
  room = min(
    depth / 4.0 - (distance * bearing.cos()).abs(),
    depth / 2.0 - (distance * bearing.sin()).abs(),
  )

  if room.abs() > 0.001 {
    expect frame_at(0, 0, 200, heading).contains(cell(east, north, 0, ground)) == (room > 0.0)
  }
}

test "no values overflow" (frame: Frame, ground: Cell) { _ = frame.contains(ground) }
