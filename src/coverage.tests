import ./samples { frame_at, terrain_of }

test "a ridge loses the overlap that the plain has" {
  frames = [frame_at(0, 5, 100), frame_at(60, 5, 100)]
  expect count_photos(terrain_of([[0, 0, 0, 0, 0, 0]]), frames) == [[1, 2, 2, 2, 2, 1]]
  expect count_photos(terrain_of([[0, 0, 30, 50, 0, 0]]), frames) == [[1, 2, 1, 0, 2, 1]]
}

test "a hole has no photographs" {
  expect count_photos(terrain_of([[0, -9999]]), [frame_at(10, 5, 100)]) == [[1, 0]]
  expect count_photos(terrain_of([[-9999]]), [frame_at(5, 5, 100)]) == [[0]]
}

test "a deep valley is seen from far away" {
  expect count_photos(terrain_of([[0, -3000]]), [frame_at(1500, 5, 100)]) == [[0, 1]]
}

data Shot { east: i8, north: i8, altitude: u8, heading: u8 }

test "agrees with trying every photograph on every cell" (
  heights: [[i8; 9]; 7],
  shots: List<Shot>,
) {
  terrain = terrain_of(heights.map(row => row.map(height => Int(height))))
  frames = shots.map(shot => frame_at(shot.east, shot.north, shot.altitude, shot.heading))
  counts = count_photos(terrain, frames)
  with_another = count_photos(terrain, [frame_at(40, 30, 150)] + frames)
  for row in 0..7 {
    for column in 0..9 {
      expect counts[row][column] == frames.count(frame => frame.contains(terrain.cell(row, column)))
      expect with_another[row][column] >= counts[row][column]
    }
  }
}

test "no frame overflows the window" (frame: Frame) {
  terrain = terrain_of([[-1_000_000, 1_000_000]])
  expect count_photos(terrain, [frame])[0][0] == Int(frame.contains(terrain.cell(0, 0)))
}
