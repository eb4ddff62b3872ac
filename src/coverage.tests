import random
import ./samples { frame_at, terrain_of }

test "a ridge loses the overlap that the plain has" {
  frames = [frame_at(0, 5, 100), frame_at(60, 5, 100)]
  expect count_photos(terrain_of([[0, 0, 0, 0, 0, 0]]), frames) == [[1, 2, 2, 2, 2, 1]]
  expect count_photos(terrain_of([[0, 0, 30, 50, 0, 0]]), frames) == [[1, 2, 1, 0, 2, 1]]
}

test "a hole has no photographs" {
  expect count_photos(terrain_of([[0, -9999]]), [frame_at(10, 5, 100)]) == [[1, 0]]
  expect count_photos(terrain_of([[-9999]]), [frame_at(5, 5, 100)]) == [[0]]
}

test "a deep valley is seen from far away" {
  expect count_photos(terrain_of([[0, -3000]]), [frame_at(1500, 5, 100)]) == [[0, 1]]
}

data Shot { east: i8, north: i8, altitude: u8, heading: u8 }

test "agrees with trying every photograph on every cell" (
  heights: [[i8; 9]; 7],
  shots: List<Shot>,
) {
  terrain = terrain_of(heights.map(row => row.map(height => Int(height))))
  frames = shots.map(shot => frame_at(shot.east, shot.north, shot.altitude, shot.heading))
  counts = count_photos(terrain, frames)
  with_another = count_photos(terrain, [frame_at(40, 30, 150)] + frames)
  for row in 0..7 {
    for column in 0..9 {
      expect counts[row][column] == frames.count(frame => frame.contains(terrain.cell(row, column)))
      expect with_another[row][column] >= counts[row][column]
    }
  }
}

test "the same holds on a grid that's split many times, with pits and holes" (seed: u64) {
  var rng = random.new(seed)
  (rows, columns) = (1 + rng.below(40), 1 + rng.below(40))
  terrain = terrain_of(List.filled_by(rows, _ => List.filled_by(columns, _ => match rng.below(100) {
    0 => -400
    1 => -9999
    else => rng.below(40)
  })))

  frames = List.filled_by(12, _ => {
    frame_at(rng.below(500) - 50, rng.below(500) - 50, rng.below(200), rng.below(360))
  })

  counts = count_photos(terrain, frames)
  for row in 0..rows {
    for column in 0..columns {
      expect counts[row][column] == frames.count(frame => frame.contains(terrain.cell(row, column)))
    }
  }
}

test "no frame's reach overflows" (frame: Frame) {
  terrain = terrain_of([[-1_000_000, 1_000_000]])
  expect count_photos(terrain, [frame])[0][0] == Int(frame.contains(terrain.cell(0, 0)))
}
