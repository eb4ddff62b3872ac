import ./geometry { Point }
import ./samples { frame_at, point, terrain_of }

fn is_found(terrain: Terrain, frame: Frame) -> Bool {
  not find_buried(terrain, [Photo { name: "p1", line: 0, frame }]).is_empty()
}

test "a camera is over a cell right up to its edges and corners, and no farther" {
  // The peak is at the grid's outer edge in the first, and has ground all around it in the second.
  (terrain, near) =
    each((terrain_of([[100]]), 0), (terrain_of([[0, 0, 0], [0, 100, 0], [0, 0, 0]]), 10))
  steps = [-1, 0, 5_000_000, 10_000_000, 10_000_001]
  (x, y) = (each(0..5), each(0..5))
  corner = point(near, near)
  position = Point { east: corner.east + steps[x], north: corner.north + steps[y] }
  expect is_found(terrain, Frame { ..frame_at(0, 0, 100), position }) == (0 < x < 4 and 0 < y < 4)
}

test "a hole beside a camera doesn't hide the ground on its other side" {
  expect is_found(terrain_of([[-9999, 100], [-9999, -9999]]), frame_at(10, 10, 100))
  expect not is_found(terrain_of([[-9999, 100], [-9999, -9999]]), frame_at(5, 10, -20_000))
}

test "a camera may be below the datum, if the ground is lower" {
  expect not is_found(terrain_of([[-400]]), frame_at(5, 5, -399))
  expect is_found(terrain_of([[-400]]), frame_at(5, 5, -400))
}

fn hazards(terrain: Terrain, frame: Frame) -> List<Hazard> {
  find_warnings(terrain, [Photo { name: "p1", line: 0, frame }]).map(warning => warning.hazard)
}

test "a camera on the grid's outer edge is over known ground, and one on a hole's edge isn't" {
  terrain = terrain_of([[0, 0], [0, -9999]])
  expect hazards(terrain, frame_at(0, 20, 30)) == []
  expect hazards(terrain, frame_at(-1, 20, 1)) == [:unknown_ground]
  expect hazards(terrain, frame_at(10, 10, 30)) == [:unknown_ground]
  expect hazards(terrain, frame_at(10, 10, 29)) == [:unknown_ground, :low]
}
