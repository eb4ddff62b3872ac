import ./geometry { from_meters }
import ./samples { frame_at, patch, terrain_of }

// Flies east, so it sees a quarter of its height to the east and west.
fn at(east: F64, north: F64, altitude: F64) -> Frame {
  lengths = [east, north, altitude].map(each => from_meters(each) else panic("it's in range"))
  position = Point { east: lengths[0], north: lengths[1] }
  Frame { ..frame_at(0, 0, 0, heading: 90), position, altitude: lengths[2] }
}

// Each patch needs one photograph, and `ground` is a strip of cells.
fn rounded_over(patches: [Patch], frames: [Frame], ground: [Int] = [0]) -> List<Frame> {
  chosen = frames.map(frame => {
    Place { after: 0, step: :half, photo: Photo { name: "A1b", line: 0, frame } }
  })

  to_whole_meters(terrain_of([copy ground]), patches, [], 1, chosen).map(place => place.photo.frame)
}

test "each number goes to the nearest meter, and a half goes up" {
  (from, to) =
    each((62.5, 63.0), (62.499999, 62.0), (-2.5, -2.0), (-2.500001, -3.0), (-0.5, 0.0), (7.0, 7.0))
  expect rounded_over([], [at(from, from, from)], ground: [-100]) == [at(to, to, to)]
}

test "two that round to one position are both kept" {
  expect rounded_over([], [at(4.8, 5.0, 50.0), at(5.2, 5.0, 50.0)])
    == [at(5.0, 5.0, 50.0), at(5.0, 5.0, 50.0)]
}

test "only the photograph that would lose a cell goes the other way" {
  knoll = Patch { ..patch(0, 0, 0), height: meter / 4 }
  expect rounded_over([knoll], [at(5.0, 5.2, 20.4), at(50.0, 5.2, 20.4)])
    == [at(5.0, 5.0, 21.0), at(50.0, 5.0, 20.0)]
}

test "of two that contain a cell, only the first may lose it" {
  expect rounded_over([patch(0, 0, 1)], [at(5.6, 5.0, 23.4), at(5.6, 6.0, 23.4)])
    == [at(6.0, 5.0, 23.0), at(5.0, 6.0, 23.0)]
}

test "one may lose a cell that another gains at its nearest meters" {
  expect rounded_over([patch(0, 0, 1)], [at(5.6, 5.0, 23.4), at(5.4, 5.0, 21.0)])
    == [at(6.0, 5.0, 23.0), at(5.0, 5.0, 21.0)]
}

test "a camera isn't rounded down to the ground, or sideways into a cliff" {
  expect rounded_over([], [at(5.0, 5.0, 30.4)], ground: [30]) == [at(5.0, 5.0, 31.0)]
  expect rounded_over([], [at(9.6, 5.0, 30.0)], ground: [0, 200]) == [at(9.0, 5.0, 30.0)]
}

test "no position out of range is tried" {
  sign = each(1.0, -1.0)
  corner = at(sign * 1e8, sign * 1e8, sign * 1e6)
  expect rounded_over([], [at(5.0, 5.0, 0.4), corner]) == [at(5.0, 5.0, 1.0), corner]
}

test "a place stays where it is if no whole meters will do" {
  // At east 10 it would touch the cliff, and at east 9 it would have to be 84 m up.
  frame = at(9.9, 5.0, 80.4)
  expect rounded_over([patch(20, 0, 0)], [frame], ground: [0, 200, 0]) == [frame]
}
