// Finds the photographs on either side of a thinly covered cell: those that should have met over
// it.
import ./frame { FocalLength }
import ./geometry { Cell, Direction, Height, Point, Rectangle, meter, unit }
import ./plan { Photo }

// A photograph whose frame stops short of a cell.
pub data Miss {
  name: Str,
  camera: Point,
  // The way from the cell to the frame, along its flight line or across it.
  side: Direction,
  // How many meters farther the frame would have to reach, to have the whole cell.
  shortfall: F64,
  // It's false if the frame is off diagonally, so that it falls short on two sides.
  is_squarely_beside: Bool,
}

// Returns two photographs on opposite sides, or one if there's none opposite it, or none if no
// photograph misses the cell.
pub fn either_side(photos: [Photo], area: Rectangle, height: Height) -> List<Miss> {
  var misses = List<Miss>()
  for photo in photos {
    if not photo.frame.contains(Cell { area, height }) {
      misses.append(misses_of(photo, area, height))
    }
  }

  nearest = misses.min_by(miss => miss.shortfall) else return []

  // A gap may lie between neighbors on one line, or between two lines. The narrower one is named.
  // Frames that are off diagonally can't make the second pair: they may be the rest of a line.
  crosswise =
    misses.filter(miss => miss.is_squarely_beside and alignment(miss, nearest).abs() < 0.7)
  pairs = [nearest_pair(misses), nearest_pair(crosswise)].filter_map(pair => pair)
  (one, other) = pairs.min_by(((a, b)) => a.shortfall + b.shortfall) else return [nearest]
  [one, other]
}

// The nearest of them, and the nearest on the side opposite it.
fn nearest_pair(misses: [Miss]) -> (Miss, Miss)? {
  one = try misses.min_by(miss => miss.shortfall)
  opposite = misses.filter(miss => alignment(miss, one) <= -0.7)
  (one, try opposite.min_by(miss => miss.shortfall))
}

// The cosine of the angle between two sides. 0.7 is about 45 degrees.
fn alignment(a: Miss, b: Miss) -> F64 {
  F64(a.side.east * b.side.east + a.side.north * b.side.north) / F64(unit * unit)
}

// Gives a Miss for each of the frame's two axes that it falls short on.
fn misses_of(photo: Photo, area: Rectangle, height: Height) -> List<Miss> {
  frame = photo.frame
  depth = max(frame.altitude - height, 0)
  offsets = area.corners().map(corner => frame.offset_to(corner))
  along = overhang(
    offsets.map(offset => offset.ahead),
    span: i128(depth) * frame.camera.sensor_along * unit,
    focal_length: frame.camera.focal_length,
    axis: frame.heading,
  )
  across = overhang(
    offsets.map(offset => offset.right),
    span: i128(depth) * frame.camera.sensor_across * unit,
    focal_length: frame.camera.focal_length,
    axis: frame.heading.turned_right(),
  )

  (worse, better) = if along.meters >= across.meters { (along, across) } else { (across, along) }
  is_squarely_beside = better.meters <= 0.0
  shortfall = max(worse.meters, 0.0).hypot(max(better.meters, 0.0))
  sides: List<Direction> = if is_squarely_beside { [worse.side] } else { [worse.side, better.side] }
  sides.map(side => Miss {
    name: photo.name,
    camera: frame.position,
    side,
    shortfall,
    is_squarely_beside,
  })
}

// How far a cell sticks out of a frame on one axis, and which way the frame lies from it.
data Overhang { meters: F64, side: Direction }

// `span` is the frame's length on that axis, times the focal length and `unit`. Subtracting before
// anything is rounded keeps a frame that's flush with the cell from seeming to fall short.
fn overhang(corners: [i128], span: i128, focal_length: FocalLength, axis: Direction) -> Overhang {
  farthest = corners.map(offset => offset.abs()).max() else panic("a cell has corners")
  Overhang {
    meters: F64(2 * focal_length * farthest - span) / F64(i128(2 * focal_length) * unit * meter),
    side: if corners.sum() > 0 { axis.reversed() } else { axis },
  }
}
