// Finds the photographs on either side of a thinly covered cell: those that should have met over
// it.
import ./frame { FocalLength, Frame }
import ./geometry { Cell, Direction, Height, Point, Rectangle, meter, to_meters, unit }
import ./plan { Photo }

// A photograph whose frame stops short of a cell.
pub data Miss {
  name: Str,
  camera: Point,
  // The way from the cell to the frame, along its flight line or across it.
  side: Direction,
  // How many meters farther the frame would have to reach, to have the whole cell.
  shortfall: F64,
  // It's false if the frame is off diagonally, so that it falls short on two sides.
  is_squarely_beside: Bool,
}

// Returns two photographs on opposite sides, or one if there's none opposite it, or none if no
// photograph misses the cell.
pub fn either_side(photos: [Photo], area: Rectangle, height: Height) -> List<Miss> {
  // The search widens until it has a pair so narrow that no frame beyond it could be in a better
  // one.
  center = area.center()
  var limit = 8 * max(area.east - area.west, meter)
  loop {
    var misses = List<Miss>(), has_tried_all = true
    for photo in photos {
      if is_beyond(photo.frame, center, height, limit) {
        has_tried_all = false
      } else if not photo.frame.contains(Cell { area, height }) {
        misses.append(misses_of(photo, area, height))
      }
    }

    named = narrowest(misses)
    is_narrow = named is [one, other] and one.shortfall + other.shortfall <= to_meters(limit)
    if is_narrow or has_tried_all { return named }
    limit *= 4
  }
}

// A quick test. It's true only if the frame falls more than `limit` short of the spot, since no
// part of a frame is farther from the camera than half its length and half its width together.
fn is_beyond(frame: Frame, spot: Point, height: Height, limit: Int) -> Bool {
  camera = frame.camera
  distance = max((spot.east - frame.position.east).abs(), (spot.north - frame.position.north).abs())
  depth: i128 = max(frame.altitude - height, 0)
  i128(distance - limit) * 2 * camera.focal_length
    > depth * (camera.sensor_along + camera.sensor_across)
}

fn narrowest(misses: [Miss]) -> List<Miss> {
  nearest = misses.min_by(miss => miss.shortfall) else return []
  own = nearest_pair(misses) else return [nearest]

  // A gap may lie between neighbors on one line, or between two lines. The narrower one is named.
  // Frames that are off diagonally can't make the second pair: they may be the rest of a line.
  crosswise =
    misses.filter(miss => miss.is_squarely_beside and alignment(miss, nearest).abs() < 0.7)
  (one, other) = if nearest_pair(crosswise) is some(pair) and total(pair) < total(own) {
    pair
  } else {
    own
  }

  [one, other]
}

fn total(pair: (Miss, Miss)) -> F64 { pair.0.shortfall + pair.1.shortfall }

// The nearest of them, and the nearest on the side opposite it.
fn nearest_pair(misses: [Miss]) -> (Miss, Miss)? {
  one = try misses.min_by(miss => miss.shortfall)
  opposite = misses.filter(miss => alignment(miss, one) <= -0.7)
  (one, try opposite.min_by(miss => miss.shortfall))
}

// The cosine of the angle between two sides. 0.7 is about 45 degrees.
fn alignment(a: Miss, b: Miss) -> F64 {
  F64(a.side.east * b.side.east + a.side.north * b.side.north) / F64(unit * unit)
}

// Gives a Miss for each of the frame's two axes that it falls short on.
fn misses_of(photo: Photo, area: Rectangle, height: Height) -> List<Miss> {
  frame = photo.frame
  depth = max(frame.altitude - height, 0)
  offsets = area.corners().map(corner => frame.offset_to(corner))
  along = overhang(
    offsets.map(offset => offset.ahead),
    span: i128(depth) * frame.camera.sensor_along * unit,
    focal_length: frame.camera.focal_length,
    axis: frame.heading,
  )
  across = overhang(
    offsets.map(offset => offset.right),
    span: i128(depth) * frame.camera.sensor_across * unit,
    focal_length: frame.camera.focal_length,
    axis: frame.heading.turned_right(),
  )

  (worse, better) = if along.meters >= across.meters { (along, across) } else { (across, along) }
  is_squarely_beside = better.meters <= 0.0
  shortfall = max(worse.meters, 0.0).hypot(max(better.meters, 0.0))
  sides: List<Direction> = if is_squarely_beside { [worse.side] } else { [worse.side, better.side] }
  sides.map(side => Miss {
    name: photo.name,
    camera: frame.position,
    side,
    shortfall,
    is_squarely_beside,
  })
}

// How far a cell sticks out of a frame on one axis, and which way the frame lies from it.
data Overhang { meters: F64, side: Direction }

// `span` is the frame's length on that axis, times the focal length and `unit`. Subtracting before
// anything is rounded keeps a frame that's flush with the cell from seeming to fall short.
fn overhang(corners: [i128], span: i128, focal_length: FocalLength, axis: Direction) -> Overhang {
  farthest = corners.map(offset => offset.abs()).max() else panic("a cell has corners")
  Overhang {
    meters: F64(2 * focal_length * farthest - span) / F64(i128(2 * focal_length) * unit * meter),
    side: if corners.sum() > 0 { axis.reversed() } else { axis },
  }
}
