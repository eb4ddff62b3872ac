// Finds the photographs on either side of a thinly covered cell: those that should have met over
// it.
import ./geometry { Cell, Direction, Height, Point, Rectangle, meter, to_meters, unit }
import ./plan { Photo }

// A photograph whose frame stops short of a cell.
pub data Miss {
  name: Str,
  camera: Point,
  // The way from the cell to the frame, along its flight line or across it.
  side: Direction,
  // How many meters farther the frame would have to reach, to have the whole cell.
  shortfall: F64,
  // It's false if the frame is off diagonally, so that it falls short on two sides.
  is_squarely_beside: Bool,
}

// Returns two photographs on opposite sides, or one if there's none opposite it, or none if no
// photograph misses the cell.
pub fn either_side(photos: [Photo], area: Rectangle, height: Height) -> List<Miss> {
  var misses = List<Miss>()
  for photo in photos {
    if not photo.frame.contains(Cell { area, height }) {
      misses.append(misses_of(photo, area, height))
    }
  }

  misses.sort_by(miss => (not miss.is_squarely_beside, miss.shortfall))
  nearest = misses.first() else return []

  // A gap may lie between neighbors on one line, or between two lines. The narrower one is named.
  var starts: List<Miss> = [nearest]
  if misses.first_where(miss => alignment(miss, nearest).abs() < 0.7) is some(crosswise)
      and crosswise.is_squarely_beside {
    starts.push(crosswise)
  }

  pairs = starts.filter_map(start => {
    (start, try misses.first_where(miss => alignment(miss, start) <= -0.7))
  })

  (one, other) = pairs.min_by(((a, b)) => a.shortfall + b.shortfall) else return [nearest]
  [one, other]
}

// The cosine of the angle between two sides. 0.7 is about 45 degrees.
fn alignment(a: Miss, b: Miss) -> F64 {
  F64(a.side.east * b.side.east + a.side.north * b.side.north) / F64(unit * unit)
}

// Gives a Miss for each of the frame's two axes that it falls short on.
fn misses_of(photo: Photo, area: Rectangle, height: Height) -> List<Miss> {
  frame = photo.frame
  scale = to_meters(max(frame.altitude - height, 0)) / F64(2 * frame.camera.focal_length)
  offsets = area.corners().map(corner => frame.offset_to(corner))
  along = overhang(
    offsets.map(offset => offset.ahead),
    reach: scale * F64(frame.camera.sensor_along),
    axis: frame.heading,
  )
  across = overhang(
    offsets.map(offset => offset.right),
    reach: scale * F64(frame.camera.sensor_across),
    axis: frame.heading.turned_right(),
  )

  // The frame is known to miss, so the worse axis counts even if rounding says that it fits.
  (worse, better) = if along.meters >= across.meters { (along, across) } else { (across, along) }
  is_squarely_beside = better.meters <= 0.0
  shortfall = max(worse.meters, 0.0).hypot(max(better.meters, 0.0))
  sides: List<Direction> = if is_squarely_beside { [worse.side] } else { [worse.side, better.side] }
  sides.map(side => Miss {
    name: photo.name,
    camera: frame.position,
    side,
    shortfall,
    is_squarely_beside,
  })
}

// How far a cell sticks out of a frame on one axis, and which way the frame lies from it.
data Overhang { meters: F64, side: Direction }

fn overhang(corners: [i128], reach: F64, axis: Direction) -> Overhang {
  farthest = corners.max_by(offset => offset.abs()) else panic("a cell has corners")
  Overhang {
    meters: F64(farthest.abs()) / F64(unit * meter) - reach,
    side: if farthest > 0 { axis.reversed() } else { axis },
  }
}
