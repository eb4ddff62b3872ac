// What a downward-facing pinhole camera sees. A point that's `depth` below the lens and `offset` to
// one side lands `offset * focal_length / depth` from the middle of the sensor.
import ./geometry { Cell, Direction, Height, Point, Rectangle, meter, unit }

pub type FocalLength = Int where meter / 1000 <= it <= 10 * meter
pub type SensorSide = Int where 1 <= it <= meter

// The sensor's sides are named by how they lie against the direction of flight.
pub data Camera { focal_length: FocalLength, sensor_along: SensorSide, sensor_across: SensorSide }

pub data Frame { camera: Camera, position: Point, altitude: Height, heading: Direction }

// Whether the photograph shows this spot of ground. The edge of the frame counts.
pub spec fn Frame.shows(self, spot: Point, height: Int) -> Bool {
  depth = @altitude - height
  east = spot.east - @position.east
  north = spot.north - @position.north
  ahead = east * @heading.east + north * @heading.north
  right = east * @heading.north - north * @heading.east
  depth > 0
    and lands_on_sensor(ahead, depth, @camera.focal_length, @camera.sensor_along)
    and lands_on_sensor(right, depth, @camera.focal_length, @camera.sensor_across)
}

// `offset` is scaled by `unit`, as it's measured along a Direction.
spec fn lands_on_sensor(offset: Int, depth: Int, focal_length: Int, side: Int) -> Bool {
  -(side * depth * unit) <= 2 * focal_length * offset <= side * depth * unit
}

// A distance from the camera, along the direction of flight and across it, scaled by `unit`.
pub data Offset { ahead: i128, right: i128 }

pub fn Frame.offset_to(self, spot: Point) -> Offset {
  east: i128 = spot.east - @position.east
  north: i128 = spot.north - @position.north
  Offset {
    ahead: east * @heading.east + north * @heading.north,
    right: east * @heading.north - north * @heading.east,
  }
}

fn Frame.has_spot(self, spot: Point, height: Height) -> Bool {
  claim result == @shows(spot, height)

  offset = @offset_to(spot)
  depth: i128 = @altitude - height
  depth > 0
    and 2 * @camera.focal_length * offset.ahead.abs() <= depth * @camera.sensor_along * unit
    and 2 * @camera.focal_length * offset.right.abs() <= depth * @camera.sensor_across * unit
}

pub fn Frame.contains(self, cell: Cell) -> Bool {
  // **No spot is credited with a photograph that doesn't show it,** and none is denied one.
  claim result == (cell.height is some(height) and @shows_all(cell.area, height))

  height = cell.height else return false
  proof corners_decide(self, cell.area, height)
  cell.area.corners().all(corner => @has_spot(corner, height))
}

pub spec fn Frame.shows_all(self, area: Rectangle, height: Int) -> Bool {
  every spot: Point {
    if area.has(spot) { @shows(spot, height) }
  }
}

// A footprint is convex, so it has a whole rectangle if it has the corners.
proof fn corners_decide(frame: Frame, area: Rectangle, height: Int) {
  claim frame.shows_all(area, height) == area.corners().all(corner => frame.shows(corner, height))

  corners = area.corners()
  prove every corner in corners { area.has(corner) }
  if corners.all(corner => frame.shows(corner, height)) {
    prove every spot: Point {
      if area.has(spot) { frame.shows(spot, height) }
    } by {
      south = Point { east: spot.east, north: area.south }
      north = Point { east: spot.east, north: area.north }
      shows_between(frame, corners[0], south, corners[1], height)
      shows_between(frame, corners[3], north, corners[2], height)
      shows_between(frame, south, spot, north, height)
    }
  }
}

proof fn shows_between(frame: Frame, first: Point, middle: Point, last: Point, height: Int) {
  claim if frame.shows(first, height)
      and frame.shows(last, height)
      and (first.north == middle.north == last.north and first.east <= middle.east <= last.east
        or first.east == middle.east == last.east and first.north <= middle.north <= last.north) {
    frame.shows(middle, height)
  }
}
