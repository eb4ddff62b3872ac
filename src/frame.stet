// What a downward-facing pinhole camera sees. A point that's `depth` below the lens and `offset` to
// one side lands `offset * focal_length / depth` from the middle of the sensor.
import ./geometry { Cell, Direction, Height, Point, Rectangle, meter, unit }

pub type FocalLength = Int where meter / 1000 <= it <= 10 * meter
pub type SensorSide = Int where 1 <= it <= meter

// The sensor's sides are named by how they lie against the direction of flight.
pub data Camera { focal_length: FocalLength, sensor_along: SensorSide, sensor_across: SensorSide }

pub data Frame { camera: Camera, position: Point, altitude: Height, heading: Direction }

// Whether the photograph shows this spot of ground. The edge of the frame counts.
pub spec fn Frame.shows(self, spot: Point, height: Int) -> Bool {
  depth = @altitude - height
  east = spot.east - @position.east
  north = spot.north - @position.north
  ahead = east * @heading.east + north * @heading.north
  right = east * @heading.north - north * @heading.east
  depth > 0
    and lands_on_sensor(ahead, depth, @camera.focal_length, @camera.sensor_along)
    and lands_on_sensor(right, depth, @camera.focal_length, @camera.sensor_across)
}

// `offset` is scaled by `unit`, as it's measured along a Direction.
spec fn lands_on_sensor(offset: Int, depth: Int, focal_length: Int, side: Int) -> Bool {
  -(side * depth * unit) <= 2 * focal_length * offset <= side * depth * unit
}

// A distance from the camera, along the direction of flight and across it, scaled by `unit`.
pub data Offset { ahead: i128, right: i128 }

pub fn Frame.offset_to(self, spot: Point) -> Offset {
  east: i128 = spot.east - @position.east
  north: i128 = spot.north - @position.north
  Offset {
    ahead: east * @heading.east + north * @heading.north,
    right: east * @heading.north - north * @heading.east,
  }
}

fn Frame.has_spot(self, spot: Point, height: Height) -> Bool {
  claim result == @shows(spot, height)

  offset = @offset_to(spot)
  depth: i128 = @altitude - height
  depth > 0
    and 2 * @camera.focal_length * offset.ahead.abs() <= depth * @camera.sensor_along * unit
    and 2 * @camera.focal_length * offset.right.abs() <= depth * @camera.sensor_across * unit
}

pub fn Frame.contains(self, cell: Cell) -> Bool {
  // **No spot is credited with a photograph that doesn't show it,** and none is denied one.
  claim result == (cell.height is some(height) and @shows_all(cell.area, height))

  height = cell.height else return false
  proof corners_decide(self, cell.area, height)
  cell.area.corners().all(corner => @has_spot(corner, height))
}

pub spec fn Frame.shows_all(self, area: Rectangle, height: Int) -> Bool {
  every spot: Point {
    if area.has(spot) { @shows(spot, height) }
  }
}

// A footprint is convex, so it has a whole rectangle if it has the corners.
proof fn corners_decide(frame: Frame, area: Rectangle, height: Int) {
  claim frame.shows_all(area, height) == area.corners().all(corner => frame.shows(corner, height))

  corners = area.corners()
  if corners.all(corner => frame.shows(corner, height)) {
    prove every spot: Point {
      if area.has(spot) { frame.shows(spot, height) }
    } by {
      south = Point { east: spot.east, north: area.south }
      north = Point { east: spot.east, north: area.north }

      // Each of those is on a side of the area, between two corners.
      shows_between(frame, corners[0], south, corners[1], height)
      shows_between(frame, corners[3], north, corners[2], height)

      // The spot lies between those two, on the south and north sides.
      shows_between(frame, south, spot, north, height)
    }
  }
}

proof fn shows_between(frame: Frame, first: Point, middle: Point, last: Point, height: Int) {
  claim if frame.shows(first, height)
      and frame.shows(last, height)
      and (first.north == middle.north == last.north and first.east <= middle.east <= last.east
        or first.east == middle.east == last.east and first.north <= middle.north <= last.north) {
    frame.shows(middle, height)
  }
}

// From farther above the ground, a camera shows all that it did.
pub proof fn deeper_shows_more(near: Frame, near_ground: Int, far: Frame, far_ground: Int) {
  require far == Frame { ..near, altitude: far.altitude }
  require far.altitude - far_ground >= near.altitude - near_ground

  claim every spot: Point {
    if near.shows(spot, near_ground) { far.shows(spot, far_ground) }
  }
}

// It's false only if the frame shows none of the area, at any height from `lowest` up.
pub fn Frame.may_show(self, area: Rectangle, lowest: Height) -> Bool {
  claim every spot: Point, height: Height {
    if area.has(spot) and height >= lowest and @shows(spot, height) { result }
  }

  reach = @reach(lowest)
  area.west - reach.east <= @position.east <= area.east + reach.east
    and area.south - reach.north <= @position.north <= area.north + reach.north
}

// How far east or west, and north or south, of the camera a spot can be.
data Reach { east: i128, north: i128 }

spec fn Frame.is_within(self, reach: Reach, spot: Point) -> Bool {
  (spot.east - @position.east).abs() <= reach.east
    and (spot.north - @position.north).abs() <= reach.north
}

// Bounds what the frame shows of any ground that's no lower than `lowest`.
fn Frame.reach(self, lowest: Height) -> Reach {
  claim every spot: Point, height: Height {
    if height >= lowest and @shows(spot, height) { @is_within(result, spot) }
  }

  depth: i128 = max(@altitude - lowest, 0)
  along = depth * @camera.sensor_along * unit
  across = depth * @camera.sensor_across * unit
  (east, north) = (@heading.east, @heading.north)
  divisor = 2 * @camera.focal_length * i128(east * east + north * north)
  reach = Reach {
    east: (along * east.abs() + across * north.abs()) / divisor,
    north: (along * north.abs() + across * east.abs()) / divisor,
  }

  prove every spot: Point, height: Height {
    if height >= lowest and @shows(spot, height) { @is_within(reach, spot) }
  } by {
    x = spot.east - @position.east
    y = spot.north - @position.north
    turned_back(x, y, east, north, 2 * @camera.focal_length, along, across)
    turned_back(y, x, north, east, 2 * @camera.focal_length, along, across)
  }

  reach
}

// Limits on (x, y) along the direction (a, b) and across it give a limit on x.
proof fn turned_back(x: Int, y: Int, a: Int, b: Int, scale: Int, along: Int, across: Int) {
  require scale > 0, a != 0 or b != 0
  require (scale * (x * a + y * b)).abs() <= along, (scale * (x * b - y * a)).abs() <= across

  claim x.abs() <= (along * a.abs() + across * b.abs()) / (scale * (a * a + b * b))

  ahead = scale * (x * a + y * b)
  right = scale * (x * b - y * a)
  product_bound(ahead, along, a)
  product_bound(right, across, b)
}

proof fn product_bound(x: Int, limit: Int, factor: Int) {
  require x.abs() <= limit
  claim (x * factor).abs() <= limit * factor.abs()
}
