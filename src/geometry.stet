// Positions on the map. Every length is a whole number of micrometers, so whether a point is in a
// frame or inside a boundary has an exact answer, with no tolerance to choose.

pub const meter = 1_000_000

// These limits are far beyond any map of the Earth, and keep every product within an i128.
pub const max_coordinate = 100_000_000 * meter
pub const max_height = 1_000_000 * meter

pub type Coordinate = Int where -max_coordinate <= it <= max_coordinate
pub type Height = Int where -max_height <= it <= max_height

pub data Point { east: Coordinate, north: Coordinate }

pub data Rectangle { west: Coordinate, east: Coordinate, south: Coordinate, north: Coordinate }
  where west <= east and south <= north

// Its edges count as part of it.
pub fn Rectangle.has(self, point: Point) -> Bool {
  @west <= point.east <= @east and @south <= point.north <= @north
}

// Leaves out the north and east edges, so that each spot of a grid belongs to just one cell.
pub spec fn Rectangle.owns(self, spot: Point) -> Bool {
  @west <= spot.east < @east and @south <= spot.north < @north
}

pub fn Rectangle.corners(self) -> [Point; 4] {
  [
    Point { east: @west, north: @south },
    Point { east: @east, north: @south },
    Point { east: @east, north: @north },
    Point { east: @west, north: @north },
  ]
}

pub fn Rectangle.center(self) -> Point {
  Point { east: (@west + @east) / 2, north: (@south + @north) / 2 }
}

// A level piece of ground. It has no height where the elevation grid has a hole.
pub data Cell { area: Rectangle, height: Height? }

// The length of a Direction, to within rounding.
pub const unit = 1_000_000_000

type Component = Int where -unit <= it <= unit

pub data Direction { east: Component, north: Component } where east != 0 or north != 0

// A heading is in degrees clockwise from north. The four cardinal ones come out exact.
pub fn Direction.from_heading(degrees: F64) -> Direction {
  require -360.0 <= degrees <= 360.0

  radians = degrees.to_radians()
  Direction { east: component(radians.sin()), north: component(radians.cos()) }
}

pub fn Direction.reversed(self) -> Direction { Direction { east: -@east, north: -@north } }
pub fn Direction.turned_right(self) -> Direction { Direction { east: @north, north: -@east } }

// The nearest of the eight points of the compass.
pub fn Direction.compass_point(self) -> Str {
  names = ["north", "northeast", "east", "southeast", "south", "southwest", "west", "northwest"]
  eighths = (F64(@east).atan2(F64(@north)).to_degrees() / 45.0).round()
  names[(eighths.to_int() else panic("an angle is finite")).floor_mod(8)]
}

fn component(fraction: F64) -> Component {
  (fraction * F64(unit)).round().to_int(-unit, unit) else panic("a sine is between -1 and 1")
}

// Rounds to the nearest micrometer. Returns none if it's out of range, or not a number.
pub fn from_meters(meters: F64) -> Coordinate? {
  (meters * F64(meter)).round().to_int(-max_coordinate, max_coordinate)
}

pub fn to_meters(length: Int) -> F64 { F64(length) / F64(meter) }
