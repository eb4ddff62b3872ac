// Values that several modules' tests use. All of their arguments are in meters.
import ./frame { Camera, Frame }
import ./geometry { Cell, Direction, Point, Rectangle, meter }

pub fn point(east: Int, north: Int) -> Point { Point { east: east * meter, north: north * meter } }

pub fn square(west: Int, south: Int, size: Int) -> Rectangle {
  Rectangle {
    west: west * meter,
    east: (west + size) * meter,
    south: south * meter,
    north: (south + size) * meter,
  }
}

pub fn cell(west: Int, south: Int, size: Int, height: Int) -> Cell {
  Cell { area: square(west, south, size), height: height * meter }
}

// From 100 m above the ground, this sees 50 m along the flight and 100 m across it.
pub fn frame_at(east: Int, north: Int, altitude: Int, heading: Int = 0) -> Frame {
  Frame {
    camera: Camera { focal_length: 40_000, sensor_along: 20_000, sensor_across: 40_000 },
    position: point(east, north),
    altitude: altitude * meter,
    heading: Direction.from_heading(F64(heading)),
  }
}
