// Values that several modules' tests use. All of their arguments are in meters.
import random
import ./boundary { Boundary }
import ./frame { Camera, Frame }
import ./geometry { Cell, Coordinate, Direction, Point, Height, Rectangle, meter }
import ./patches { Patch }
import ./plan { Photo, Plan }
import ./terrain { Terrain }

pub fn point(east: Int, north: Int) -> Point { Point { east: east * meter, north: north * meter } }

pub fn square(west: Int, south: Int, size: Int) -> Rectangle {
  Rectangle {
    west: west * meter,
    east: (west + size) * meter,
    south: south * meter,
    north: (south + size) * meter,
  }
}

pub fn cell(west: Int, south: Int, size: Int, height: Int) -> Cell {
  Cell { area: square(west, south, size), height: height * meter }
}

// From 100 m above the ground, this sees 50 m along the flight and 100 m across it.
pub fn frame_at(east: Int, north: Int, altitude: Int, heading: Int = 0) -> Frame {
  Frame {
    camera: Camera { focal_length: 40_000, sensor_along: 20_000, sensor_across: 40_000 },
    position: point(east, north),
    altitude: altitude * meter,
    heading: Direction.from_heading(F64(heading)),
  }
}

// A grid of 10 m cells, with its southwest corner at the origin. A height of -9999 is a hole.
pub fn terrain_of(rows: [List<Int>]) -> Terrain {
  heights = rows.map(row => row.map(height => known_height(height)))
  eastings = List.filled_by(rows[0].size + 1, i => Coordinate(10 * i * meter))
  northings = List.filled_by(rows.size + 1, i => Coordinate(10 * (rows.size - i) * meter))
  Terrain.of(eastings, northings, heights) else panic("the rows should be of one length")
}

fn known_height(meters: Int) -> Height? {
  if meters == -9999 { none } else { meters * meter }
}

// The photographs are named p1, p2 and so on, and are on one line.
pub fn plan_of(area: Rectangle, required_photos: Int, frames: [Frame]) -> Plan {
  Plan {
    boundary: Boundary { corners: copy area.corners()[..] },
    required_photos,
    photos: List.filled_by(frames.size, i => Photo { name: "p{i + 1}", line: 0, frame: frames[i] }),
  }
}

pub fn patch(west: Int, south: Int, height: Int) -> Patch {
  Patch { area: square(west, south, 10), height: height * meter }
}

// Enough to be split several times, with a few pits and peaks.
pub fn scattered_patches(edit rng: random.Rng) -> List<Patch> {
  List.filled_by(rng.below(200), _ => {
    height = if rng.below(20) == 0 { rng.below(1000) - 400 } else { rng.below(40) }
    patch(10 * rng.below(30), 10 * rng.below(30), height)
  })
}

// The highest of them see all of the scattered patches.
pub fn scattered_frames(edit rng: random.Rng) -> List<Frame> {
  List.filled_by(rng.below(30), _ => {
    altitude = rng.below(if rng.below(5) == 0 { 2000 } else { 300 })
    frame_at(rng.below(400) - 50, rng.below(400) - 50, altitude, rng.below(360))
  })
}
