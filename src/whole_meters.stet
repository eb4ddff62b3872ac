// The positions in whole meters that are near a camera's own.
import ./frame { Frame }
import ./geometry { Point, max_coordinate, max_height, meter }

pub fn is_whole(frame: Frame) -> Bool {
  frame.position.east % meter == 0
    and frame.position.north % meter == 0
    and frame.altitude % meter == 0
}

// Whether `rounded` is `exact` with its east, north and altitude each taken to whole meters, up or
// down, by at most a meter.
pub spec fn is_rounding_of(rounded: Frame, exact: Frame) -> Bool {
  is_whole(rounded)
    and (rounded.camera, rounded.heading) == (exact.camera, exact.heading)
    and (rounded.position.east - exact.position.east).abs() <= meter
    and (rounded.position.north - exact.position.north).abs() <= meter
    and (rounded.altitude - exact.altitude).abs() <= meter
}

spec fn rounds_to(length: Int, whole: Int) -> Bool {
  whole % meter == 0 and whole - meter / 2 <= length < whole + meter / 2
}

pub fn nearest(frame: Frame) -> Frame {
  claim rounds_to(frame.position.east, result.position.east)
    and rounds_to(frame.position.north, result.position.north)
    and rounds_to(frame.altitude, result.altitude)

  position = Point {
    east: nearest_meter(frame.position.east),
    north: nearest_meter(frame.position.north),
  }

  Frame { ..frame, position, altitude: nearest_meter(frame.altitude) }
}

// A half goes up.
fn nearest_meter(length: Int) -> Int { (length + meter / 2).floor_div(meter) * meter }

// The closest come first. On a tie, it's the farthest east, then north, then up.
pub fn whole_frames_near(frame: Frame) -> List<Frame> {
  claim every each in result { is_rounding_of(each, frame) }
  claim every each: Frame {
    if is_rounding_of(each, frame) { result.has(each) }
  }

  easts = whole_meters_near(frame.position.east, max_coordinate)
  norths = whole_meters_near(frame.position.north, max_coordinate)
  altitudes = whole_meters_near(frame.altitude, max_height)
  var near = List<Frame>()
  for i, east in easts {
    invariant every each in near { is_rounding_of(each, frame) }
    invariant every each: Frame {
      if is_rounding_of(each, frame) and easts[..i].has(each.position.east) { near.has(each) }
    }

    for j, north in norths {
      invariant every each in near { is_rounding_of(each, frame) }
      invariant every each: Frame {
        if is_rounding_of(each, frame)
            and (easts[..i].has(each.position.east)
              or each.position.east == east and norths[..j].has(each.position.north)) {
          near.has(each)
        }
      }

      position = Point { east, north }
      here = altitudes.map(altitude => Frame { ..frame, position, altitude })
      prove every each: Frame {
        if is_rounding_of(each, frame) and each.position == position { here.has(each) }
      }

      near.append(here)
    }
  }

  near.sorted_by(each => squared_distance(each, frame))
}

// Those that are within a meter of `length`, and within `limit` of 0. The greatest is first.
fn whole_meters_near(length: Int, limit: Int) -> List<Int> {
  claim every each: Int {
    result.has(each)
      == (each % meter == 0 and (each - length).abs() <= meter and each.abs() <= limit)
  }

  middle = nearest_meter(length)
  [middle + meter, middle, middle - meter].filter(
    each => (each - length).abs() <= meter and each.abs() <= limit
  )
}

fn squared_distance(a: Frame, b: Frame) -> Int {
  (a.position.east - b.position.east).pow(2)
    + (a.position.north - b.position.north).pow(2)
    + (a.altitude - b.altitude).pow(2)
}
