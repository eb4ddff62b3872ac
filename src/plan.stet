// A flight plan, and the JSON file that it's kept in.
import json { Json }
import ./boundary { Boundary }
import ./frame { Camera, FocalLength, Frame, SensorSide }
import ./geometry { Coordinate, Direction, Height, Point, from_meters }
import ./plan_fields

pub type RequiredPhotos = Int where it >= 1

// `line` counts from 0, in the order of the file.
pub data Photo { name: Text, line: Size, frame: Frame }

pub data Plan { boundary: Boundary, required_photos: RequiredPhotos, photos: List<Photo> }

pub fn Plan.frames(self) -> List<Frame> { @photos.map(photo => photo.frame) }

pub data PlanError { message: Text }

// Other fields are skipped here. plan_fields.stet says which ones a plan may have.
data PlanFile is Json {
  camera: CameraEntry,
  boundary: Outline,
  required_photos: RequiredPhotos,
  lines: List<LineEntry>,
}

data CameraEntry { focal_length_mm: FocalMm, sensor_along_mm: SensorMm, sensor_across_mm: SensorMm }
data LineEntry { heading: Degrees, photos: List<PhotoEntry> }
data PhotoEntry { name: Name, east: Meters, north: Meters, altitude: Altitude }

type Outline = List<(Meters, Meters)> where it.size >= 3, "must have at least 3 corners"
type Name = Text where not it.is_blank(), "can't be blank"
type Meters = F64 where -1e8 <= it <= 1e8, "must be within 100,000 km of 0"
type Altitude = F64 where -1e6 <= it <= 1e6, "must be within 1,000 km of 0"
type Degrees = F64 where -360.0 <= it <= 360.0, "must be -360 to 360"
type FocalMm = F64 where 1.0 <= it <= 10_000.0, "must be 1 to 10000"
type SensorMm = F64 where 0.001 <= it <= 1000.0, "must be 0.001 to 1000"

pub fn read(text: Str) -> Plan {
  // This comes first, so that a misspelled field is named as it's written.
  plan_fields.check(text) catch e { fail PlanError { message: e.message } }
  file = json.decode<PlanFile>(text) catch e { fail PlanError { message: "{e}" } }
  camera = Camera {
    focal_length: length(file.camera.focal_length_mm / 1000.0),
    sensor_along: length(file.camera.sensor_along_mm / 1000.0),
    sensor_across: length(file.camera.sensor_across_mm / 1000.0),
  }

  var photos = List<Photo>(), names = Set<Text>()
  for index, line in file.lines {
    heading = Direction.from_heading(line.heading)
    for photo in line.photos {
      // A row that was pasted twice would count as a second view of the ground.
      if names.has(photo.name) { fail PlanError { message: "{photo.name} is listed twice" } }
      names.add(photo.name)

      position = to_point(photo.east, photo.north)
      frame = Frame { camera, position, altitude: length(photo.altitude), heading }
      photos.push(Photo { name: photo.name, line: index, frame })
    }
  }

  corners = file.boundary.map(((east, north)) => to_point(east, north))
  Plan { boundary: Boundary { corners }, required_photos: file.required_photos, photos }
}

fn to_point(east: Meters, north: Meters) -> Point {
  Point { east: length(east), north: length(north) }
}

fn length(meters: F64) -> Coordinate {
  from_meters(meters) else panic("the file's types have checked the range")
}
