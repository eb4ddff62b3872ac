// The places on a plan's lines where a photograph may be added.
import ./frame { Frame }
import ./geometry { Point }
import ./plan { Photo, Plan }

// How far a place is from one photograph to the next.
pub table Step   | quarters: Int | letter: Str {
  quarter        | 1             | "a"
  half           | 2             | "b"
  three_quarters | 3             | "c"
}

// `after` is the position, in the plan's list, of the photograph before it.
pub data Place { after: Size, step: Step, photo: Photo }

pub fn frames_of(places: [Place]) -> List<Frame> { places.map(place => place.photo.frame) }

// They're in the plan's order, and include those that are in the ground.
pub fn find(plan: Plan) -> List<Place> {
  // **A place is on the way from one photograph to the next on its line.**
  claim every place in result {
    place.after + 1 < plan.photos.size
      and place.is_between(plan.photos[place.after], plan.photos[place.after + 1])
  }

  names = Set.of(plan.photos.map(photo => photo.name))
  var places = List<Place>()
  for next in 1..plan.photos.size {
    (from, to) = (plan.photos[next - 1], plan.photos[next])
    if from.line != to.line or from.frame.position == to.frame.position { continue }

    for step in Step.all {
      // Two places can't end up with one name, as what's before the letter differs.
      var name = from.name + step.letter
      while names.has(name) { name += "+" }

      photo = Photo { name, line: from.line, frame: frame_between(from.frame, to.frame, step) }
      places.push(Place { after: next - 1, step, photo })
    }
  }

  places
}

pub spec fn Place.is_between(self, from: Photo, to: Photo) -> Bool {
  (a, here, b) = (from.frame, @photo.frame, to.frame)
  from.line == @photo.line == to.line
    and a.position != b.position
    and here.camera == a.camera
    and here.heading == a.heading
    and is_part_way(a.position.east, here.position.east, b.position.east, @step)
    and is_part_way(a.position.north, here.position.north, b.position.north, @step)
    and is_part_way(a.altitude, here.altitude, b.altitude, @step)
}

// To within half a micrometer.
spec fn is_part_way(from: Int, here: Int, to: Int, step: Step) -> Bool {
  (4 * here - (from * (4 - step.quarters) + to * step.quarters)).abs() <= 2
}

fn frame_between(from: Frame, to: Frame, step: Step) -> Frame {
  position = Point {
    east: between(from.position.east, to.position.east, step),
    north: between(from.position.north, to.position.north, step),
  }

  Frame { ..from, position, altitude: between(from.altitude, to.altitude, step) }
}

// Rounds to the nearest micrometer.
fn between(from: Int, to: Int, step: Step) -> Int {
  from + ((to - from) * step.quarters + 2).floor_div(4)
}
