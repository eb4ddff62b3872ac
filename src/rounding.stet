// Moves a repair's added photographs to whole meters. A repair has little to spare, so the nearest
// meters can take a cell out of a frame, or a camera into the ground.
import ./choice { cells_in_each, positions }
import ./clearance { is_buried, is_clear }
import ./frame { Frame }
import ./geometry { Point, max_coordinate, max_height, meter }
import ./patches { Patch, Thin, find_thin }
import ./places { Place }
import ./plan { Photo }
import ./terrain { Terrain }

// Between them, `originals` and `chosen` contain each patch `needed` times, and they still do
// afterward.
pub fn to_whole_meters(
  terrain: Terrain,
  patches: [Patch],
  originals: [Frame],
  needed: Int,
  chosen: [Place],
) -> List<Place> {
  proved require every place in chosen { not is_buried(place.photo.frame, terrain) }

  // **None is lost, renamed, moved by more than a meter or put in the ground.**
  claim result.size == chosen.size
  claim every i in 0..chosen.size { may_replace(result[i], chosen[i], terrain) }

  // **They all go to the nearest meters, unless that would spoil the repair.**
  spec at_nearest = chosen.map(place => nearest(place.photo.frame))
  claim if (every frame in at_nearest { not is_buried(frame, terrain) })
      and (every patch in patches {
        (originals + at_nearest).count(frame => patch.is_in(frame)) >= needed
      }) {
    result.map(place => place.photo.frame) == at_nearest
  }

  rounded = chosen.map(place => nearest(place.photo.frame))
  if rounded.all(frame => is_clear(frame, terrain))
      and find_thin(patches, originals + rounded, needed).is_empty() {
    return chosen.map(place => moved(place, nearest(place.photo.frame)))
  }

  thin = find_thin(patches, originals, needed)
  round_the_rest(terrain, thin, round_in_turn(terrain, thin, chosen))
}

spec fn may_replace(rounded: Place, place: Place, terrain: Terrain) -> Bool {
  is_within_a_meter(rounded.photo, place.photo, 0)
    and rounded.after == place.after
    and not is_buried(rounded.photo.frame, terrain)
    and (is_whole(rounded.photo.frame) or rounded == place)
}

// Whether they differ only in east, north and altitude, and by at most a meter in each, once
// `place` has climbed.
pub spec fn is_within_a_meter(photo: Photo, place: Photo, climb: Int) -> Bool {
  (photo.name, photo.line) == (place.name, place.line) and is_near(photo.frame, place.frame, climb)
}

spec fn is_near(here: Frame, there: Frame, climb: Int) -> Bool {
  (here.camera, here.heading) == (there.camera, there.heading)
    and (here.position.east - there.position.east).abs() <= meter
    and (here.position.north - there.position.north).abs() <= meter
    and (here.altitude - (there.altitude + climb * meter)).abs() <= meter
}

pub fn is_whole(frame: Frame) -> Bool {
  frame.position.east % meter == 0
    and frame.position.north % meter == 0
    and frame.altitude % meter == 0
}

// Gives each place one turn, and doesn't count the cells that others gain by moving. A place stays
// where it is if every position in whole meters would then lose a cell.
fn round_in_turn(terrain: Terrain, thin: [Thin], chosen: [Place]) -> List<Place> {
  proved require every place in chosen { not is_buried(place.photo.frame, terrain) }

  claim result.size == chosen.size
  claim every i in 0..chosen.size { may_replace(result[i], chosen[i], terrain) }

  cells_in = cells_in_each(thin, chosen)
  var spare = spare_photos(thin, cells_in), rounded = List<Place>()
  for at, place in chosen {
    to_keep = cells_in[at].filter(cell => spare[cell] == 0)
    frame = whole_frames_near(place.photo.frame).first_where(each => {
      is_clear(each, terrain) and to_keep.all(cell => thin[cell].patch.is_in(each))
    }) else place.photo.frame

    for cell in cells_in[at] {
      if not thin[cell].patch.is_in(frame) { spare[cell] -= 1 }
    }

    rounded.push(moved(place, frame))
  }

  rounded
}

// A position in whole meters, above the ground, for the photograph that's `at` in a list.
data Move { at: Size, frame: Frame }

// Makes the first move that leaves no cell thin, again and again, until there's none.
fn round_the_rest(terrain: Terrain, thin: [Thin], places: [Place]) -> List<Place> {
  claim result.size == places.size
  claim every i in 0..places.size {
    result[i] == places[i]
      or not is_whole(places[i].photo.frame) and may_replace(result[i], places[i], terrain)
  }

  moves = moves_for(terrain, places)
  if moves.is_empty() { return copy places }

  cells_before = cells_in_each(thin, places)
  cells_after = cells_in_each(thin, moves.map(move => moved(places[move.at], move.frame)))
  var spare = spare_photos(thin, cells_before), rounded = copy places

  // A move that would leave a cell thin waits on that cell, until another move puts it in a frame.
  // Trying them all again after each move would take too long.
  var to_try = Heap.of(positions(moves.size), is_earlier), waiting = Map<Size, List<Size>>()
  while to_try.pop(is_earlier) is some(next) {
    move = moves[next]
    if is_whole(rounded[move.at].photo.frame) { continue }

    needed_cell = cells_before[move.at].first_where(cell => {
      spare[cell] == 0 and not thin[cell].patch.is_in(move.frame)
    })

    if needed_cell is some(cell) {
      waiting.get_or_insert(cell, []).push(next)
      continue
    }

    rounded[move.at] = moved(places[move.at], move.frame)
    for cell in cells_before[move.at] { spare[cell] -= 1 }
    for cell in cells_after[next] {
      spare[cell] += 1
      for freed in waiting.swap_remove(cell) else [] { to_try.push(freed, is_earlier) }
    }
  }

  rounded
}

fn is_earlier(a: Size, b: Size) -> Bool { a < b }

// Those of the unrounded photographs, in the plan's order, and each one's closest first.
fn moves_for(terrain: Terrain, places: [Place]) -> List<Move> {
  claim every move in result {
    move.at < places.size
      and not is_whole(places[move.at].photo.frame)
      and may_replace(moved(places[move.at], move.frame), places[move.at], terrain)
  }

  var moves = List<Move>()
  for at, place in places {
    if is_whole(place.photo.frame) { continue }
    for frame in whole_frames_near(place.photo.frame) {
      if is_clear(frame, terrain) { moves.push(Move { at, frame }) }
    }
  }

  moves
}

// How many photographs each cell can afford to lose, given the cells in each added one.
fn spare_photos(thin: [Thin], cells_in: [List<Size>]) -> List<Int> {
  var spare = thin.map(cell => -cell.lacks)
  for cells in cells_in {
    for cell in cells { spare[cell] += 1 }
  }

  spare
}

fn moved(place: Place, frame: Frame) -> Place {
  Place { ..place, photo: Photo { ..place.photo, frame } }
}

spec fn rounds_to(length: Int, whole: Int) -> Bool {
  whole % meter == 0 and whole - meter / 2 <= length < whole + meter / 2
}

fn nearest(frame: Frame) -> Frame {
  claim rounds_to(frame.position.east, result.position.east)
    and rounds_to(frame.position.north, result.position.north)
    and rounds_to(frame.altitude, result.altitude)

  position = Point {
    east: nearest_meter(frame.position.east),
    north: nearest_meter(frame.position.north),
  }

  Frame { ..frame, position, altitude: nearest_meter(frame.altitude) }
}

// A half goes up.
fn nearest_meter(length: Int) -> Int { (length + meter / 2).floor_div(meter) * meter }

// The closest come first. On a tie, it's the farthest east, then north, then up.
fn whole_frames_near(frame: Frame) -> List<Frame> {
  claim every each in result { is_whole(each) and is_near(each, frame, 0) }

  var near = List<Frame>()
  for east in whole_meters_near(frame.position.east, max_coordinate) {
    for north in whole_meters_near(frame.position.north, max_coordinate) {
      for altitude in whole_meters_near(frame.altitude, max_height) {
        near.push(Frame { ..frame, position: Point { east, north }, altitude })
      }
    }
  }

  near.sorted_by(each => squared_distance(each, frame))
}

// Those that are within a meter of `length`, and within `limit` of 0. The greatest is first.
fn whole_meters_near(length: Int, limit: Int) -> List<Int> {
  middle = nearest_meter(length)
  [middle + meter, middle, middle - meter].filter(
    each => (each - length).abs() <= meter and each.abs() <= limit
  )
}

fn squared_distance(a: Frame, b: Frame) -> Int {
  (a.position.east - b.position.east).pow(2)
    + (a.position.north - b.position.north).pow(2)
    + (a.altitude - b.altitude).pow(2)
}
