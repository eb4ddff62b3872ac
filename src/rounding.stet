// Moves a repair's added photographs to whole meters. A repair has little to spare, so the nearest
// meters can take a cell out of a frame, or a camera into the ground.
import ./clearance { is_buried, is_clear }
import ./frame { Frame }
import ./geometry { Point, max_coordinate, max_height, meter }
import ./move_queue { Queue }
import ./patches { Patch, Thin, cells_in_each, find_thin }
import ./places { Place, frames_of }
import ./plan { Photo }
import ./terrain { Terrain }

// Between them, `originals` and `chosen` contain each patch `needed` times, and they still do
// afterward.
pub fn to_whole_meters(
  terrain: Terrain,
  patches: [Patch],
  originals: [Frame],
  needed: Int,
  chosen: [Place],
) -> List<Place> {
  proved require every place in chosen { not is_buried(place.photo.frame, terrain) }

  // **None is lost, renamed, moved by more than a meter or put in the ground.**
  claim result.size == chosen.size
  claim every i in 0..chosen.size { may_replace(result[i], chosen[i], terrain) }

  // **They all go to the nearest meters, unless that would spoil the repair.**
  spec at_nearest = chosen.map(place => nearest(place.photo.frame))
  claim if (every frame in at_nearest { not is_buried(frame, terrain) })
      and (every patch in patches {
        (originals + at_nearest).count(frame => patch.is_in(frame)) >= needed
      }) {
    result.map(place => place.photo.frame) == at_nearest
  }

  // **One is left unrounded only if no whole meters would do,** with the rest where they end up.
  claim are_stuck(result, terrain, patches, originals, needed)

  rounded = chosen.map(place => nearest(place.photo.frame))
  if rounded.all(frame => is_clear(frame, terrain))
      and find_thin(patches, originals + rounded, needed).is_empty() {
    return chosen.map(place => moved(place, nearest(place.photo.frame)))
  }

  thin = find_thin(patches, originals, needed)
  round_the_rest(terrain, thin, round_in_turn(terrain, thin, chosen))
}

spec fn may_replace(rounded: Place, place: Place, terrain: Terrain) -> Bool {
  is_within_a_meter(rounded.photo, place.photo, 0)
    and rounded.after == place.after
    and not is_buried(rounded.photo.frame, terrain)
    and (is_whole(rounded.photo.frame) or rounded == place)
}

// Whether they differ only in east, north and altitude, and by at most a meter in each, once
// `place` has climbed.
pub spec fn is_within_a_meter(photo: Photo, place: Photo, climb: Int) -> Bool {
  (photo.name, photo.line) == (place.name, place.line) and is_near(photo.frame, place.frame, climb)
}

spec fn is_near(here: Frame, there: Frame, climb: Int) -> Bool {
  (here.camera, here.heading) == (there.camera, there.heading)
    and (here.position.east - there.position.east).abs() <= meter
    and (here.position.north - there.position.north).abs() <= meter
    and (here.altitude - (there.altitude + climb * meter)).abs() <= meter
}

spec fn is_whole_near(here: Frame, there: Frame) -> Bool {
  is_whole(here) and is_near(here, there, 0)
}

// Whether an unrounded photograph could go to `to`, if coverage didn't matter.
pub spec fn is_a_move(from: Frame, to: Frame, terrain: Terrain) -> Bool {
  not is_whole(from) and is_whole_near(to, from) and not is_buried(to, terrain)
}

// Whether each such move of each of the places would leave a patch thin.
pub spec fn are_stuck(
  places: [Place],
  terrain: Terrain,
  patches: [Patch],
  originals: [Frame],
  needed: Int,
) -> Bool {
  every place in places, frame: Frame {
    if is_a_move(place.photo.frame, frame, terrain) {
      any patch in patches {
        originals.count(each => patch.is_in(each)) + views_after(places, place, frame, patch)
          < needed
      }
    }
  }
}

spec fn views(places: [Place], patch: Patch) -> Int {
  places.count(place => patch.is_in(place.photo.frame))
}

// How many would contain the patch, if `one` of them went to `frame`.
pub spec fn views_after(places: [Place], one: Place, frame: Frame, patch: Patch) -> Int {
  views(places, patch) - Int(patch.is_in(one.photo.frame)) + Int(patch.is_in(frame))
}

pub fn is_whole(frame: Frame) -> Bool {
  frame.position.east % meter == 0
    and frame.position.north % meter == 0
    and frame.altitude % meter == 0
}

// Gives each place one turn, and doesn't count the cells that others gain by moving. A place stays
// where it is if every position in whole meters would then lose a cell.
fn round_in_turn(terrain: Terrain, thin: [Thin], chosen: [Place]) -> List<Place> {
  proved require every place in chosen { not is_buried(place.photo.frame, terrain) }

  claim result.size == chosen.size
  claim every i in 0..chosen.size { may_replace(result[i], chosen[i], terrain) }

  cells_in = cells_in_each(thin, frames_of(chosen))
  var spare = spare_photos(thin, cells_in), rounded = List<Place>()
  for at, place in chosen {
    to_keep = cells_in[at].filter(cell => spare[cell] == 0)
    frame = whole_frames_near(place.photo.frame).first_where(each => {
      is_clear(each, terrain) and to_keep.all(cell => thin[cell].patch.is_in(each))
    }) else place.photo.frame

    for cell in cells_in[at] {
      if not thin[cell].patch.is_in(frame) { spare[cell] -= 1 }
    }

    rounded.push(moved(place, frame))
  }

  rounded
}

// A position in whole meters, above the ground, for the photograph that's `at` in a list.
data Move { at: Size, frame: Frame }

// Makes the first move that leaves no cell thin, again and again, until there's none.
fn round_the_rest(terrain: Terrain, thin: [Thin], places: [Place]) -> List<Place> {
  claim are_rounded_from(result, places, terrain)
  claim every place in result, frame: Frame {
    if is_a_move(place.photo.frame, frame, terrain) {
      any cell in thin { views_after(result, place, frame, cell.patch) < cell.lacks }
    }
  }

  moves = moves_for(terrain, places)
  if moves.is_empty() { return copy places }

  cells_before = cells_in_each(thin, frames_of(places))
  cells_after = cells_in_each(thin, moves.map(move => move.frame))
  var spare = spare_photos(thin, cells_before), rounded = copy places
  var queue = Queue.of(moves.size)
  while queue.pop() is some(next) {
    invariant spare.size == thin.size and are_rounded_from(rounded, places, terrain)
    invariant every c in 0..thin.size { spare[c] == views(rounded, thin[c].patch) - thin[c].lacks }

    // No move is forgotten, and one that's waiting would still leave its cell thin.
    invariant every m in 0..moves.size {
      is_whole(rounded[moves[m].at].photo.frame) or queue.has(m)
    }

    invariant every m in 0..moves.size, c: Size {
      if queue.is_waiting(m, c) {
        c < thin.size
          and spare[c] <= 0
          and thin[c].patch.is_in(places[moves[m].at].photo.frame)
          and not thin[c].patch.is_in(moves[m].frame)
      }
    }

    move = moves[next]
    if is_whole(rounded[move.at].photo.frame) { continue }

    needed_cell = cells_before[move.at].first_where(cell => {
      spare[cell] == 0 and not thin[cell].patch.is_in(move.frame)
    })

    if needed_cell is some(cell) {
      proof count_of_positive(cells_before[move.at], cell)
      queue.wait(next, cell)
      continue
    }

    rounded[move.at] = moved(places[move.at], move.frame)
    spec had = spare
    add_to(edit spare, cells_before[move.at], -1)
    add_to(edit spare, cells_after[next], 1)
    prove every c in 0..thin.size { cells_after[next].has(c) or spare[c] <= had[c] }
    queue.wake(cells_after[next])
  }

  // Each move that's left is waiting on a cell that it would leave thin.
  prove every m in 0..moves.size {
    place = rounded[moves[m].at]
    is_whole(place.photo.frame) or any cell in thin {
      views_after(rounded, place, moves[m].frame, cell.patch) < cell.lacks
    }
  }

  rounded
}

spec fn are_rounded_from(rounded: [Place], places: [Place], terrain: Terrain) -> Bool {
  rounded.size == places.size and every i in 0..places.size {
    rounded[i] == places[i]
      or not is_whole(places[i].photo.frame)
        and is_whole(rounded[i].photo.frame)
        and may_replace(rounded[i], places[i], terrain)
  }
}

// Those of the unrounded photographs, in the plan's order, and each one's closest first.
fn moves_for(terrain: Terrain, places: [Place]) -> List<Move> {
  claim every move in result {
    move.at < places.size and is_a_move(places[move.at].photo.frame, move.frame, terrain)
  }

  claim every at in 0..places.size, frame: Frame {
    if is_a_move(places[at].photo.frame, frame, terrain) { result.has(Move { at, frame }) }
  }

  var moves = List<Move>()
  for at, place in places {
    invariant every i in 0..at, frame: Frame {
      if is_a_move(places[i].photo.frame, frame, terrain) { moves.has(Move { at: i, frame }) }
    }

    if is_whole(place.photo.frame) { continue }
    clear = whole_frames_near(place.photo.frame).filter(frame => is_clear(frame, terrain))
    moves.append(clear.map(frame => Move { at, frame }))
  }

  moves
}

// How many photographs each cell can afford to lose, given the cells in each added one.
fn spare_photos(thin: [Thin], cells_in: [List<Size>]) -> List<Int> {
  claim result.size == thin.size
  claim every c in 0..thin.size {
    result[c] == cells_in.sum(cells => cells.count_of(c)) - thin[c].lacks
  }

  var spare = thin.map(cell => -cell.lacks)
  for cells in cells_in { add_to(edit spare, cells, 1) }
  spare
}

fn add_to(edit spare: List<Int>, cells: [Size], change: Int) {
  claim spare.size == (old spare).size
  claim every c in 0..spare.size { spare[c] == (old spare)[c] + change * cells.count_of(c) }

  for cell in cells { spare[cell] += change }
}

fn moved(place: Place, frame: Frame) -> Place {
  Place { ..place, photo: Photo { ..place.photo, frame } }
}

spec fn rounds_to(length: Int, whole: Int) -> Bool {
  whole % meter == 0 and whole - meter / 2 <= length < whole + meter / 2
}

fn nearest(frame: Frame) -> Frame {
  claim rounds_to(frame.position.east, result.position.east)
    and rounds_to(frame.position.north, result.position.north)
    and rounds_to(frame.altitude, result.altitude)

  position = Point {
    east: nearest_meter(frame.position.east),
    north: nearest_meter(frame.position.north),
  }

  Frame { ..frame, position, altitude: nearest_meter(frame.altitude) }
}

// A half goes up.
fn nearest_meter(length: Int) -> Int { (length + meter / 2).floor_div(meter) * meter }

// The closest come first. On a tie, it's the farthest east, then north, then up.
fn whole_frames_near(frame: Frame) -> List<Frame> {
  claim every each in result { is_whole_near(each, frame) }
  claim every each: Frame {
    if is_whole_near(each, frame) { result.has(each) }
  }

  easts = whole_meters_near(frame.position.east, max_coordinate)
  norths = whole_meters_near(frame.position.north, max_coordinate)
  altitudes = whole_meters_near(frame.altitude, max_height)
  var near = List<Frame>()
  for i, east in easts {
    invariant every each in near { is_whole_near(each, frame) }
    invariant every each: Frame {
      if is_whole_near(each, frame) and easts[..i].has(each.position.east) { near.has(each) }
    }

    for j, north in norths {
      invariant every each in near { is_whole_near(each, frame) }
      invariant every each: Frame {
        if is_whole_near(each, frame)
            and (easts[..i].has(each.position.east)
              or each.position.east == east and norths[..j].has(each.position.north)) {
          near.has(each)
        }
      }

      position = Point { east, north }
      near.append(altitudes.map(altitude => Frame { ..frame, position, altitude }))
    }
  }

  near.sorted_by(each => squared_distance(each, frame))
}

// Those that are within a meter of `length`, and within `limit` of 0. The greatest is first.
fn whole_meters_near(length: Int, limit: Int) -> List<Int> {
  claim every each: Int {
    result.has(each)
      == (each % meter == 0 and (each - length).abs() <= meter and each.abs() <= limit)
  }

  middle = nearest_meter(length)
  [middle + meter, middle, middle - meter].filter(
    each => (each - length).abs() <= meter and each.abs() <= limit
  )
}

fn squared_distance(a: Frame, b: Frame) -> Int {
  (a.position.east - b.position.east).pow(2)
    + (a.position.north - b.position.north).pow(2)
    + (a.altitude - b.altitude).pow(2)
}
