// Moves a repair's added photographs to whole meters. A repair has little to spare, so the nearest
// meters can take a cell out of a frame, or a camera into the ground.
import ./clearance { is_buried, is_clear }
import ./frame { Frame }
import ./move_queue { Queue }
import ./patches { Patch, Thin, cells_in_each, find_thin }
import ./places { Place, frames_of }
import ./plan { Photo }
import ./terrain { Terrain }
import ./whole_meters { is_rounding_of, is_whole, nearest, whole_frames_near }

// Between them, `originals` and `chosen` contain each patch `needed` times, and they still do
// afterward.
pub fn to_whole_meters(
  terrain: Terrain,
  patches: [Patch],
  originals: [Frame],
  needed: Int,
  chosen: [Place],
) -> List<Place> {
  proved require every place in chosen { not is_buried(place.photo.frame, terrain) }

  // **None is lost, renamed, moved by more than a meter or put in the ground.**
  claim are_kept_or_moved(result, chosen, terrain)

  // **They all go to the nearest meters, unless that would spoil the repair.**
  spec at_nearest = chosen.map(place => nearest(place.photo.frame))
  claim if (every frame in at_nearest { not is_buried(frame, terrain) })
      and (every patch in patches {
        (originals + at_nearest).count(frame => patch.is_in(frame)) >= needed
      }) {
    result.map(place => place.photo.frame) == at_nearest
  }

  // **One is left unrounded only if no whole meters would do,** with the rest where they end up.
  claim are_stuck(result, terrain, patches, originals, needed)

  rounded = chosen.map(place => nearest(place.photo.frame))
  if rounded.all(frame => is_clear(frame, terrain))
      and find_thin(patches, originals + rounded, needed).is_empty() {
    return chosen.map(place => moved(place, nearest(place.photo.frame)))
  }

  thin = find_thin(patches, originals, needed)
  round_the_rest(terrain, thin, round_in_turn(terrain, thin, chosen))
}

// Whether an unrounded photograph could go to `to`, if coverage didn't matter.
pub spec fn is_a_move(from: Frame, to: Frame, terrain: Terrain) -> Bool {
  not is_whole(from) and is_rounding_of(to, from) and not is_buried(to, terrain)
}

// Whether each place is as it was, or has made one such move and is otherwise the same.
spec fn are_kept_or_moved(after: [Place], before: [Place], terrain: Terrain) -> Bool {
  after.size == before.size and every i in 0..before.size {
    (from, to) = (before[i].photo.frame, after[i].photo.frame)
    after[i] == Place { ..before[i], photo: Photo { ..before[i].photo, frame: to } }
      and (to == from or is_a_move(from, to, terrain))
  }
}

// Whether each such move of each of the places would leave a patch thin.
pub spec fn are_stuck(
  places: [Place],
  terrain: Terrain,
  patches: [Patch],
  originals: [Frame],
  needed: Int,
) -> Bool {
  every place in places, frame: Frame {
    if is_a_move(place.photo.frame, frame, terrain) {
      any patch in patches {
        originals.count(each => patch.is_in(each)) + views_after(places, place, frame, patch)
          < needed
      }
    }
  }
}

spec fn views(places: [Place], patch: Patch) -> Int {
  places.count(place => patch.is_in(place.photo.frame))
}

// How many would contain the patch, if `one` of them went to `frame`.
pub spec fn views_after(places: [Place], one: Place, frame: Frame, patch: Patch) -> Int {
  views(places, patch) - Int(patch.is_in(one.photo.frame)) + Int(patch.is_in(frame))
}

// Gives each place one turn, and doesn't count the cells that others gain by moving. A place stays
// where it is if every position in whole meters would then lose a cell.
fn round_in_turn(terrain: Terrain, thin: [Thin], chosen: [Place]) -> List<Place> {
  claim are_kept_or_moved(result, chosen, terrain)

  cells_in = cells_in_each(thin, frames_of(chosen))
  var spare = spare_photos(thin, cells_in), rounded = copy chosen
  for at, place in chosen {
    if is_whole(place.photo.frame) { continue }

    to_keep = cells_in[at].filter(cell => spare[cell] == 0)
    frame = whole_frames_near(place.photo.frame).first_where(each => {
      is_clear(each, terrain) and to_keep.all(cell => thin[cell].patch.is_in(each))
    }) else place.photo.frame

    for cell in cells_in[at] {
      if not thin[cell].patch.is_in(frame) { spare[cell] -= 1 }
    }

    rounded[at] = moved(place, frame)
  }

  rounded
}

// A position in whole meters, above the ground, for the photograph that's `at` in a list.
data Move { at: Size, frame: Frame }

// Makes the first move that leaves no cell thin, again and again, until there's none.
fn round_the_rest(terrain: Terrain, thin: [Thin], places: [Place]) -> List<Place> {
  claim are_kept_or_moved(result, places, terrain)
  claim every place in result, frame: Frame {
    if is_a_move(place.photo.frame, frame, terrain) {
      any cell in thin { views_after(result, place, frame, cell.patch) < cell.lacks }
    }
  }

  moves = moves_for(terrain, places)
  if moves.is_empty() { return copy places }

  cells_before = cells_in_each(thin, frames_of(places))
  cells_after = cells_in_each(thin, moves.map(move => move.frame))
  var spare = spare_photos(thin, cells_before), rounded = copy places
  var queue = Queue.of(moves.size)
  while queue.pop() is some(next) {
    invariant spare.size == thin.size and are_kept_or_moved(rounded, places, terrain)
    invariant every c in 0..thin.size { spare[c] == views(rounded, thin[c].patch) - thin[c].lacks }

    // No move is forgotten, and one that's waiting would still leave its cell thin.
    invariant every m in 0..moves.size {
      is_whole(rounded[moves[m].at].photo.frame) or queue.has(m)
    }

    invariant every m in 0..moves.size, c: Size {
      if queue.is_waiting(m, c) {
        c < thin.size
          and spare[c] <= 0
          and thin[c].patch.is_in(places[moves[m].at].photo.frame)
          and not thin[c].patch.is_in(moves[m].frame)
      }
    }

    move = moves[next]
    if is_whole(rounded[move.at].photo.frame) { continue }

    needed_cell = cells_before[move.at].first_where(cell => {
      spare[cell] == 0 and not thin[cell].patch.is_in(move.frame)
    })

    if needed_cell is some(cell) {
      proof count_of_positive(cells_before[move.at], cell)
      queue.wait(next, cell)
      continue
    }

    rounded[move.at] = moved(places[move.at], move.frame)
    spec had = spare
    add_to(edit spare, cells_before[move.at], -1)
    add_to(edit spare, cells_after[next], 1)
    prove every c in 0..thin.size { cells_after[next].has(c) or spare[c] <= had[c] }
    queue.wake(cells_after[next])
  }

  // Each move that's left is waiting on a cell that it would leave thin.
  prove every m in 0..moves.size {
    place = rounded[moves[m].at]
    is_whole(place.photo.frame) or any cell in thin {
      views_after(rounded, place, moves[m].frame, cell.patch) < cell.lacks
    }
  }

  rounded
}

// Those of the unrounded photographs, in the plan's order, and each one's closest first.
fn moves_for(terrain: Terrain, places: [Place]) -> List<Move> {
  claim every move in result {
    move.at < places.size and is_a_move(places[move.at].photo.frame, move.frame, terrain)
  }

  claim every at in 0..places.size, frame: Frame {
    if is_a_move(places[at].photo.frame, frame, terrain) { result.has(Move { at, frame }) }
  }

  var moves = List<Move>()
  for at, place in places {
    invariant every i in 0..at, frame: Frame {
      if is_a_move(places[i].photo.frame, frame, terrain) { moves.has(Move { at: i, frame }) }
    }

    if is_whole(place.photo.frame) { continue }
    clear = whole_frames_near(place.photo.frame).filter(frame => is_clear(frame, terrain))
    moves.append(clear.map(frame => Move { at, frame }))
  }

  moves
}

// How many photographs each cell can afford to lose, given the cells in each added one.
fn spare_photos(thin: [Thin], cells_in: [List<Size>]) -> List<Int> {
  claim result.size == thin.size
  claim every c in 0..thin.size {
    result[c] == cells_in.sum(cells => cells.count_of(c)) - thin[c].lacks
  }

  var spare = thin.map(cell => -cell.lacks)
  for cells in cells_in { add_to(edit spare, cells, 1) }
  spare
}

fn add_to(edit spare: List<Int>, cells: [Size], change: Int) {
  claim spare.size == (old spare).size
  claim every c in 0..spare.size { spare[c] == (old spare)[c] + change * cells.count_of(c) }

  for cell in cells { spare[cell] += change }
}

fn moved(place: Place, frame: Frame) -> Place {
  Place { ..place, photo: Photo { ..place.photo, frame } }
}
