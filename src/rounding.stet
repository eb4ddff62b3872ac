// Moves a repair's added photographs to whole meters. A repair has little to spare, so the nearest
// meters can take a cell out of a frame, or a camera into the ground. If they would, the
// photographs are moved one at a time, in two rounds.
//
// The first round is quick, and settles most of them. It ignores the cells that a move gains, since
// finding those takes a search for every position that might be tried. Its counts can only be too
// low, so its moves are safe, but it may leave decimals where whole meters would do.
//
// The report says that a photograph is unrounded "so that the plan passes". To make that true, the
// second round counts exactly, and pays for those searches on just the photographs that are left.
part proofs/rounding

import ./clearance { is_buried, is_clear }
import ./frame { Frame }
import ./move_queue { Queue }
import ./patches { Patch, Thin, cells_in_each, find_thin }
import ./places { Place, frames_of }
import ./plan { Photo }
import ./terrain { Terrain }
import ./whole_meters { is_rounding_of, is_whole, nearest, whole_frames_near }

// Between them, `originals` and `chosen` contain each patch `needed` times, and they still do
// afterward.
pub fn to_whole_meters(
  terrain: Terrain,
  patches: [Patch],
  originals: [Frame],
  needed: Int,
  chosen: [Place],
) -> List<Place> {
  proved require every place in chosen { not is_buried(place.photo.frame, terrain) }

  // **None is lost, renamed, moved by more than a meter or put in the ground.**
  claim are_kept_or_moved(result, chosen, terrain)

  // **They all go to the nearest meters, unless that would spoil the repair.**
  spec at_nearest = chosen.map(place => nearest(place.photo.frame))
  claim if (every frame in at_nearest { not is_buried(frame, terrain) })
      and (every patch in patches {
        (originals + at_nearest).count(frame => patch.is_in(frame)) >= needed
      }) {
    result.map(place => place.photo.frame) == at_nearest
  }

  // **One is left unrounded only if no whole meters would do,** with the rest where they end up.
  claim are_stuck(result, terrain, find_thin(patches, originals, needed))

  rounded = chosen.map(place => nearest(place.photo.frame))
  if rounded.all(frame => is_clear(frame, terrain))
      and find_thin(patches, originals + rounded, needed).is_empty() {
    return chosen.map(place => moved(place, nearest(place.photo.frame)))
  }

  thin = find_thin(patches, originals, needed)
  round_the_rest(terrain, thin, round_in_turn(terrain, thin, chosen))
}

// Whether an unrounded photograph could go to `to`, if coverage didn't matter.
pub spec fn is_a_move(from: Frame, to: Frame, terrain: Terrain) -> Bool {
  not is_whole(from) and is_rounding_of(to, from) and not is_buried(to, terrain)
}

// Whether each place is as it was, or has made one such move and is otherwise the same.
spec fn are_kept_or_moved(after: [Place], before: [Place], terrain: Terrain) -> Bool {
  after.size == before.size and every i in 0..before.size {
    (from, to) = (before[i].photo.frame, after[i].photo.frame)
    after[i] == Place { ..before[i], photo: Photo { ..before[i].photo, frame: to } }
      and (to == from or is_a_move(from, to, terrain))
  }
}

// Whether each such move of each of the places would leave a cell with fewer than it lacks.
pub spec fn are_stuck(places: [Place], terrain: Terrain, thin: [Thin]) -> Bool {
  every place in places, frame: Frame {
    if is_a_move(place.photo.frame, frame, terrain) {
      any cell in thin { views_after(places, place, frame, cell.patch) < cell.lacks }
    }
  }
}

spec fn views(places: [Place], patch: Patch) -> Int {
  places.count(place => patch.is_in(place.photo.frame))
}

// How many would contain the patch, if `one` of them went to `frame`.
pub spec fn views_after(places: [Place], one: Place, frame: Frame, patch: Patch) -> Int {
  views(places, patch) - Int(patch.is_in(one.photo.frame)) + Int(patch.is_in(frame))
}

// The first round gives each photograph one turn, to go to the closest whole meters that lose no
// needed cell.
fn round_in_turn(terrain: Terrain, thin: [Thin], chosen: [Place]) -> List<Place> {
  claim are_kept_or_moved(result, chosen, terrain)

  cells_in = cells_in_each(thin, frames_of(chosen))
  var spare = spare_photos(thin, cells_in), rounded = copy chosen
  for at, place in chosen {
    if is_whole(place.photo.frame) { continue }

    frame = whole_frames_near(place.photo.frame).first_where(each => {
      is_clear(each, terrain) and needed_cell_lost(thin, spare, cells_in[at], each) is none
    }) else place.photo.frame

    for cell in cells_in[at] {
      if not thin[cell].patch.is_in(frame) { spare[cell] -= 1 }
    }

    rounded[at] = moved(place, frame)
  }

  rounded
}

// A position in whole meters, above the ground, for the photograph that's `at` in a list.
data Move { at: Size, frame: Frame }

// The second round makes the first move that loses no needed cell, again and again, until there's
// none. A cell that one move gains may free an earlier move that was waiting on it.
fn round_the_rest(terrain: Terrain, thin: [Thin], places: [Place]) -> List<Place> {
  claim are_kept_or_moved(result, places, terrain)
  claim are_stuck(result, terrain, thin)

  moves = moves_for(terrain, places)
  if moves.is_empty() { return copy places }

  cells_before = cells_in_each(thin, frames_of(places))
  cells_after = cells_in_each(thin, moves.map(move => move.frame))
  var spare = spare_photos(thin, cells_before), rounded = copy places
  var queue = Queue.of(moves.size)
  while queue.pop() is some(next) {
    invariant are_kept_or_moved(rounded, places, terrain) and is_up_to_date(spare, thin, rounded)
    invariant forgets_no_move(queue, moves, rounded)
    invariant waits_only_on_needed_cells(queue, moves, places, thin, spare)

    move = moves[next]
    if is_whole(rounded[move.at].photo.frame) { continue }

    if needed_cell_lost(thin, spare, cells_before[move.at], move.frame) is some(cell) {
      queue.wait(next, cell)
      continue
    }

    rounded[move.at] = moved(places[move.at], move.frame)
    spec had = spare
    add_to(edit spare, cells_before[move.at], -1)
    add_to(edit spare, cells_after[next], 1)
    prove every c in 0..thin.size { cells_after[next].has(c) or spare[c] <= had[c] }
    queue.wake(cells_after[next])
  }

  proof stuck_once_all_wait(queue, moves, places, rounded, terrain, thin, spare)
  rounded
}

// Those of the unrounded photographs, in the plan's order, and each one's closest first.
fn moves_for(terrain: Terrain, places: [Place]) -> List<Move> {
  claim are_the_moves_of(result, places, terrain)

  var moves = List<Move>()
  for at, place in places {
    invariant every i in 0..at, frame: Frame {
      if is_a_move(places[i].photo.frame, frame, terrain) { moves.has(Move { at: i, frame }) }
    }

    if is_whole(place.photo.frame) { continue }
    clear = whole_frames_near(place.photo.frame).filter(frame => is_clear(frame, terrain))
    moves.append(clear.map(frame => Move { at, frame }))
  }

  moves
}

// A photograph has `cells`. If it went to `frame`, this is the first of them that it would lose,
// and that has no photograph to spare.
fn needed_cell_lost(thin: [Thin], spare: [Int], cells: [Size], frame: Frame) -> Size? {
  claim if result is some(cell) {
    cells.count_of(cell) > 0
      and cell < min(thin.size, spare.size)
      and spare[cell] == 0
      and not thin[cell].patch.is_in(frame)
  }

  cells.first_where(cell => spare[cell] == 0 and not thin[cell].patch.is_in(frame))
}

// How many photographs each cell can afford to lose, given the cells in each added one.
fn spare_photos(thin: [Thin], cells_in: [List<Size>]) -> List<Int> {
  claim result.size == thin.size
  claim every c in 0..thin.size {
    result[c] == cells_in.sum(cells => cells.count_of(c)) - thin[c].lacks
  }

  var spare = thin.map(cell => -cell.lacks)
  for cells in cells_in { add_to(edit spare, cells, 1) }
  spare
}

fn add_to(edit spare: List<Int>, cells: [Size], change: Int) {
  claim spare.size == (old spare).size
  claim every c in 0..spare.size { spare[c] == (old spare)[c] + change * cells.count_of(c) }

  for cell in cells { spare[cell] += change }
}

fn moved(place: Place, frame: Frame) -> Place {
  Place { ..place, photo: Photo { ..place.photo, frame } }
}
