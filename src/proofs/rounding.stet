// What's true each time around the loop in `round_the_rest`, and why that leaves no move to make.
part of rounding

spec fn are_the_moves_of(moves: [Move], places: [Place], terrain: Terrain) -> Bool {
  (every move in moves {
    move.at < places.size and is_a_move(places[move.at].photo.frame, move.frame, terrain)
  })
    and every at in 0..places.size, frame: Frame {
      if is_a_move(places[at].photo.frame, frame, terrain) {
        any move in moves { move.at == at and move.frame == frame }
      }
    }
}

spec fn is_up_to_date(spare: [Int], thin: [Thin], rounded: [Place]) -> Bool {
  spare.size == thin.size
    and every c in 0..thin.size { spare[c] == views(rounded, thin[c].patch) - thin[c].lacks }
}

// Whether it has each move of each photograph that's still unrounded.
spec fn forgets_no_move(queue: Queue, moves: [Move], rounded: [Place]) -> Bool {
  every m in 0..moves.size {
    moves[m].at < rounded.size and (is_whole(rounded[moves[m].at].photo.frame) or queue.has(m))
  }
}

// Whether each move that's waiting on a cell would still leave that cell thin.
spec fn waits_only_on_needed_cells(
  queue: Queue,
  moves: [Move],
  places: [Place],
  thin: [Thin],
  spare: [Int],
) -> Bool {
  spare.size == thin.size and every m in 0..moves.size, c: Size {
    if queue.is_waiting(m, c) {
      c < thin.size
        and spare[c] <= 0
        and moves[m].at < places.size
        and thin[c].patch.is_in(places[moves[m].at].photo.frame)
        and not thin[c].patch.is_in(moves[m].frame)
    }
  }
}

proof fn stuck_once_all_wait(
  queue: Queue,
  moves: [Move],
  places: [Place],
  rounded: [Place],
  terrain: Terrain,
  thin: [Thin],
  spare: [Int],
) {
  require are_the_moves_of(moves, places, terrain), are_kept_or_moved(rounded, places, terrain)
  require is_up_to_date(spare, thin, rounded), forgets_no_move(queue, moves, rounded)
  require waits_only_on_needed_cells(queue, moves, places, thin, spare)
  require every m: Size {
    if queue.has(m) {
      any c: Size { queue.is_waiting(m, c) }
    }
  }

  claim are_stuck(rounded, terrain, thin)

  // Each move that's left is waiting on a cell that it would leave thin.
  prove every m in 0..moves.size {
    place = rounded[moves[m].at]
    is_whole(place.photo.frame) or any cell in thin {
      views_after(rounded, place, moves[m].frame, cell.patch) < cell.lacks
    }
  }
}
