// The moves that rounding has yet to make, as positions in its list. A move that would leave a cell
// thin waits on that cell, since trying them all again after each one would take too long.

pub type Queue { ready: Heap<Size>, waiting: Map<Size, List<Size>> }

pub spec fn Queue.is_waiting(self, move: Size, cell: Size) -> Bool {
  @waiting.get(cell) is some(moves) and moves.has(move)
}

pub spec fn Queue.has(self, move: Size) -> Bool {
  @ready.items().has(move) or any cell: Size { @is_waiting(move, cell) }
}

fn is_earlier(a: Size, b: Size) -> Bool { a < b }

pub fn Queue.of(moves: Size) -> Queue {
  claim every m in 0..moves { result.has(m) }
  claim every m: Size, c: Size { not result.is_waiting(m, c) }

  Queue { ready: Heap.of(List.filled_by(moves, move => Size(move)), is_earlier), waiting: Map() }
}

// Takes the earliest that isn't waiting.
pub fn Queue.pop(edit self) -> Size? {
  claim every m: Size {
    if (old self).has(m) { @has(m) or result == m }
  }

  claim identical(@waiting, old @waiting)
  claim if result is none {
    every m: Size {
      if @has(m) {
        any c: Size { @is_waiting(m, c) }
      }
    }
  }

  @ready.pop(is_earlier)
}

pub fn Queue.wait(edit self, move: Size, cell: Size) {
  claim every m: Size {
    if (old self).has(m) or m == move { @has(m) }
  }

  claim every m: Size, c: Size {
    @is_waiting(m, c) == ((old self).is_waiting(m, c) or (m == move and c == cell))
  }

  @waiting.get_or_insert(cell, []).push(move)
}

// Ends the wait of the moves that wait on these cells.
pub fn Queue.wake(edit self, cells: [Size]) {
  claim every m: Size {
    if (old self).has(m) { @has(m) }
  }

  claim every m: Size, c: Size {
    @is_waiting(m, c) == ((old self).is_waiting(m, c) and not cells.has(c))
  }

  for cell in cells { @wake_one(cell) }
}

fn Queue.wake_one(edit self, cell: Size) {
  claim every m: Size {
    if (old self).has(m) { @has(m) }
  }

  claim every m: Size, c: Size {
    @is_waiting(m, c) == ((old self).is_waiting(m, c) and c != cell)
  }

  moves = @waiting.swap_remove(cell) else return
  push_all(edit @ready, moves)
}

fn push_all(edit heap: Heap<Size>, moves: [Size]) {
  claim every m: Size {
    if (old heap).items().has(m) or moves.has(m) { heap.items().has(m) }
  }

  for move in moves { heap.push(move, is_earlier) }
}
