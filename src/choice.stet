// Chooses which places get a photograph.
import ./frame { Frame }
import ./patches { Bounds, Thin, is_worth_splitting }
import ./places { Place }

// `place` is a position in the list of places, and `gain` how many thin cells its frame contained
// when they were last counted.
data Candidate { place: Size, gain: Size, is_halfway: Bool }

fn Candidate.is_before(self, other: Candidate) -> Bool {
  (-@gain, not @is_halfway, @place) < (-other.gain, not other.is_halfway, other.place)
}

// Takes the place whose frame contains the most cells that are still thin, until none has any. Both
// lists of places are in the plan's order.
pub fn choose(thin: [Thin], places: [Place]) -> List<Place> {
  claim every place in result { places.has(place) }

  var cells_in = cells_in_each(thin, places)
  var lacks = thin.map(cell => cell.lacks), chosen = List<Size>(), queue = Heap<Candidate>()
  for place, cells in cells_in {
    candidate = Candidate { place, gain: cells.size, is_halfway: places[place].step is :half }
    queue.push(candidate, Candidate.is_before)
  }

  // A gain can only fall. So the first in the queue is the best of all, if its own is up to date.
  while queue.pop(Candidate.is_before) is some(best) and best.gain > 0 {
    edit cells = cells_in[best.place]
    cells.retain(cell => lacks[cell] > 0)
    if cells.size < best.gain {
      queue.push(Candidate { ..best, gain: cells.size }, Candidate.is_before)
    } else {
      chosen.push(best.place)
      for cell in cells { lacks[cell] -= 1 }
    }
  }

  chosen.sorted().map(place => places[place])
}

// For each place, the positions in `thin` of the cells that its frame contains.
pub fn cells_in_each(thin: [Thin], places: [Place]) -> List<List<Size>> {
  claim result.size == places.size
  claim every p in 0..places.size, c in 0..thin.size {
    result[p].count_of(c) == Int(thin[c].patch.is_in(places[p].photo.frame))
  }

  var cells_in = List.filled(places.size, List<Size>())
  list_cells(edit cells_in, thin, places, positions(thin.size), positions(places.size))
  cells_in
}

pub fn positions(size: Size) -> List<Size> {
  claim every i: Size { result.count_of(i) == Int(i < size) }

  List.filled_by(size, i => Size(i))
}

// Adds each of `cells` to the list for each of `candidates` whose frame contains it. Those are
// positions in `thin` and in `places`.
fn list_cells(
  edit cells_in: List<List<Size>>,
  thin: [Thin],
  places: [Place],
  cells: [Size],
  candidates: [Size],
) {
  proved require cells_in.size == places.size

  claim cells_in.size == places.size
  claim every p in 0..places.size, c in 0..thin.size {
    added = cells_in[p].count_of(c) - (old cells_in)[p].count_of(c)
    is_in = thin[c].patch.is_in(places[p].photo.frame)
    added == if is_in { candidates.count_of(p) * cells.count_of(c) } else { 0 }
  }

  if cells.is_empty() { return }

  bounds = Bounds.of(cells.map(cell => thin[cell].patch))
  near = candidates.filter(place => bounds.is_near(places[place].photo.frame))
  first_half = cells.filter(cell => bounds.has_in_first_half(thin[cell].patch))
  if is_worth_splitting(cells.size, first_half.size) {
    second_half = cells.filter(cell => not bounds.has_in_first_half(thin[cell].patch))
    list_cells(edit cells_in, thin, places, first_half, near)
    list_cells(edit cells_in, thin, places, second_half, near)
    return
  }

  for at, place in near {
    invariant every p in 0..places.size, c in 0..thin.size {
      added = cells_in[p].count_of(c) - (old cells_in)[p].count_of(c)
      is_in = thin[c].patch.is_in(places[p].photo.frame)
      added == if is_in { near[..at].count_of(p) * cells.count_of(c) } else { 0 }
    }

    add_cells(edit cells_in[place], thin, places[place].photo.frame, cells)
  }
}

fn add_cells(edit list: List<Size>, thin: [Thin], frame: Frame, cells: [Size]) {
  claim every c in 0..thin.size {
    list.count_of(c)
      == (old list).count_of(c) + if thin[c].patch.is_in(frame) { cells.count_of(c) } else { 0 }
  }

  for cell in cells {
    if thin[cell].patch.is_in(frame) { list.push(cell) }
  }
}
