// Chooses which places get a photograph.
import ./patches { Bounds, Thin, is_worth_splitting }
import ./places { Place }

// `place` is a position in the list of places, and `gain` how many thin cells its frame contained
// when they were last counted.
data Candidate { place: Size, gain: Size, is_halfway: Bool }

fn Candidate.is_before(self, other: Candidate) -> Bool {
  (-@gain, not @is_halfway, @place) < (-other.gain, not other.is_halfway, other.place)
}

// Takes the place whose frame contains the most cells that are still thin, until none has any. Both
// lists of places are in the plan's order.
pub fn choose(thin: [Thin], places: [Place]) -> List<Place> {
  claim every place in result { places.has(place) }

  var cells_in = cells_in_each(thin, places)
  var lacks = thin.map(cell => cell.lacks), chosen = List<Size>(), queue = Heap<Candidate>()
  for place, cells in cells_in {
    candidate = Candidate { place, gain: cells.size, is_halfway: places[place].step is :half }
    queue.push(candidate, Candidate.is_before)
  }

  // A gain can only fall. So the first in the queue is the best of all, if its own is up to date.
  while queue.pop(Candidate.is_before) is some(best) and best.gain > 0 {
    edit cells = cells_in[best.place]
    cells.retain(cell => lacks[cell] > 0)
    if cells.size < best.gain {
      queue.push(Candidate { ..best, gain: cells.size }, Candidate.is_before)
    } else {
      chosen.push(best.place)
      for cell in cells { lacks[cell] -= 1 }
    }
  }

  chosen.sorted().map(place => places[place])
}

// For each place, the positions in `thin` of the cells that its frame contains.
pub fn cells_in_each(thin: [Thin], places: [Place]) -> List<List<Size>> {
  var cells_in = List.filled(places.size, List<Size>())
  list_cells(edit cells_in, thin, places, positions(thin.size), positions(places.size))
  cells_in
}

pub fn positions(size: Size) -> List<Size> { List.filled_by(size, i => Size(i)) }

// Adds each of `cells` to the list for each of `candidates` whose frame contains it. Those are
// positions in `thin` and in `places`.
fn list_cells(
  edit cells_in: List<List<Size>>,
  thin: [Thin],
  places: [Place],
  cells: [Size],
  candidates: [Size],
) {
  if cells.is_empty() { return }

  bounds = Bounds.of(cells.map(cell => thin[cell].patch))
  near = candidates.filter(place => bounds.is_near(places[place].photo.frame))
  first_half = cells.filter(cell => bounds.has_in_first_half(thin[cell].patch))
  if is_worth_splitting(cells.size, first_half.size) {
    second_half = cells.filter(cell => not bounds.has_in_first_half(thin[cell].patch))
    list_cells(edit cells_in, thin, places, first_half, near)
    list_cells(edit cells_in, thin, places, second_half, near)
    return
  }

  for place in near {
    for cell in cells {
      if thin[cell].patch.is_in(places[place].photo.frame) { cells_in[place].push(cell) }
    }
  }
}
