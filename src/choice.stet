// Chooses which places get a photograph.
import ./patches { Thin, cells_in_each }
import ./places { Place, frames_of }

// `place` is a position in the list of places, and `gain` how many thin cells its frame contained
// when they were last counted.
data Candidate { place: Size, gain: Size, is_halfway: Bool }

fn Candidate.is_before(self, other: Candidate) -> Bool {
  (-@gain, not @is_halfway, @place) < (-other.gain, not other.is_halfway, other.place)
}

// Takes the place whose frame contains the most cells that are still thin, until none has any. Both
// lists of places are in the plan's order.
pub fn choose(thin: [Thin], places: [Place]) -> List<Place> {
  claim every place in result { places.has(place) }

  var cells_in = cells_in_each(thin, frames_of(places))
  var lacks = thin.map(cell => cell.lacks), chosen = List<Size>(), queue = Heap<Candidate>()
  for place, cells in cells_in {
    candidate = Candidate { place, gain: cells.size, is_halfway: places[place].step is :half }
    queue.push(candidate, Candidate.is_before)
  }

  // A gain can only fall. So the first in the queue is the best of all, if its own is up to date.
  while queue.pop(Candidate.is_before) is some(best) and best.gain > 0 {
    edit cells = cells_in[best.place]
    cells.retain(cell => lacks[cell] > 0)
    if cells.size < best.gain {
      queue.push(Candidate { ..best, gain: cells.size }, Candidate.is_before)
    } else {
      chosen.push(best.place)
      for cell in cells { lacks[cell] -= 1 }
    }
  }

  chosen.sorted().map(place => places[place])
}
