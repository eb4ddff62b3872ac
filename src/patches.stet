// Thin cells are scattered, so a repair works on a list of them and not on the grid. This module
// has the two searches of such a list, `find_thin` and `cells_in_each`. Like the blocks in
// coverage.stet, they halve it again and again, and a box around each half rules out the frames
// that are far away.
import ./frame { Frame, deeper_shows_more }
import ./geometry { Cell, Height, Rectangle }

// A cell whose height is known.
pub data Patch { area: Rectangle, height: Height }

pub fn Patch.cell(self) -> Cell { Cell { area: @area, height: @height } }
pub fn Patch.is_in(self, frame: Frame) -> Bool { frame.contains(@cell()) }

data Bounds { area: Rectangle, lowest: Height, highest: Height }

spec fn Bounds.holds(self, patch: Patch) -> Bool {
  @area.west <= patch.area.west
    and patch.area.east <= @area.east
    and @area.south <= patch.area.south
    and patch.area.north <= @area.north
    and @lowest <= patch.height <= @highest
}

fn Bounds.of(patches: [Patch]) -> Bounds {
  require patches.size > 0

  claim every patch in patches { result.holds(patch) }

  first = patches[0]
  var bounds = Bounds { area: first.area, lowest: first.height, highest: first.height }
  for patch in patches { bounds = bounds.with_patch(patch) }
  bounds
}

fn Bounds.with_patch(self, patch: Patch) -> Bounds {
  Bounds {
    area: Rectangle {
      west: min(@area.west, patch.area.west),
      east: max(@area.east, patch.area.east),
      south: min(@area.south, patch.area.south),
      north: max(@area.north, patch.area.north),
    },
    lowest: min(@lowest, patch.height),
    highest: max(@highest, patch.height),
  }
}

// It's false only if the frame contains no patch within these bounds.
fn Bounds.is_near(self, frame: Frame) -> Bool {
  claim every patch: Patch {
    if @holds(patch) and patch.is_in(frame) { result }
  }

  frame.may_show(@area, @lowest)
}

// It's true only if the frame contains every patch within these bounds.
fn Bounds.is_in(self, frame: Frame) -> Bool {
  claim every patch: Patch {
    if @holds(patch) and result { patch.is_in(frame) }
  } by {
    deeper_shows_more(frame, @highest, frame, patch.height)
  }

  Patch { area: @area, height: @highest }.is_in(frame)
}

// Cuts across the longest side. That may be the height, as a peak is in far fewer frames than the
// ground beside it.
fn Bounds.has_in_first_half(self, patch: Patch) -> Bool {
  (width, length) = (@area.east - @area.west, @area.north - @area.south)
  if @highest - @lowest > max(width, length) {
    2 * patch.height < @lowest + @highest
  } else if width > length {
    patch.area.west + patch.area.east < @area.west + @area.east
  } else {
    patch.area.south + patch.area.north < @area.south + @area.north
  }
}

// Splitting so few patches would cost more than it saves.
const few_patches = 16

// Splits items whose patches are within these bounds. It's none if there are few of them, or they'd
// all be in one half.
fn Bounds.halves<T: Copy + Equal>(
  self,
  items: [T],
  patch_of: fn(T) -> Patch,
) -> (List<T>, List<T>)? {
  claim if result is some((first, second)) {
    every item: T {
      first.count_of(item) + second.count_of(item) == items.count_of(item)
    }
  }

  if items.size <= few_patches { return none }

  var first = List<T>(), second = List<T>()
  for item in items {
    if @has_in_first_half(patch_of(item)) { first.push(item) } else { second.push(item) }
  }

  if first.is_empty() or second.is_empty() { none } else { (first, second) }
}

// `lacks` is how many more photographs the patch needs.
pub data Thin { patch: Patch, lacks: Int }

// The patches that fewer than `needed` of the frames contain, in no particular order.
pub fn find_thin(patches: [Patch], frames: [Frame], needed: Int) -> List<Thin> {
  claim every thin in result {
    patches.has(thin.patch)
      and thin.lacks == needed - frames.count(frame => thin.patch.is_in(frame))
      and thin.lacks > 0
  }

  claim every patch in patches {
    frames.count(frame => patch.is_in(frame)) >= needed or result.any(thin => thin.patch == patch)
  }

  if patches.is_empty() { return [] }

  // A frame that contains them all is counted just once, or a high climb would be slow to try.
  bounds = Bounds.of(patches)
  rest = needed - frames.count(frame => bounds.is_in(frame))
  if rest <= 0 { return [] }

  near = frames.filter(frame => bounds.is_near(frame) and not bounds.is_in(frame))
  prove every patch in patches {
    needed - frames.count(frame => patch.is_in(frame))
      == rest - near.count(frame => patch.is_in(frame))
  }

  if bounds.halves(patches, patch => patch) is some((first_half, second_half)) {
    prove every patch in patches { first_half.has(patch) or second_half.has(patch) }
    return find_thin(first_half, near, rest) + find_thin(second_half, near, rest)
  }

  patches
    .map(patch => Thin { patch, lacks: rest - near.count(frame => patch.is_in(frame)) })
    .filter(thin => thin.lacks > 0)
}

// For each frame, the positions in `thin` of the cells that it contains.
pub fn cells_in_each(thin: [Thin], frames: [Frame]) -> List<List<Size>> {
  claim result.size == frames.size
  claim every f in 0..frames.size, c in 0..thin.size {
    result[f].count_of(c) == Int(thin[c].patch.is_in(frames[f]))
  }

  var cells_in = List.filled(frames.size, List<Size>())
  list_cells(edit cells_in, thin, frames, positions(thin.size), positions(frames.size))
  cells_in
}

fn positions(size: Size) -> List<Size> {
  claim every i: Size { result.count_of(i) == Int(i < size) }

  List.filled_by(size, i => Size(i))
}

// Adds each of `cells` to the list for each of `candidates` that contains it. Those are
// positions in `thin` and in `frames`.
fn list_cells(
  edit cells_in: List<List<Size>>,
  thin: [Thin],
  frames: [Frame],
  cells: [Size],
  candidates: [Size],
) {
  proved require cells_in.size == frames.size

  claim cells_in.size == frames.size
  claim every f in 0..frames.size, c in 0..thin.size {
    added = cells_in[f].count_of(c) - (old cells_in)[f].count_of(c)
    is_in = thin[c].patch.is_in(frames[f])
    added == if is_in { candidates.count_of(f) * cells.count_of(c) } else { 0 }
  }

  if cells.is_empty() { return }

  bounds = Bounds.of(cells.map(cell => thin[cell].patch))
  near = candidates.filter(candidate => bounds.is_near(frames[candidate]))
  if bounds.halves(cells, cell => thin[cell].patch) is some((first_half, second_half)) {
    list_cells(edit cells_in, thin, frames, first_half, near)
    list_cells(edit cells_in, thin, frames, second_half, near)
    return
  }

  for at, candidate in near {
    invariant every f in 0..frames.size, c in 0..thin.size {
      added = cells_in[f].count_of(c) - (old cells_in)[f].count_of(c)
      is_in = thin[c].patch.is_in(frames[f])
      added == if is_in { near[..at].count_of(f) * cells.count_of(c) } else { 0 }
    }

    add_cells(edit cells_in[candidate], thin, frames[candidate], cells)
  }
}

fn add_cells(edit list: List<Size>, thin: [Thin], frame: Frame, cells: [Size]) {
  claim every c in 0..thin.size {
    list.count_of(c)
      == (old list).count_of(c) + if thin[c].patch.is_in(frame) { cells.count_of(c) } else { 0 }
  }

  for cell in cells {
    if thin[cell].patch.is_in(frame) { list.push(cell) }
  }
}
