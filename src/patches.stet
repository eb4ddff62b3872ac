// Thin cells are scattered, so a repair works on a list of them and not on the grid. Like the
// blocks in coverage.stet, a box around some of them rules out the frames that are far away.
import ./frame { Frame, deeper_shows_more }
import ./geometry { Cell, Height, Rectangle }

// A cell whose height is known.
pub data Patch { area: Rectangle, height: Height }

pub fn Patch.cell(self) -> Cell { Cell { area: @area, height: @height } }
pub fn Patch.is_in(self, frame: Frame) -> Bool { frame.contains(@cell()) }

pub data Bounds { area: Rectangle, lowest: Height, highest: Height }

pub spec fn Bounds.holds(self, patch: Patch) -> Bool {
  @area.west <= patch.area.west
    and patch.area.east <= @area.east
    and @area.south <= patch.area.south
    and patch.area.north <= @area.north
    and @lowest <= patch.height <= @highest
}

pub fn Bounds.of(patches: [Patch]) -> Bounds {
  require patches.size > 0

  claim every patch in patches { result.holds(patch) }

  first = patches[0]
  var bounds = Bounds { area: first.area, lowest: first.height, highest: first.height }
  for patch in patches { bounds = bounds.with_patch(patch) }
  bounds
}

fn Bounds.with_patch(self, patch: Patch) -> Bounds {
  Bounds {
    area: Rectangle {
      west: min(@area.west, patch.area.west),
      east: max(@area.east, patch.area.east),
      south: min(@area.south, patch.area.south),
      north: max(@area.north, patch.area.north),
    },
    lowest: min(@lowest, patch.height),
    highest: max(@highest, patch.height),
  }
}

// It's false only if the frame contains no patch within these bounds.
pub fn Bounds.is_near(self, frame: Frame) -> Bool {
  claim every patch: Patch {
    if @holds(patch) and patch.is_in(frame) { result }
  }

  frame.may_show(@area, @lowest)
}

// It's true only if the frame contains every patch within these bounds.
pub fn Bounds.is_in(self, frame: Frame) -> Bool {
  claim every patch: Patch {
    if @holds(patch) and result { patch.is_in(frame) }
  } by {
    deeper_shows_more(frame, @highest, frame, patch.height)
  }

  Patch { area: @area, height: @highest }.is_in(frame)
}

// Cuts across the longest side. That may be the height, as a peak is in far fewer frames than the
// ground beside it.
pub fn Bounds.has_in_first_half(self, patch: Patch) -> Bool {
  (width, length) = (@area.east - @area.west, @area.north - @area.south)
  if @highest - @lowest > max(width, length) {
    2 * patch.height < @lowest + @highest
  } else if width > length {
    patch.area.west + patch.area.east < @area.west + @area.east
  } else {
    patch.area.south + patch.area.north < @area.south + @area.north
  }
}

// Splitting so few patches would cost more than it saves.
const few_patches = 16

// Whether it pays to split this many patches, given how many of them are in the first half.
pub fn is_worth_splitting(patches: Size, in_first_half: Size) -> Bool {
  patches > few_patches and 0 < in_first_half < patches
}

// `lacks` is how many more photographs the patch needs.
pub data Thin { patch: Patch, lacks: Int }

// The patches that fewer than `needed` of the frames contain, in no particular order.
pub fn find_thin(patches: [Patch], frames: [Frame], needed: Int) -> List<Thin> {
  claim every thin in result {
    patches.has(thin.patch)
      and thin.lacks == needed - frames.count(frame => thin.patch.is_in(frame))
      and thin.lacks > 0
  }

  claim every patch in patches {
    frames.count(frame => patch.is_in(frame)) >= needed or result.any(thin => thin.patch == patch)
  }

  if patches.is_empty() { return [] }

  // A frame that contains them all is counted just once, or a high climb would be slow to try.
  bounds = Bounds.of(patches)
  rest = needed - frames.count(frame => bounds.is_in(frame))
  if rest <= 0 { return [] }

  near = frames.filter(frame => bounds.is_near(frame) and not bounds.is_in(frame))
  prove every patch in patches {
    needed - frames.count(frame => patch.is_in(frame))
      == rest - near.count(frame => patch.is_in(frame))
  }

  first_half = patches.filter(patch => bounds.has_in_first_half(patch))
  if is_worth_splitting(patches.size, first_half.size) {
    second_half = patches.filter(patch => not bounds.has_in_first_half(patch))
    prove every patch in patches { first_half.has(patch) or second_half.has(patch) }
    return find_thin(first_half, near, rest) + find_thin(second_half, near, rest)
  }

  patches
    .map(patch => Thin { patch, lacks: rest - near.count(frame => patch.is_in(frame)) })
    .filter(thin => thin.lacks > 0)
}
