// The straight edges of an outline, and what's left of them where it doubles back on itself.
part proofs/edges

import ./geometry { Point, Rectangle }

pub data Edge { from: Point, to: Point }

// 1 or -1 if the edge goes north or south past the spot, to the east of it. Over a whole outline,
// these add up to the number of times that it goes around the spot. A spot that's right on the
// outline goes with the ground just east of it, and failing that, just north.
pub spec fn Edge.passes(self, spot: Point) -> Int {
  (low, high) = if @from.north < @to.north { (@from, @to) } else { (@to, @from) }
  if not is_west_of(spot, low, high) { return 0 }
  Int(@to.north > spot.north) - Int(@from.north > spot.north)
}

spec fn is_west_of(spot: Point, low: Point, high: Point) -> Bool {
  (spot.east - low.east) * (high.north - low.north)
    < (high.east - low.east) * (spot.north - low.north)
}

pub spec fn times_around(edges: [Edge], spot: Point) -> Int { edges.sum(edge => edge.passes(spot)) }

// 1 or -1 if the edge goes into or out of the quarter of the map that's northeast of the corner.
pub spec fn Edge.enters(self, corner: Point) -> Int {
  Int(is_northeast(@to, corner)) - Int(is_northeast(@from, corner))
}

pub spec fn is_northeast(point: Point, corner: Point) -> Bool {
  point.east >= corner.east and point.north > corner.north
}

pub spec fn times_into(edges: [Edge], corner: Point) -> Int {
  edges.sum(edge => edge.enters(corner))
}

// Edges that join up into loops leave any part of the map as often as they enter it.
pub spec fn is_closed(edges: [Edge]) -> Bool {
  every corner: Point { times_into(edges, corner) == 0 }
}

// Whether some of the edge lies strictly between these two northings.
pub fn Edge.spans(self, south: Int, north: Int) -> Bool {
  min(@from.north, @to.north) < north and max(@from.north, @to.north) > south
}

// Whether the edge passes through the area. Running along its side doesn't count.
pub fn Edge.cuts(self, area: Rectangle) -> Bool {
  @spans(area.south, area.north)
    and min(@from.east, @to.east) < area.east
    and max(@from.east, @to.east) > area.west
    and area.corners().any(corner => @side(corner) > 0)
    and area.corners().any(corner => @side(corner) < 0)
}

// 1 or -1 if the edge goes north or south across a ray that runs east from the point.
pub fn Edge.winding(self, point: Point) -> Int {
  claim result == @passes(point)

  if @from.north <= point.north < @to.north and @side(point) > 0 { return 1 }
  if @to.north <= point.north < @from.north and @side(point) < 0 { return -1 }
  0
}

// Positive on the left of the edge, and negative on its right.
fn Edge.side(self, point: Point) -> i128 {
  i128(@to.east - @from.east) * (point.north - @from.north)
    - i128(@to.north - @from.north) * (point.east - @from.east)
}

// Removes each stretch that's traced as often one way as the other, such as a spike or the slit
// that leads to a hole. Every edge that's left has ground inside the outline on at least one side.
pub fn cancel_retraced(edges: [Edge]) -> List<Edge> {
  claim every spot: Point { times_around(result, spot) == times_around(edges, spot) }
  claim every corner: Point { times_into(result, corner) == times_into(edges, corner) }

  sorted = edges.sorted_by(edge => edge.line())
  runs = sorted.chunks_by(edge => edge.line())
  var kept = List<Edge>()
  for at, run in runs {
    invariant every spot: Point {
      times_around(kept, spot) == runs[..at].sum(each => times_around(each, spot))
    }

    invariant every corner: Point {
      times_into(kept, corner) == runs[..at].sum(each => times_into(each, corner))
    }

    paired = paired_in_order(run)
    prove every edge in run { edge.line() == run[0].line() }
    proof same_along(run[0].line(), paired, run)
    kept.append(paired)
  }

  prove every spot: Point { times_around(kept, spot) == times_around(edges, spot) } by {
    sum_by_pieces(sorted, runs, edge => edge.passes(spot))
    permutation_sum(sorted, edges, edge => edge.passes(spot))
  }

  prove every corner: Point { times_into(kept, corner) == times_into(edges, corner) } by {
    sum_by_pieces(sorted, runs, edge => edge.enters(corner))
    permutation_sum(sorted, edges, edge => edge.enters(corner))
  }

  kept
}

spec fn have_same_ends(a: [Edge], b: [Edge]) -> Bool {
  is_permutation(a.map(edge => edge.from), b.map(edge => edge.from))
    and is_permutation(a.map(edge => edge.to), b.map(edge => edge.to))
}

// Along one line, it only matters where edges start and where they end. Joining the first start to
// the first end, and so on, leaves no two edges that overlap in opposite directions.
fn paired_in_order(collinear: [Edge]) -> List<Edge> {
  claim have_same_ends(result, collinear)

  starts = collinear.map(edge => edge.from).sorted_by(point => (point.east, point.north))
  ends = collinear.map(edge => edge.to).sorted_by(point => (point.east, point.north))
  List.filled_by(collinear.size, i => Edge { from: starts[i], to: ends[i] })
}

// A line that runs in the direction (east, north), and is `offset` to the left of the origin in
// units of that direction. Each line is written in just one way, so that collinear edges sort
// together.
data Line { east: Int, north: Int, offset: i128 } where north > 0 or (north == 0 and east == 1)

Line is Ordered

spec fn Line.has(self, point: Point) -> Bool {
  @east * point.north - @north * point.east == @offset
}

// An edge with no length is taken to run east.
fn Edge.line(self) -> Line {
  claim result.has(@from) and result.has(@to)

  var east = @to.east - @from.east, north = @to.north - @from.north
  if north == 0 {
    east = 1
  } else {
    divisor = east.gcd(north) * north.sign()
    east /= divisor
    north /= divisor
  }

  Line { east, north, offset: i128(east) * @from.north - i128(north) * @from.east }
}
