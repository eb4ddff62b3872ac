// The straight edges of an outline, and what's left of them where it doubles back on itself.
import ./geometry { Point, Rectangle }

pub data Edge { from: Point, to: Point }

// Whether some of the edge lies strictly between these two northings.
pub fn Edge.spans(self, south: Int, north: Int) -> Bool {
  min(@from.north, @to.north) < north and max(@from.north, @to.north) > south
}

// Whether the edge passes through the area. Running along its side doesn't count.
pub fn Edge.cuts(self, area: Rectangle) -> Bool {
  @spans(area.south, area.north)
    and min(@from.east, @to.east) < area.east
    and max(@from.east, @to.east) > area.west
    and area.corners().any(corner => @side(corner) > 0)
    and area.corners().any(corner => @side(corner) < 0)
}

// 1 or -1 if the edge goes north or south across a ray that runs east from the point. These add up
// to the number of times that the boundary goes around the point.
pub fn Edge.winding(self, point: Point) -> Int {
  if @from.north <= point.north < @to.north and @side(point) > 0 { return 1 }
  if @to.north <= point.north < @from.north and @side(point) < 0 { return -1 }
  0
}

// Positive on the left of the edge, and negative on its right.
fn Edge.side(self, point: Point) -> i128 {
  i128(@to.east - @from.east) * (point.north - @from.north)
    - i128(@to.north - @from.north) * (point.east - @from.east)
}

// Removes each stretch that's traced as often one way as the other, such as a spike or the slit
// that leads to a hole. Every edge that's left has ground inside the outline on at least one side.
pub fn cancel_retraced(edges: [Edge]) -> List<Edge> {
  var kept = List<Edge>()
  for _, collinear in edges.group_by(edge => edge.line()) {
    kept.append(paired_in_order(collinear))
  }

  kept
}

// Along one line, it only matters where edges start and where they end. Joining the first start to
// the first end, and so on, leaves no two edges that overlap in opposite directions.
fn paired_in_order(collinear: [Edge]) -> List<Edge> {
  starts = collinear.map(edge => edge.from).sorted_by(point => (point.east, point.north))
  ends = collinear.map(edge => edge.to).sorted_by(point => (point.east, point.north))
  List.filled_by(collinear.size, i => Edge { from: starts[i], to: ends[i] })
}

// A line that runs in the direction (east, north), and is `offset` to the left of the origin in
// units of that direction. Each line is written in just one way, so that it can be a key.
data Line { east: Int, north: Int, offset: i128 }

// An edge with no length is taken to run east.
fn Edge.line(self) -> Line {
  var east = @to.east - @from.east, north = @to.north - @from.north
  if north == 0 {
    east = 1
  } else {
    divisor = east.gcd(north) * north.sign()
    east /= divisor
    north /= divisor
  }

  Line { east, north, offset: i128(east) * @from.north - i128(north) * @from.east }
}
