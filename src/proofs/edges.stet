part of edges

// Along one line, whether an edge passes a spot depends on each of its ends separately.
proof fn same_along(line: Line, a: [Edge], b: [Edge]) {
  require have_same_ends(a, b), every edge in b { line.has(edge.from) and line.has(edge.to) }

  claim every spot: Point { times_around(a, spot) == times_around(b, spot) } by {
    prove every edge in a { line.has(edge.from) and line.has(edge.to) } by {
      prove a.map(each => each.from).has(edge.from)
      prove a.map(each => each.to).has(edge.to)
    }

    passes_by_ends(line, a, spot)
    passes_by_ends(line, b, spot)
    same_ends(a, b, point => line.is_past(point, spot))
  }

  claim every corner: Point { times_into(a, corner) == times_into(b, corner) } by {
    same_ends(a, b, point => Int(is_northeast(point, corner)))
  }
}

// 1 if the point is north of the spot, on a line that runs by to the east of it.
spec fn Line.is_past(self, point: Point, spot: Point) -> Int {
  Int(point.north > spot.north and @east * spot.north - @north * spot.east > @offset)
}

proof fn passes_by_ends(line: Line, edges: [Edge], spot: Point) {
  require every edge in edges { line.has(edge.from) and line.has(edge.to) }

  claim times_around(edges, spot)
    == edges.sum(edge => line.is_past(edge.to, spot) - line.is_past(edge.from, spot))

  prove every edge in edges {
    edge.passes(spot) == line.is_past(edge.to, spot) - line.is_past(edge.from, spot)
  } by {
    same_side(line, edge.from, edge.to, spot)
    same_side(line, edge.to, edge.from, spot)
  }
}

proof fn same_side(line: Line, low: Point, high: Point, spot: Point) {
  require line.has(low), line.has(high)

  claim if low.north < high.north {
    is_west_of(spot, low, high) == (line.east * spot.north - line.north * spot.east > line.offset)
  }

  if low.north < high.north {
    (run, rise) = (high.east - low.east, high.north - low.north)
    prove line.east * rise == line.north * run
  }
}

// What a list of edges gains in all depends only on where they start and end.
proof fn same_ends(a: [Edge], b: [Edge], f: fn(Point) -> Int) {
  require have_same_ends(a, b)
  claim a.sum(edge => f(edge.to) - f(edge.from)) == b.sum(edge => f(edge.to) - f(edge.from))

  ends_apart(a, f)
  ends_apart(b, f)
}

proof fn ends_apart(edges: [Edge], f: fn(Point) -> Int) {
  claim edges.sum(edge => f(edge.to) - f(edge.from))
    == edges.map(edge => edge.to).sum(f) - edges.map(edge => edge.from).sum(f)
}

pub proof fn passes_beside(edge: Edge, spot: Point) {
  claim if spot.east < min(edge.from.east, edge.to.east) {
    edge.passes(spot) == Int(edge.to.north > spot.north) - Int(edge.from.north > spot.north)
  }

  claim if spot.east >= max(edge.from.east, edge.to.east) { edge.passes(spot) == 0 }
}

proof fn corners_decide(edge: Edge, area: Rectangle, spot: Point) {
  claim if area.has(spot) and edge.side(spot) > 0 {
    area.corners().any(corner => edge.side(corner) > 0)
  }

  claim if area.has(spot) and edge.side(spot) < 0 {
    area.corners().any(corner => edge.side(corner) < 0)
  }
}

// An edge that stays out of the area passes two of its spots differently only if it ends between
// them, off to the east.
pub proof fn uncut_edge(edge: Edge, area: Rectangle, a: Point, b: Point) {
  require not edge.cuts(area), area.owns(a), area.owns(b)
  claim edge.passes(a) - edge.passes(b)
    == edge.enters(Point { east: area.east, north: a.north })
      - edge.enters(Point { east: area.east, north: b.north })

  if not edge.spans(area.south, area.north) { return }
  if min(edge.from.east, edge.to.east) >= area.east
      or max(edge.from.east, edge.to.east) <= area.west {
    passes_beside(edge, a)
    passes_beside(edge, b)
    return
  }

  // A level edge would cut the area here, unless it's a single point.
  if edge.from.north == edge.to.north {
    prove edge.side(area.corners()[0])
      == (edge.to.east - edge.from.east) * (area.south - edge.from.north)
    prove edge.from.east == edge.to.east
    return
  }

  is_left = not area.corners().any(corner => edge.side(corner) < 0)
  is_west = is_left == (edge.from.north < edge.to.north)
  wholly_beside(edge, area, a, is_west)
  wholly_beside(edge, area, b, is_west)
}

// The area is wholly west of the edge's line if `is_west`, and otherwise wholly east of it.
proof fn wholly_beside(edge: Edge, area: Rectangle, spot: Point, is_west: Bool) {
  require area.owns(spot), edge.from.north != edge.to.north
  require if is_west == (edge.from.north < edge.to.north) {
    not area.corners().any(corner => edge.side(corner) < 0)
  } else {
    not area.corners().any(corner => edge.side(corner) > 0)
  }

  claim edge.passes(spot)
    == if is_west {
      Int(edge.to.north > spot.north) - Int(edge.from.north > spot.north)
    } else {
      0
    }

  claim if area.south <= edge.from.north <= area.north { (edge.from.east >= area.east) == is_west }
  claim if area.south <= edge.to.north <= area.north { (edge.to.east >= area.east) == is_west }

  // Try the two sides of the area, level with each end of the edge.
  corners_decide(edge, area, Point { east: area.east, north: edge.from.north })
  corners_decide(edge, area, Point { east: area.west, north: edge.from.north })
  corners_decide(edge, area, Point { east: area.east, north: edge.to.north })
  corners_decide(edge, area, Point { east: area.west, north: edge.to.north })
}
