part of boundary

proof fn outline_is_closed(boundary: Boundary) {
  claim every corner: Point { times_into(boundary.outline(), corner) == 0 } by {
    goes_full_circle(boundary, point => Int(edges.is_northeast(point, corner)))
  }
}

// Whatever is gained along some edges of the outline is lost along the others.
proof fn goes_full_circle(boundary: Boundary, level: fn(Point) -> Int) {
  claim boundary.outline().sum(edge => level(edge.to) - level(edge.from)) == 0

  if boundary.corners.size > 0 { gained_along(boundary.outline(), level) }
}

proof fn gained_along(path: [Edge], level: fn(Point) -> Int) {
  require path.size > 0, every i in 1..path.size { path[i - 1].to == path[i].from }
  claim path.sum(edge => level(edge.to) - level(edge.from))
    == level(path[path.size - 1].to) - level(path[0].from)

  if path.size > 1 { gained_along(path[..path.size - 1], level) }
}

// If no edge cuts an area, the outline goes around all of its spots equally often.
proof fn center_decides(closed: [Edge], area: Rectangle, spot: Point) {
  require is_closed(closed), area.owns(spot), area.owns(area.center())
  claim if times_around(closed, spot) != 0 { takes_in(closed, area) }

  if closed.any(edge => edge.cuts(area)) { return }
  center = area.center()
  (spot_row, center_row) =
    (Point { east: area.east, north: spot.north }, Point { east: area.east, north: center.north })
  prove every edge in closed {
    edge.passes(spot) - edge.passes(center) == edge.enters(spot_row) - edge.enters(center_row)
  } by {
    edges.uncut_edge(edge, area, spot, center)
  }

  prove times_around(closed, spot) - times_around(closed, center)
    == times_into(closed, spot_row) - times_into(closed, center_row)
}

// A boundary surrounds nothing outside a rectangle that has all of its corners.
pub proof fn stays_within(boundary: Boundary, extent: Rectangle, spot: Point) {
  require boundary.surrounds(spot), every corner in boundary.corners { extent.has(corner) }
  claim extent.owns(spot)

  outline = boundary.outline()
  prove every edge in outline { extent.has(edge.from) and extent.has(edge.to) }
  if spot.east < extent.west {
    prove every edge in outline {
      edge.passes(spot) == Int(edge.to.north > spot.north) - Int(edge.from.north > spot.north)
    } by {
      edges.passes_beside(edge, spot)
    }

    goes_full_circle(boundary, point => Int(point.north > spot.north))
  } else if not extent.owns(spot) {
    prove every edge in outline { edge.passes(spot) == 0 } by { edges.passes_beside(edge, spot) }
  }
}
