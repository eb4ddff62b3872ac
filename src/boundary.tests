import math { pi }
import ./geometry { to_meters }
import ./samples { point, terrain_of }

fn flat_ground() -> Terrain { terrain_of(List.filled(4, List.filled(4, 0))) }

// Draws the cells of a 40 m square that are inside the boundary, from north to south.
fn picture(corners: [(Int, Int)]) -> Text {
  boundary = Boundary { corners: corners.map(((east, north)) => point(east, north)) }
  rows = boundary.cells_inside(flat_ground())
  rows.map(row => row.map(is_inside => if is_inside { "#" } else { "." }).join("")).join(" ")
}

test "cells that the boundary only touches are outside" {
  expect picture([(10, 10), (30, 10), (30, 30), (10, 30)]) == ".... .##. .##. ...."
  expect picture([(0, 0), (40, 0), (0, 40)]) == "#... ##.. ###. ####"
}

test "a cell with any area inside is inside" {
  expect picture([(10, 10), (31, 10), (31, 30), (10, 30)]) == ".... .### .### ...."
  expect picture([(0, 11), (40, 11), (40, 12), (0, 12)]) == ".... .... #### ...."
  expect picture([(1, 1), (2, 1), (1, 2)]) == ".... .... .... #..."
}

test "a notch is left out" {
  expect picture([(0, 0), (40, 0), (40, 40), (30, 40), (30, 10), (10, 10), (10, 40), (0, 40)])
    == "#..# #..# #..# ####"
}

test "the outline may be reversed, closed or traced twice" {
  ring: List<(Int, Int)> = [(0, 0), (40, 0), (40, 40), (0, 40)]
  expect picture(each(ring.reversed(), ring + [ring[0]], ring + ring)) == "#### #### #### ####"
}

// Adds up the angles that the edges take up, as seen from the spot.
fn surrounds(corners: [Point], east: F64, north: F64) -> Bool {
  var angle = 0.0
  for i, corner in corners {
    next = corners[(i + 1) % corners.size]
    (ax, ay) = (to_meters(corner.east) - east, to_meters(corner.north) - north)
    (bx, by) = (to_meters(next.east) - east, to_meters(next.north) - north)
    angle += (ax * by - ay * bx).atan2(ax * bx + ay * by)
  }

  angle.abs() > pi
}

type Meters = Int where 0 <= it <= 40

test "no spot inside the boundary is in a cell that's left out" (outline: List<(Meters, Meters)>) {
  corners = outline.map(((east, north)) => point(east, north))
  inside = Boundary { corners }.cells_inside(flat_ground())
  for x in 0..20 {
    for y in 0..20 {
      // The odd fractions keep the spot off every edge.
      if surrounds(corners, F64(2 * x) + 0.31831, F64(2 * y) + 1.41421) {
        expect inside[3 - y / 5][x / 5]
      }
    }
  }
}
