import math { pi }
import random
import ./geometry { meter, to_meters }
import ./samples { point, terrain_of }

fn flat_ground() -> Terrain { terrain_of(List.filled(4, List.filled(4, 0))) }

// Draws the cells of a 40 m square that are inside the boundary, from north to south.
fn picture(corners: [(Int, Int)]) -> Text {
  boundary = Boundary { corners: corners.map(((east, north)) => point(east, north)) }
  rows = boundary.cells_inside(flat_ground())
  rows.map(row => row.map(is_inside => if is_inside { "#" } else { "." }).join("")).join(" ")
}

test "cells that the boundary only touches are outside" {
  expect picture([(10, 10), (30, 10), (30, 30), (10, 30)]) == ".... .##. .##. ...."
  expect picture([(0, 0), (40, 0), (0, 40)]) == "#... ##.. ###. ####"
}

test "a cell with any area inside is inside" {
  expect picture([(10, 10), (31, 10), (31, 30), (10, 30)]) == ".... .### .### ...."
  expect picture([(0, 11), (40, 11), (40, 12), (0, 12)]) == ".... .... #### ...."
  expect picture([(1, 1), (2, 1), (1, 2)]) == ".... .... .... #..."
}

test "a notch is left out" {
  expect picture([(0, 0), (40, 0), (40, 40), (30, 40), (30, 10), (10, 10), (10, 40), (0, 40)])
    == "#..# #..# #..# ####"
}

test "the outline may be reversed, closed or traced twice" {
  ring: List<(Int, Int)> = [(0, 0), (40, 0), (40, 40), (0, 40)]
  expect picture(each(ring.reversed(), ring + [ring[0]], ring + ring)) == "#### #### #### ####"
}

test "an outline that only doubles back has nothing inside" {
  outline: List<(Int, Int)> = each(
    [(0, 5), (20, 5), (10, 5)],
    [(5, 40), (5, 0), (5, 25), (5, 10)],
    [(0, 1), (39, 27), (6, 5), (21, 15)],
    [(5, 5), (35, 5), (35, 35), (35, 5)],
    [(5, 5), (35, 5), (35, 35), (5, 5), (35, 35), (35, 5)],
    [(15, 15), (15, 15), (15, 15)],
  )
  expect picture(outline) == ".... .... .... ...."
}

test "a spike, or a path between two plots, adds no cells" {
  expect picture([(0, 0), (10, 0), (10, 5), (35, 5), (10, 5), (10, 10), (0, 10)])
    == ".... .... .... #..."

  // Here the spike carries on from an edge, and comes back only as far as the plot.
  expect picture([(0, 0), (35, 35), (10, 10), (0, 10)]) == ".... .... .... #..."
  expect picture([(0, 0), (40, 40), (30, 40), (30, 30), (10, 10), (0, 10)]) == "...# .... .... #..."
}

test "a stretch that's traced out, back and out again is still an edge" {
  expect picture([(0, 1), (40, 1), (0, 1), (40, 1), (40, 2), (0, 2)]) == ".... .... .... ####"
}

test "a spike that's a micrometer wide has area" {
  tip = Point { east: 40 * meter, north: 5 * meter + 1 }
  inside = Boundary { corners: [point(0, 5), point(40, 5), tip] }.cells_inside(flat_ground())
  expect inside[3] == [true, true, true, true]
}

// Adds up the angles that the edges take up, as seen from the spot.
fn surrounds(corners: [Point], east: F64, north: F64) -> Bool {
  var angle = 0.0
  for i, corner in corners {
    next = corners[(i + 1) % corners.size]
    (ax, ay) = (to_meters(corner.east) - east, to_meters(corner.north) - north)
    (bx, by) = (to_meters(next.east) - east, to_meters(next.north) - north)
    angle += (ax * by - ay * bx).atan2(ax * bx + ay * by)
  }

  angle.abs() > pi
}

type Meters = Int where 0 <= it <= 40

test "no spot inside the boundary is in a cell that's left out" (outline: List<(Meters, Meters)>) {
  corners = outline.map(((east, north)) => point(east, north))
  inside = Boundary { corners }.cells_inside(flat_ground())
  for x in 0..20 {
    for y in 0..20 {
      // The odd fractions keep the spot off every edge.
      if surrounds(corners, F64(2 * x) + 0.31831, F64(2 * y) + 1.41421) {
        expect inside[3 - y / 5][x / 5]
      }
    }
  }
}

// The line whose northing is `slope * east + start`, in meters.
data Slant { slope: F64, start: F64 }

fn midpoints(take values: List<F64>) -> List<F64> {
  var sorted = values.filter(value => 0.0 <= value <= 40.0), middles = List<F64>()
  sorted.sort_by(value => value)
  for i in 1..sorted.size {
    if sorted[i] - sorted[i - 1] > 1e-9 { middles.push((sorted[i - 1] + sorted[i]) / 2.0) }
  }

  middles
}

// A slow model. The lines of the grid and of the edges cut the ground into pieces, each of which is
// wholly inside the boundary or wholly outside. This tries a spot in every piece, however thin.
fn cells_with_area_inside(outline: [(Meters, Meters)]) -> List<List<Bool>> {
  var eastings = List.filled_by(5, i => F64(10 * i))
  var slants = eastings.map(start => Slant { slope: 0.0, start })
  for i, (east, north) in outline {
    (next_east, next_north) = outline[(i + 1) % outline.size]
    eastings.push(F64(east))
    if next_east == east { continue }
    slope = F64(next_north - north) / F64(next_east - east)
    slant = Slant { slope, start: F64(north) - slope * F64(east) }
    for other in slants {
      if other.slope != slope {
        eastings.push((other.start - slant.start) / (slope - other.slope))
      }
    }

    slants.push(slant)
  }

  corners = outline.map(((east, north)) => point(east, north))
  var inside = List.filled(4, List.filled(4, false))
  for east in midpoints(eastings) {
    for north in midpoints(slants.map(slant => slant.slope * east + slant.start)) {
      row = 3 - (north / 10.0).floor().to_int_clamped(0, 3)
      column = (east / 10.0).floor().to_int_clamped(0, 3)
      if surrounds(corners, east, north) { inside[row][column] = true }
    }
  }

  inside
}

fn agrees_with_model(outline: [(Meters, Meters)]) -> Bool {
  boundary = Boundary { corners: outline.map(((east, north)) => point(east, north)) }
  boundary.cells_inside(flat_ground()) == cells_with_area_inside(outline)
}

type Outline = List<(Meters, Meters)> where it.size <= 10

test "the cells inside are just those with some area inside" (outline: Outline) {
  expect agrees_with_model(outline)
}

// With so few places for a corner, most outlines double back or run along themselves.
test "the same holds for outlines that retrace their steps" (seed: u64) {
  var rng = random.new(seed)
  for _ in 0..20 {
    (first, step) = rng.choice([(0, 20), (5, 15), (5, 10), (2, 12)]) else panic("there are four")
    outline: Outline = List.filled_by(3 + rng.below(6), _ => {
      (first + step * rng.below(3), first + step * rng.below(3))
    })

    expect agrees_with_model(outline)
  }
}

test "no outline overflows" (boundary: Boundary) { _ = boundary.cells_inside(flat_ground()) }
