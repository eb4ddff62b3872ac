// Grids and plans that the tests of several subjects use.
import ./texts { grid, line, photo, plan, rectangle }

// A strip 100 m long and 20 m wide, with a ridge across it.
pub const ridge = grid(["0 0 0 0 0 40 0 0 0 0", "0 0 0 0 0 60 0 0 0 0"])

// Flies east along that strip. It covers the ridge at altitude 200, and leaves a gap at 130.
pub fn ridge_line(altitude: F64) -> Text {
  line(List.filled_by(7, i => photo("p{i + 1}", F64(20 * i - 10), 10, altitude)))
}

pub fn over_ridge(altitude: F64, extra: Str = "") -> Text {
  plan(rectangle(0, 0, 100, 20), [ridge_line(altitude)], required: 2, extra: extra)
}

// A strip 90 m long, with a bump that this flight misses one cell of.
pub const bump = grid(["0 0 0 30 30 0 0 0 0"])

pub fn over_bump(altitude: F64 = 100.0, names: [Str] = ["A1", "A2", "A3"]) -> Text {
  photos = List.filled_by(3, i => photo(names[i], [15.0, 55.0, 75.0][i], 5, altitude))
  plan(rectangle(0, 0, 90, 10), [line(photos)])
}

// A plain of 60 m by 70 m, with a peak in the middle and another on its southern edge.
pub fn peaks(west: F64 = 0.0, south: F64 = 0.0) -> Text {
  level = "0 0 0 0 0 0"
  grid([level, level, level, "0 0 47.5 0 0 0", level, level, "0 0 0 40 40 0"], west, south)
}
