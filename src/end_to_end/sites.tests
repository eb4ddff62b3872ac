// Grids and plans that the tests of several subjects use.
import ./texts { grid, line, photo, plan, rectangle }

// A strip 100 m long and 20 m wide, with a ridge across it.
pub const ridge = grid(["0 0 0 0 0 40 0 0 0 0", "0 0 0 0 0 60 0 0 0 0"])

// Flies east along that strip. It covers the ridge at altitude 200, and leaves a gap at 130.
pub fn ridge_line(altitude: F64) -> Text {
  line(List.filled_by(7, i => photo("p{i + 1}", F64(20 * i - 10), 10, altitude)))
}

pub fn over_ridge(altitude: F64, extra: Str = "") -> Text {
  plan(rectangle(0, 0, 100, 20), [ridge_line(altitude)], required: 2, extra: extra)
}
