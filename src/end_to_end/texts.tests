// Builds the text of the files that the command reads, and of the parts that its reports share.
// Lengths are in meters. `extra` is more fields for a JSON object, such as `"note": "run-in"`.

// The rows go from the north. `size` is the header's ncols and nrows, if the rows don't show them.
pub fn grid(
  rows: [Str],
  west: F64 = 0.0,
  south: F64 = 0.0,
  cell_size: F64 = 10.0,
  no_data: Int? = none,
  size: (Int, Int)? = none,
) -> Text {
  (ncols, nrows) = size else (Int(rows[0].words().count()), Int(rows.size))
  marker = if no_data is some(height) { "NODATA_value {height}\n" } else { "" }
  "ncols {ncols}\nnrows {nrows}\nxllcorner {west}\nyllcorner {south}\ncellsize {cell_size}\n"
    + "{marker}{rows.join("\n")}\n"
}

pub fn plan(
  boundary: [(F64, F64)],
  lines: [Text],
  required: Int = 1,
  camera: Str = usual_camera,
  extra: Str = "",
) -> Text {
  corners = boundary.map(((east, north)) => "[{east}, {north}]")
  object(
    "\"camera\": {camera}, \"boundary\": [{corners.join(", ")}], "
      + "\"required_photos\": {required}, \"lines\": [{lines.join(", ")}]",
    extra,
  )
}

pub fn rectangle(west: F64, south: F64, east: F64, north: F64) -> List<(F64, F64)> {
  [(west, south), (east, south), (east, north), (west, north)]
}

// From 100 m above the ground, this sees 50 m along the flight and 100 m across it.
const usual_camera = camera(40, 20, 40)

// These lengths are in millimeters.
pub fn camera(focal_length: Int, along: Int, across: Int, extra: Str = "") -> Text {
  object(
    "\"focal_length_mm\": {focal_length}, "
      + "\"sensor_along_mm\": {along}, \"sensor_across_mm\": {across}",
    extra,
  )
}

pub fn line(photos: [Text], heading: Int = 90, extra: Str = "") -> Text {
  object("\"heading\": {heading}, \"photos\": [{photos.join(", ")}]", extra)
}

pub fn photo(name: Str, east: F64, north: F64, altitude: F64, extra: Str = "") -> Text {
  object(
    "\"name\": \"{name}\", \"east\": {east}, \"north\": {north}, \"altitude\": {altitude}",
    extra,
  )
}

fn object(fields: Str, extra: Str) -> Text {
  if extra.is_empty() { "\{{fields}}" } else { "\{{fields}, {extra}}" }
}

// The table's first line, for plans with short names, such as p.json, and no side overlap.
pub const headings = "Plan    Avg ground  Forward  Side  Old checker  Terrain  Thin cells"

// The lines under a map, given the size of its squares and its top left corner.
pub fn legend(square: Int, east: Int, north: Int) -> Text {
  """
    North is up. Squares are {square} m, and the top left corner is east {east}, north {north}.
    . covered   0-9 too few photographs (+ is 10 or more)   ? no height
    A a gap's worst cell   a the cameras on either side of it
    """
}
