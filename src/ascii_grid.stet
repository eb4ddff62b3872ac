// Reads an Esri ASCII grid (.asc), which most mapping tools can export. It has a header of names
// and values, and then the heights, row by row from the north.
import ./geometry { Coordinate, Height, from_meters, meter }
import ./terrain { Terrain }

// Dry land runs from about -440 m to 8,849 m. A height beyond these limits can only be a marker for
// a hole, such as -9999 or -32768, even if the header doesn't name it.
const below_all_land = -500 * meter
const above_all_land = 9000 * meter

type Key = ncols | nrows | xllcorner | xllcenter | yllcorner | yllcenter | cellsize | nodata_value
type Header { values: Map<Key, Text> = Map() }

pub data GridError { message: Text }

pub fn read(text: Str) -> Terrain {
  // **A marker that the header doesn't name is never taken for ground.**
  claim if succeeds {
    every row in result.heights, height in row { could_be_land(height) }
  }

  lines = text.trim_prefix("\u{feff}").lines()
  var header = Header {}, first_row = 0
  while first_row < lines.size and header.add(lines[first_row]) { first_row += 1 }

  columns = header.count(:ncols)
  rows = header.count(:nrows)
  cell_size = header.length(:cellsize)
  west = header.edge(:xllcorner, :xllcenter, cell_size)
  south = header.edge(:yllcorner, :yllcenter, cell_size)
  if seems_in_degrees(west, south, cell_size) {
    fail GridError { message: "the grid seems to be in degrees, and must be in projected meters" }
  }

  if cell_size < 0.001 {
    fail GridError { message: "cellsize must be at least 0.001 m" }
  }

  no_data = header.values.get(:nodata_value).map(word => Marker { word, number: word.to_float() })

  // The header's sizes aren't trusted for an allocation, and a row may be wrapped over lines.
  var heights = List<List<Height?>>(), row = List<Height?>(), layout = Layout { columns, rows }
  for index in first_row..lines.size {
    invariant every height in row { could_be_land(height) }
    invariant every done in heights, height in done { could_be_land(height) }

    var size = 0
    for word in lines[index].words() {
      row.push(read_height(word, no_data, index + 1))
      if row.size == columns { heights.push(replace(edit row, [])) }
      size += 1
    }

    if size > 0 { layout.add(Line { number: index + 1, size }) }
  }

  if heights.size != rows or not row.is_empty() {
    found = heights.size * columns + row.size
    fail GridError {
      message: "expected {rows} rows of {columns} heights, but found {found} in all",
    }
  }

  layout.check()
  eastings = grid_lines(west, cell_size, columns)
  northings = grid_lines(south, cell_size, rows).reversed()
  Terrain.of(eastings, northings, heights) else panic("the sizes have been checked")
}

// The corner is rounded first, so that one that's worked out from a center isn't put beyond a limit
// by a float's error.
fn seems_in_degrees(west: F64, south: F64, cell_size: F64) -> Bool {
  cell_size < 0.02
    and from_meters(west) is some(east)
    and from_meters(south) is some(north)
    and -180 * meter <= east <= 360 * meter
    and -90 * meter <= north <= 90 * meter
}

// A line of the file that has `size` heights on it. `number` counts from 1.
data Line { number: Int, size: Int }

// How the heights are spread over lines. It's a tally, since there may be a line for every cell.
data Layout {
  columns: Int,
  rows: Int,
  lines: Int = 0,
  first_odd: Line? = none,
  all_hold_nrows: Bool = true,
}

fn Layout.add(edit self, line: Line) {
  @lines += 1
  if line.size != @columns and @first_odd is none { @first_odd = line }
  if line.size != @rows { @all_hold_nrows = false }
}

// Rows may be wrapped or run together. But if the file has a line for each row, or would with the
// header's sizes swapped, its lines show where the heights were meant to go.
fn Layout.check(self) {
  odd = @first_odd else return
  if @lines == @rows {
    fail GridError {
      message: "line {odd.number}: expected {@columns} heights, but found {odd.size}",
    }
  }

  if @lines == @columns and @all_hold_nrows {
    fail GridError {
      message: "ncols and nrows seem to be swapped: "
        + "the lines fit ncols {@rows} and nrows {@columns}",
    }
  }
}

// Each line is rounded by itself. Rounding the cell size would put the far ones out of place.
fn grid_lines(first: F64, cell_size: F64, cells: Int) -> List<Coordinate> {
  List.filled_by(cells + 1, i => from_meters(first + F64(i) * cell_size) else fail too_far())
}

spec fn could_be_land(height: Height?) -> Bool {
  if height is some(known) { -500 * meter < known < 9000 * meter }
}

// The header's NODATA_value. Some tools write it with more digits in the header than in the grid,
// or with fewer, so it's compared as the 32-bit float that they hold it in.
data Marker { word: Text, number: F64? }

fn Marker.matches(self, word: Str, number: F64?) -> Bool {
  if @number is some(own) and number is some(other) { return F32(own) == F32(other) }
  word == @word or (is_nan(word) and is_nan(@word))
}

fn is_nan(word: Str) -> Bool { word.lower_ascii() is "nan" | "-nan" | "+nan" }

// Returns none for a hole.
fn read_height(word: Str, no_data: Marker?, line: Int) -> Height? {
  claim if succeeds { could_be_land(result) }

  // A height that's kept is the one that's written, so a marker isn't moved into range.
  claim if succeeds and result is some(kept) {
    word.to_float() is some(written) and from_meters(written) == kept
  }

  number = word.to_float()
  if no_data is some(marker) and marker.matches(word, number) { return none }
  meters = number
    else fail GridError { message: "line {line}: expected a height, but found {word}" }
  height = try from_meters(meters)
  if below_all_land < height < above_all_land { height } else { none }
}

fn too_far() -> GridError {
  GridError { message: "the grid must lie within 100,000 km of 0" }
}

// Returns false if the line isn't part of a header.
fn Header.add(edit self, line: Str) -> Bool {
  name = line.words().first() else return true
  key = Key.from_name(name.lower_ascii()) else return false
  [_, value] = line.words().list() else fail GridError { message: "{key.name} takes one value" }
  if @values.has(key) { fail GridError { message: "{key.name} is given twice" } }
  @values[key] = value
  true
}

fn Header.text(self, key: Key) -> Str {
  @values.get(key) else fail GridError { message: "the header has no {key.name}" }
}

fn Header.count(self, key: Key) -> Int {
  if @text(key).to_int() is some(count) and count >= 1 { return count }
  fail GridError { message: "{key.name} must be a whole number, and at least 1" }
}

fn Header.length(self, key: Key) -> F64 {
  if @text(key).to_float() is some(meters) and from_meters(meters) is not none { return meters }
  fail GridError { message: "{key.name} must be a number of meters, within 100,000 km of 0" }
}

// The header places either the outer corner of the southwest cell, or its center.
fn Header.edge(self, corner: Key, center: Key, cell_size: F64) -> F64 {
  if not @values.has(center) { return @length(corner) }
  if @values.has(corner) {
    fail GridError { message: "the header has both {corner.name} and {center.name}" }
  }

  edge = @length(center) - cell_size / 2.0
  if from_meters(edge) is none { fail too_far() }
  edge
}
