// Reads an Esri ASCII grid (.asc), which most mapping tools can export. It has a header of names
// and values, and then the heights, row by row from the north.
import ./geometry { Coordinate, Height, from_meters, meter }
import ./terrain { Terrain }

// Dry land runs from about -440 m to 8,849 m. A height beyond these limits can only be a marker for
// a hole, such as -9999 or -32768, even if the header doesn't name it.
const below_all_land = -500 * meter
const above_all_land = 9000 * meter

type Key = ncols | nrows | xllcorner | xllcenter | yllcorner | yllcenter | cellsize | nodata_value

// `lines` is how many of the file's lines it takes up.
type Header { values: Map<Key, Text> = Map(), lines: Int = 0 }

pub data GridError { message: Text }

pub fn read(text: Str) -> Terrain {
  // **A marker that the header doesn't name is never taken for ground.**
  claim if succeeds {
    every row in result.heights, height in row { could_be_land(height) }
  }

  lines = text.trim_prefix("\u{feff}").lines()
  header = read_header(lines)
  shape = header.shape()
  check_units(shape)

  heights = read_heights(lines, header, shape)
  eastings = grid_lines(shape.west, shape.cell_size, shape.columns)
  northings = grid_lines(shape.south, shape.cell_size, shape.rows).reversed()
  Terrain.of(eastings, northings, heights) else panic("the sizes have been checked")
}

// The grid's size and its outer southwest corner, as the header gives them.
data Shape { columns: Int, rows: Int, cell_size: F64, west: F64, south: F64 }

fn check_units(shape: Shape) {
  if seems_in_degrees(shape) {
    fail GridError { message: "the grid seems to be in degrees, and must be in projected meters" }
  }

  if shape.cell_size < 0.001 {
    fail GridError { message: "cellsize must be at least 0.001 m" }
  }
}

// The corner is rounded first, so that one that's worked out from a center isn't put beyond a limit
// by a float's error.
fn seems_in_degrees(shape: Shape) -> Bool {
  shape.cell_size < 0.02
    and from_meters(shape.west) is some(east)
    and from_meters(shape.south) is some(north)
    and -180 * meter <= east <= 360 * meter
    and -90 * meter <= north <= 90 * meter
}

fn read_heights(lines: [Str], header: Header, shape: Shape) -> List<List<Height?>> {
  claim if succeeds {
    every row in result, height in row { could_be_land(height) }
  }

  no_data = header.no_data()
  var tally = Tally { columns: shape.columns, rows: shape.rows }

  // The header's sizes aren't trusted for an allocation, and a row may be wrapped over lines.
  var heights = List<List<Height?>>(), row = List<Height?>()
  for index in header.lines..lines.size {
    invariant every height in row { could_be_land(height) }
    invariant every done in heights, height in done { could_be_land(height) }

    var size = 0
    for word in lines[index].words() {
      row.push(read_height(word, no_data, index + 1))
      if row.size == shape.columns { heights.push(replace(edit row, [])) }
      size += 1
    }

    if size > 0 { tally.add(FileLine { number: index + 1, size }) }
  }

  tally.check_total()
  tally.check_lines()
  heights
}

// A line of the file that has `size` heights on it. `number` counts from 1.
data FileLine { number: Int, size: Int }

// How the heights are spread over lines. The lines aren't kept, since there may be one for every
// cell.
data Tally {
  columns: Int,
  rows: Int,
  lines: Int = 0,
  heights: Int = 0,
  first_odd: FileLine? = none,
  all_hold_nrows: Bool = true,
}

fn Tally.add(edit self, line: FileLine) {
  @lines += 1
  @heights += line.size
  if line.size != @columns and @first_odd is none { @first_odd = line }
  if line.size != @rows { @all_hold_nrows = false }
}

fn Tally.check_total(self) {
  // This divides, since the product of the header's sizes may overflow.
  if @heights / @columns != @rows or @heights % @columns != 0 {
    fail GridError {
      message: "expected {@rows} rows of {@columns} heights, but found {@heights} in all",
    }
  }
}

// Rows may be wrapped or run together. But if the file has a line for each row, or would with the
// header's sizes swapped, its lines show where the heights were meant to go.
fn Tally.check_lines(self) {
  odd = @first_odd else return
  if @lines == @rows {
    fail GridError {
      message: "line {odd.number}: expected {@columns} heights, but found {odd.size}",
    }
  }

  if @lines == @columns and @all_hold_nrows {
    fail GridError {
      message: "ncols and nrows seem to be swapped: "
        + "the lines fit ncols {@rows} and nrows {@columns}",
    }
  }
}

// Each line is rounded by itself. Rounding the cell size would put the far ones out of place.
fn grid_lines(first: F64, cell_size: F64, cells: Int) -> List<Coordinate> {
  List.filled_by(cells + 1, i => from_meters(first + F64(i) * cell_size) else fail too_far())
}

spec fn could_be_land(height: Height?) -> Bool {
  if height is some(known) { -500 * meter < known < 9000 * meter }
}

// The header's NODATA_value. Some tools write it with more digits in the header than in the grid,
// or with fewer, so it's compared as the 32-bit float that they hold it in.
data Marker { word: Text, number: F64? }

fn Marker.matches(self, word: Str, number: F64?) -> Bool {
  if @number is some(own) and number is some(other) { return F32(own) == F32(other) }
  word == @word or (is_nan(word) and is_nan(@word))
}

fn is_nan(word: Str) -> Bool { word.lower_ascii() is "nan" | "-nan" | "+nan" }

// Returns none for a hole.
fn read_height(word: Str, no_data: Marker?, line: Int) -> Height? {
  claim if succeeds { could_be_land(result) }

  // A height that's kept is the one that's written, so a marker isn't moved into range.
  claim if succeeds and result is some(kept) {
    word.to_float() is some(written) and from_meters(written) == kept
  }

  number = word.to_float()
  if no_data is some(marker) and marker.matches(word, number) { return none }
  meters = number
    else fail GridError { message: "line {line}: expected a height, but found {word}" }
  height = try from_meters(meters)
  if below_all_land < height < above_all_land { height } else { none }
}

fn too_far() -> GridError {
  GridError { message: "the grid must lie within 100,000 km of 0" }
}

fn read_header(lines: [Str]) -> Header {
  var header = Header {}
  while header.lines < lines.size and header.add(lines[header.lines]) { header.lines += 1 }
  header
}

// Returns false if the line isn't part of a header.
fn Header.add(edit self, line: Str) -> Bool {
  name = line.words().first() else return true
  key = Key.from_name(name.lower_ascii()) else return false
  [_, value] = line.words().list() else fail GridError { message: "{key.name} takes one value" }
  if @values.has(key) { fail GridError { message: "{key.name} is given twice" } }
  @values[key] = value
  true
}

fn Header.shape(self) -> Shape {
  columns = @count(:ncols)
  rows = @count(:nrows)
  cell_size = @length(:cellsize)
  west = @edge(:xllcorner, :xllcenter, cell_size)
  south = @edge(:yllcorner, :yllcenter, cell_size)
  Shape { columns, rows, cell_size, west, south }
}

fn Header.no_data(self) -> Marker? {
  @values.get(:nodata_value).map(word => Marker { word, number: word.to_float() })
}

fn Header.text(self, key: Key) -> Str {
  @values.get(key) else fail GridError { message: "the header has no {key.name}" }
}

fn Header.count(self, key: Key) -> Int {
  if @text(key).to_int() is some(count) and count >= 1 { return count }
  fail GridError { message: "{key.name} must be a whole number, and at least 1" }
}

fn Header.length(self, key: Key) -> F64 {
  if @text(key).to_float() is some(meters) and from_meters(meters) is not none { return meters }
  fail GridError { message: "{key.name} must be a number of meters, within 100,000 km of 0" }
}

// The header places either the outer corner of the southwest cell, or its center.
fn Header.edge(self, corner: Key, center: Key, cell_size: F64) -> F64 {
  if not @values.has(center) { return @length(corner) }
  if @values.has(corner) {
    fail GridError { message: "the header has both {corner.name} and {center.name}" }
  }

  edge = @length(center) - cell_size / 2.0
  if from_meters(edge) is none { fail too_far() }
  edge
}
