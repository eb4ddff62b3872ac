// Reads an Esri ASCII grid (.asc), which most mapping tools can export. It has a header of names
// and values, and then the heights, row by row from the north.
import ./geometry { Coordinate, Height, from_meters }
import ./terrain { CellSize, Terrain }

// The format's own marker for a hole, for a file that names none.
const default_no_data = "-9999"

type Key = ncols | nrows | xllcorner | xllcenter | yllcorner | yllcenter | cellsize | nodata_value
type Header { values: Map<Key, Text> = Map() }

pub data GridError { message: Text }

pub fn read(text: Str) -> Terrain {
  lines = text.trim_prefix("\u{feff}").lines()
  var header = Header {}, first_row = 0
  while first_row < lines.size and header.add(lines[first_row]) { first_row += 1 }

  columns = header.count(:ncols)
  rows = header.count(:nrows)
  cell_size = CellSize.of(header.length(:cellsize))
    else fail GridError { message: "cellsize must be at least 0.001 m" }
  west = header.edge(:xllcorner, :xllcenter, cell_size)
  south = header.edge(:yllcorner, :yllcenter, cell_size)
  no_data = header.values.get(:nodata_value) else default_no_data

  // The header's sizes aren't trusted for an allocation, and a row may be wrapped over lines.
  var heights = List<List<Height?>>(), row = List<Height?>()
  no_data_number = no_data.to_float()
  for index in first_row..lines.size {
    for word in lines[index].words() {
      number = word.to_float()
      is_hole = word == no_data or (number is not none and number == no_data_number)
      row.push(if is_hole { none } else { to_height(number) else fail bad_height(index + 1, word) })
      if row.size == columns { heights.push(replace(edit row, [])) }
    }
  }

  if heights.size != rows or not row.is_empty() {
    found = heights.size * columns + row.size
    fail GridError {
      message: "expected {rows} rows of {columns} heights, but found {found} in all",
    }
  }

  Terrain.of(west, south, cell_size, heights) else fail too_far()
}

fn to_height(meters: F64?) -> Height? { Height.of(try from_meters(try meters)) }

fn bad_height(line: Int, word: Str) -> GridError {
  GridError { message: "line {line}: expected a height within 1,000 km of 0, but found {word}" }
}

fn too_far() -> GridError {
  GridError { message: "the grid must lie within 100,000 km of 0" }
}

// Returns false if the line isn't part of a header.
fn Header.add(edit self, line: Str) -> Bool {
  name = line.words().first() else return true
  key = Key.from_name(name.lower_ascii()) else return false
  [_, value] = line.words().list() else fail GridError { message: "{key.name} takes one value" }
  if @values.has(key) { fail GridError { message: "{key.name} is given twice" } }
  @values[key] = value
  true
}

fn Header.text(self, key: Key) -> Str {
  @values.get(key) else fail GridError { message: "the header has no {key.name}" }
}

fn Header.count(self, key: Key) -> Int {
  if @text(key).to_int() is some(count) and count >= 1 { return count }
  fail GridError { message: "{key.name} must be a whole number, and at least 1" }
}

fn Header.length(self, key: Key) -> Coordinate {
  if @text(key).to_float() is some(meters) and from_meters(meters) is some(length) { return length }
  fail GridError { message: "{key.name} must be a number of meters, within 100,000 km of 0" }
}

// The header places either the outer corner of the southwest cell, or its center.
fn Header.edge(self, corner: Key, center: Key, cell_size: CellSize) -> Coordinate {
  if not @values.has(center) { return @length(corner) }
  if @values.has(corner) {
    fail GridError { message: "the header has both {corner.name} and {center.name}" }
  }

  Coordinate.of(@length(center) - cell_size / 2) else fail too_far()
}
