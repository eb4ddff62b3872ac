import random
import ./geometry { Cell, meter }
import ./samples { cell, square }

const header = "ncols 3\nnrows 2\nxllcorner 100\nyllcorner 200\ncellsize 10\n"

fn problem(text: Str) -> Text {
  _ = read(text) catch e { return e.message }
  "none"
}

test "the first row is the northern one" {
  terrain = read(header + "1 2 3\n4 5 -6\n")
  expect terrain.rows() == 2 and terrain.columns == 3
  expect terrain.cell(0, 0) == cell(100, 210, 10, height: 1)
  expect terrain.cell(1, 2) == cell(120, 200, 10, height: -6)
}

test "other tools' spellings give the same grid" {
  other =
    "\u{feff}NROWS\t2\r\nNCOLS  3\r\n\r\nXLLCENTER 105.0\r\nYLLCENTER 2.05e2\r\nCELLSIZE 10\r\n"
      + " 1.0 2\r\n3 4.00000001 5\r\n6"
  expect read(other) == read(header + "1 2 3\n4 5 6\n")
}

test "a hole has no height, however it's marked" {
  (marker, hole) = each(
    ("", "-9999"),
    ("NODATA_value -32768\n", "-32768.0"),
    ("NODATA_value -3.4028235e+38\n", "-3.4028235e38"),
    ("NODATA_value nan\n", "nan"),
    ("NODATA_value 0\n", "-0.0"),
    ("NODATA_value -99.9\n", "-99.90000152587890625"),
    ("NODATA_value -3.4028234663852886e+38\n", "-3.4028235e+38"),
  )
  terrain = read("{header}{marker}{hole} 2.5 3\n4 5 6\n")
  expect terrain.cell(0, 0) == Cell { area: square(100, 210, 10), height: none }
  expect terrain.cell(0, 1).height == 5 * meter / 2
}

test "a marker is a hole even if the header names another, or none" {
  marker = each("", "NODATA_value -32768\n", "NODATA_value 0\n", "NODATA_value nan\n")
  hole = each(
    "-9999",
    "-9999.0",
    "-32768",
    "-32767",
    "-99999",
    "-999",
    "-500",
    "9999",
    "65535",
    "1000001",
    "-3.4e38",
  )
  expect read("{header}{marker}{hole} 2 3\n4 5 6\n").cell(0, 0).height is none
}

test "a float grid's usual markers are holes" {
  (marker, hole) = each(
    ("", "-3.4028235e+38"),
    ("NODATA_value -9999\n", "-3.4028235e+38"),
    ("NODATA_value -3.40282e+38\n", "-3.4028235e+38"),
    ("NODATA_value nan\n", "-nan"),
  )
  expect read("{header}{marker}{hole} 2 3\n4 5 6\n").cell(0, 0).height is none
}

test "every number is ground if land could be that high, and otherwise a hole" (
  digits: i16,
  exponent: i8,
) {
  meters = F64(digits) * 10.0.pow(F64(exponent))
  height = read("{header}{digits}e{exponent} 2 3\n4 5 6\n").cell(0, 0).height
  expect (height is not none) == (-499.9999 < meters < 8999.9999)
}

test "a header that names NaN covers each way of writing it" {
  spellings = ["nan", "-nan", "+nan", "NaN", "NAN", "-NaN"]
  terrain = read("{header}NODATA_value {each(spellings)}\n{spellings.join(" ")}")
  expect terrain.heights.all(row => row.all(height => height is none))
}

test "the lowest and highest land are ground" {
  expect read(header + "-499.999999 -440 -1\n0 8849 8999.999999\n").heights
    == [[-500 * meter + 1, -440 * meter, -meter], [0, 8849 * meter, 9000 * meter - 1]]
}

// A slow model of the two refusals that go by a grid's lines: a row of the wrong length, and sizes
// that are swapped. `text` has the right total, and its heights follow `header_lines`.
fn layout_problem(text: Str, header_lines: Int, columns: Int, rows: Int) -> Text {
  sizes = text.lines().map(line => line.words().count())
  filled = List.filled_by(sizes.size, i => i).filter(i => i >= header_lines and sizes[i] > 0)
  if filled.size == rows and filled.first_where(i => sizes[i] != columns) is some(i) {
    return "line {i + 1}: expected {columns} heights, but found {sizes[i]}"
  }

  if columns != rows and filled.size == columns and filled.all(i => sizes[i] == rows) {
    return "ncols and nrows seem to be swapped: the lines fit ncols {rows} and nrows {columns}"
  }

  "none"
}

test "of all the ways to put a small grid on lines, just those that seem misread are refused" {
  (columns, rows) = each((1, 1), (1, 3), (3, 1), (2, 2), (2, 3), (3, 2), (4, 2), (2, 4), (3, 3))
  (gap, line_end) = each(("", "\n"), ("\n", "\n\n"), (" \r\n", " \r\n\t\r\n"))
  for breaks in 0..1 << (columns * rows) {
    var text = "ncols {columns}\nnrows {rows}\nxllcorner 0\nyllcorner 0\ncellsize 10\n{gap}"
    for at in 0..columns * rows {
      text.add("{at}{if (breaks >> at) % 2 == 1 { line_end } else { " " }}")
    }

    expect problem(text) == layout_problem(text, 5, columns, rows)
    if problem(text) == "none" {
      expect read(text).heights == List.filled_by(rows, row => {
        List.filled_by(columns, column => Height.of((row * columns + column) * meter))
      })
    }
  }
}

type Centimeters = Int where -49_999 <= it <= 899_999

test "each height and hole lands in its own cell, unless the lines have the grid refused" (
  grid: [[Centimeters?; 3]; 2],
  ends_line: [Bool; 6],
) {
  var text = header + "NODATA_value 1e20\n"
  for at in 0..6 {
    text.add(grid[at / 3][at % 3].map(height => "{height}e-2") else "1.0e+20")
    text.add(if ends_line[at] { "\n" } else { " " })
  }

  expect problem(text) == layout_problem(text, 6, columns: 3, rows: 2)
  terrain = read(text) catch _ { return }
  for at in 0..6 {
    (row, column) = (at / 3, at % 3)
    expect terrain.heights[row][column] == grid[row][column].map(height => height * meter / 100)
  }
}

test "each cell's edges are the nearest micrometers to where the header puts them" (seed: u64) {
  // The header's numbers are in picometers, as the twelve decimals that GDAL writes are.
  var rng = random.new(seed)
  (size, point) = (1_000_000_000 + rng.below(50_000_000_000_000), each("corner", "center"))
  (x, y) = (rng.below(9_000_000_000_000_000_000), -rng.below(9_000_000_000_000_000_000))
  placement = "xll{point} {x}e-12\nyll{point} {y}e-12\ncellsize {size}e-12\n"
  terrain = read("ncols 20\nnrows 20\n{placement}{"0 ".repeat(400)}")

  inset = if point == "center" { size / 2 } else { 0 }
  for i in 0..20 {
    (west, south) = (x - inset + i * size, y - inset + i * size)
    area = terrain.cell(19 - i, i).area
    expect is_nearest(area.west, west) and is_nearest(area.east, west + size)
    expect is_nearest(area.south, south) and is_nearest(area.north, south + size)
  }
}

// Half a micrometer is for rounding, and the rest for a float's own error at 9,000 km.
fn is_nearest(micrometers: Int, picometers: Int) -> Bool {
  (micrometers * 1_000_000 - picometers).abs() <= 505_000
}

test "a damaged grid is refused" {
  expect problem("") == "the header has no ncols"
  expect problem(header + "1 2 3\n4 5") == "expected 2 rows of 3 heights, but found 5 in all"
  expect problem(header + "1 2 3 4 5 6 7") == "expected 2 rows of 3 heights, but found 7 in all"
  expect problem(header + "nrows 2") == "nrows is given twice"
  expect problem(header + "nodata_value") == "nodata_value takes one value"
  expect problem(header + "xllcenter 1") == "the header has both xllcorner and xllcenter"
  expect problem(header.replace("3", "0")) == "ncols must be a whole number, and at least 1"
  expect problem(header.replace("size 10", "size 0.0003")) == "cellsize must be at least 0.001 m"
  expect problem(header.replace("200", "1e9"))
    == "yllcorner must be a number of meters, within 100,000 km of 0"
  expect problem(header.replace("xllcorner 100", "xllcenter -1e8"))
    == "the grid must lie within 100,000 km of 0"
  expect problem(header.replace("100", "99999999") + "1 2 3 4 5 6")
    == "the grid must lie within 100,000 km of 0"
}

const in_degrees = "the grid seems to be in degrees, and must be in projected meters"

// Places one cell by its corner, or by its center. The arguments are in millionths.
fn placed(point: Str, west: Int, south: Int, size: Int) -> Text {
  inset = if point == "center" { 5 * size } else { 0 }
  "ncols 1\nnrows 1\ncellsize {size}e-6\n"
    + "xll{point} {10 * west + inset}e-7\nyll{point} {10 * south + inset}e-7\n0\n"
}

type Longitude = Int where -180_000_000 <= it <= 360_000_000
type Latitude = Int where -90_000_000 <= it <= 90_000_000
type FineCell = Int where 1 <= it < 20_000

test "a fine grid in degrees is refused, anywhere on Earth" (
  west: Longitude,
  south: Latitude,
  size: FineCell,
) {
  expect problem(placed(each("corner", "center"), west, south, size)) == in_degrees
}

test "a grid is in meters if its cells or its corner are just beyond those limits" {
  for west in [-180_000_001, -180_000_000, 0, 360_000_000, 360_000_001] {
    for south in [-90_000_001, -90_000_000, 0, 90_000_000, 90_000_001] {
      for size in [1000, 8333, 10_000, 19_999, 20_000] {
        is_in_degrees = Longitude.of(west) is not none
          and Latitude.of(south) is not none
          and FineCell.of(size) is not none
        for point in ["corner", "center"] {
          expect problem(placed(point, west, south, size))
            == if is_in_degrees { in_degrees } else { "none" }
        }
      }
    }
  }
}

test "a height must be a number" {
  word = each("x", "nan", "inf", "1,5")
  expect problem("{header}1 2 3\n4 {word} 6") == "line 7: expected a height, but found {word}"
}

test "a huge size in the header allocates nothing" {
  expect problem(header.replace("3", "9000000000000000000") + "1")
    == "expected 2 rows of 9000000000000000000 heights, but found 1 in all"
}

test "no damage makes the reader panic" (position: u8, inserted: Text) {
  var text = header + "1 2 3\n4 5 6\n"
  text.insert(Int(position) % text.size, inserted)
  _ = problem(text)
}
