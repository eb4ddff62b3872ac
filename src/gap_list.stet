// Describes a plan's gaps in words.
import printf { replace_control_chars }
import ./gaps { Gap }
import ./geometry { Cell, Height, meter }
import ./plan { Plan }
import ./sides { Miss }
import ./survey { Survey }
import ./terrain { Terrain }
import ./wording { counted, meters }

// The first 26 gaps have letters.
pub fn letter(index: Size) -> Char? {
  "ABCDEFGHIJKLMNOPQRSTUVWXYZ".get(index).map(byte => Char(byte))
}

// Describes the first `max_listed` gaps, and says how many more there are.
pub fn describe(
  terrain: Terrain,
  plan: Plan,
  survey: Survey,
  gaps: [Gap],
  max_listed: Size,
) -> Text {
  var text = ""
  for index, gap in gaps.first_items(max_listed) {
    label = if letter(index) is some(known) { "{known}" } else { "{index + 1}" }
    cell = terrain.cell(gap.worst.row, gap.worst.column)
    text.add("Gap {label}: {counted(gap.cells, "cell", "cells")}")
    if cell.height is some(height) {
      seen = counted(survey.counts[gap.worst.row][gap.worst.column], "photograph", "photographs")
      text.add(", down to {seen} at {position(cell)}, height {meters(height)} m\n")
      text.add(either_side(plan, cell, height))
    } else {
      text.add(" with no height in the grid, starting at {position(cell)}\n")
    }
  }

  if gaps.size > max_listed {
    text.add("Not listed: {counted(gaps.size - max_listed, "gap", "gaps")}. --gaps lists more.\n")
  }

  text
}

fn either_side(plan: Plan, cell: Cell, height: Height) -> Text {
  match sides.either_side(plan.photos, cell.area, height) {
    [] => "  the plan has too few photographs, and none misses this cell\n"
    [one] => {
      other_side = one.side.reversed().compass_point()
      "{side_line(one)}  to the {other_side}: no photograph that misses it\n"
    }
    both => both.map(miss => side_line(miss)).join("")
  }
}

fn side_line(miss: Miss) -> Text {
  // Rounding up keeps a near miss from reading as 0.0 m. The first rounding removes float noise.
  tenths = max(((miss.shortfall * F64(meter)).round() * 10.0 / F64(meter)).ceil(), 1.0)
  name = replace_control_chars(miss.name)
  "  to the {miss.side.compass_point()}: {name}, whose frame is {tenths / 10.0} m short\n"
}

fn position(cell: Cell) -> Text {
  center = cell.area.center()
  "east {meters(center.east)}, north {meters(center.north)}"
}
