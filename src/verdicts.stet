// The table that lists each plan's verdict.
import unicode
import ./survey { Survey }

pub data Verdict { plan_name: Text, passes: Bool, thin_cells: Int, cells_inside: Int }

pub fn Verdict.of(plan_name: Str, survey: Survey) -> Verdict {
  claim result.passes == survey.passes()

  Verdict {
    plan_name,
    passes: survey.passes(),
    thin_cells: survey.thin_cells(),
    cells_inside: survey.cells_inside(),
  }
}

pub fn table_of(verdicts: [Verdict]) -> Text {
  var rows: List<List<Text>> = [["Plan", "Terrain", "Thin cells"]]
  for verdict in verdicts {
    rows.push([
      verdict.plan_name,
      if verdict.passes { "pass" } else { "FAIL" },
      "{verdict.thin_cells.with_commas()} of {verdict.cells_inside.with_commas()}",
    ])
  }

  unicode.format_table(rows, [])
}
