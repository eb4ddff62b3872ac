// The table that compares each plan's verdict on flat ground with its verdict over the terrain.
import printf { replace_control_chars }
import unicode
import ./old_checker { Opinion, Percent }
import ./survey { Survey }

pub data Verdict {
  plan_name: Text,
  flat: Opinion,
  passes: Bool,
  thin_cells: Int,
  cells_inside: Int,
}

pub fn Verdict.of(plan_name: Str, survey: Survey, flat: Opinion) -> Verdict {
  // **The older checker's opinion never changes the verdict over the terrain.**
  claim result.passes == survey.passes()

  claim result.thin_cells == survey.cells_lacking() and (result.thin_cells == 0) == result.passes
  claim result.cells_inside == survey.inside.sum(row => row.count_of(true))

  Verdict {
    plan_name,
    flat,
    passes: survey.passes(),
    thin_cells: survey.thin_cells(),
    cells_inside: survey.cells_inside(),
  }
}

pub fn compare(verdicts: [Verdict]) -> Text {
  var rows: List<List<Text>> = [
    ["Plan", "Avg ground", "Forward", "Side", "Old checker", "Terrain", "Thin cells"],
  ]
  for verdict in verdicts { rows.push(verdict.row()) }

  table = unicode.format_table(rows, [:left, :right, :right, :right])
  remarks = verdicts.filter_map(verdict => verdict.remark())
  if remarks.is_empty() { return table }
  "{table}\n{remarks.map(remark => replace_control_chars(remark)).join("\n")}\n"
}

fn Verdict.row(self) -> List<Text> {
  flat: List<Text> = match @flat {
    :given(result) => [
      "{result.average_ground.round_to(0).to_fixed(0)} m",  // to_fixed alone can give "-0".
      percent(result.forward_overlap),
      percent(result.side_overlap),
      if result.is_approved { "approved" } else { "rejected" },
    ]
    :unavailable(_) => ["-", "-", "-", "no verdict"]
  }

  totals = "{@thin_cells.with_commas()} of {@cells_inside.with_commas()}"
  [@plan_name] + flat + [if @passes { "pass" } else { "FAIL" }, totals]
}

// Rounds down, so that an overlap just short of 60% doesn't look as if it were enough.
fn percent(overlap: Percent?) -> Text {
  known = overlap else return "-"
  "{((known * 10.0).floor() / 10.0).to_fixed(1)}%"
}

// There's nothing to say if the two checkers agree.
fn Verdict.remark(self) -> Text? {
  match @flat {
    :unavailable(reason) => "{@plan_name} has no verdict from the old checker: {reason}"
    :given(result) if result.is_approved == @passes => none
    :given(_) if @passes => "{@plan_name} was rejected on flat ground, but covers the terrain."
    :given(_) => "{@plan_name} was approved on flat ground, but leaves gaps."
  }
}
