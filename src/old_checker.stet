// Asks the older Python checker, legacy/flat_overlap.py, about a plan. old_checker.py answers the
// port.
import glue
import ./geometry { to_meters }
import ./survey { Survey }
import ./terrain { Terrain }

pub type Percent = F64 where 0.0 <= it <= 100.0

// The overlaps are the plan's least. There's none if it has no pair of photographs, or of lines.
pub data FlatResult {
  average_ground: F64,
  forward_overlap: Percent?,
  side_overlap: Percent?,
  is_approved: Bool,
}

pub port OldChecker {
  // It reads the plan's JSON for itself, as it always has. The heights are in meters.
  check(plan_json: Str, ground_heights: [F64]) readonly within forever
    -> ok(FlatResult) | failed(glue.LibraryError)
}

// The old checker is only there for comparison, so its failure is something to report.
pub type Opinion = given(FlatResult) | unavailable(reason: Text)

// It's given the known heights inside the boundary, since the grid may reach far beyond the survey.
pub fn ask(plan_json: Str, terrain: Terrain, survey: Survey) -> Opinion {
  var heights = List<F64>()
  for row, is_inside in survey.inside {
    for column, height in terrain.heights[row] {
      if is_inside[column] and height is some(known) { heights.push(to_meters(known)) }
    }
  }

  if heights.is_empty() {
    return :unavailable("no ground inside the boundary has a height")
  }

  match OldChecker.check(plan_json, heights) {
    :ok(result) => :given(result)
    :failed(error) => :unavailable(error.message)
    :timed_out | :canceled => :unavailable("it was interrupted")
    :malformed => :unavailable("its answer made no sense")
  }
}
