// These call the real Python, unless they set its answer.
import ./samples { plan_of, square, terrain_of }

const plan_json = `
  {"camera": {"focal_length_mm": 40, "sensor_along_mm": 20, "sensor_across_mm": 40},
   "lines": [{"heading": 0, "photos": [{"east": 0, "north": 0, "altitude": 120},
                                       {"east": 0, "north": 20, "altitude": 120}]}]}
  `

// The boundary takes in the two western columns.
fn opinion(text: Str, heights: [List<Int>]) -> Opinion {
  terrain = terrain_of(heights)
  ask(text, terrain, Survey.of(terrain, plan_of(square(0, 0, 20), 1, [])))
}

test "the average leaves out holes, and ground beyond the boundary" {
  expect opinion(plan_json, [[0, 10, 900], [50, -9999, 900]]) == :given(FlatResult {
    average_ground: 20.0,
    forward_overlap: 60.0,
    side_overlap: none,
    is_approved: true,
  })
}

test "there's no opinion without heights, or if Python raises an exception" {
  expect opinion(plan_json, [[-9999, -9999], [-9999, -9999]])
    == :unavailable("no ground inside the boundary has a height")
  expect opinion("\{}", [[0, 0], [0, 0]]) is :unavailable(reason) and reason.contains("camera")
}

test "a plan may begin with a byte-order mark" {
  expect opinion("\u{feff}{plan_json}", [[0, 0], [0, 0]]) is :given(_)
}

test "there's no opinion if the call is interrupted, or its answer is broken" {
  OldChecker.check.answer_next(each(:timed_out, :canceled))
  expect opinion(plan_json, [[0, 0], [0, 0]]) == :unavailable("it was interrupted")

  OldChecker.check.answer_next(:malformed)
  expect opinion(plan_json, [[0, 0], [0, 0]]) == :unavailable("its answer made no sense")
}
