// overlap TERRAIN PLAN...
//
// Reads the files, judges each plan and prints the report.
import cli
import io
import printf { replace_control_chars }
import system
import ./ascii_grid
import ./gap_list
import ./gap_map { MapSize }
import ./gaps
import ./old_checker
import ./plan { Plan }
import ./survey { Survey }
import ./terrain { Terrain }
import ./verdicts { Verdict }
import ./wording

// Checks that flight plans photograph every cell of a survey often enough, over real terrain.
data Options {
  terrain: cli.File,       // ground heights, as an Esri ASCII grid
  plans: PlanFiles,        // flight plans, as JSON
  gaps: Size = 26,         // list at most this many of each plan's gaps, largest first
  map_size: MapSize = 48,  // draw at most this many squares along each side of a map
}

type PlanFiles = List<cli.File> where it.size > 0

Options is cli.Cli {
  terrain as "TERRAIN", plans as "PLAN", gaps as "--gaps N", map_size as "--map-size N"
}

table Exit    | code: u8 {
  all_pass    | 0
  some_fail   | 1
  bad_input   | 2
  output_lost | 3
}

data BadInput { message: Text }

fn read_text(file: cli.File) -> Text {
  io.read_text(file.path()) catch e { fail BadInput { message: e.unquoted() } }
}

fn read_terrain(file: cli.File) -> Terrain {
  text = read_text(file)
  ascii_grid.read(text) catch e { fail BadInput { message: "{file}: {e.message}" } }
}

// `details` is empty if the plan passes.
data Judged { verdict: Verdict, details: Text }

fn judge(terrain: Terrain, file: cli.File, options: Options) -> Judged {
  // **The verdict is that of the one survey, over this terrain,** whatever the older checker says.
  claim Survey.of.calls.size <= 1
  claim before Survey.of(ground, flight) { ground == terrain and plan.read returned flight }
  claim succeeds == (Survey.of returned _)
  claim if succeeds {
    any Survey.of returned survey { result.verdict.passes == survey.passes() }
  }

  text = read_text(file)
  flight = plan.read(text) catch e { fail BadInput { message: "{file}: {e.message}" } }
  survey = Survey.of(terrain, flight) catch e { fail BadInput { message: "{file}: {e.message()}" } }
  verdict = Verdict.of("{file}", survey, old_checker.ask(text, terrain, survey))
  if verdict.passes { return Judged { verdict, details: "" } }

  needed = wording.counted(flight.required_photos, "photograph", "photographs")
  title = "{replace_control_chars(verdict.plan_name)} needs {needed} of each cell"
  found = gaps.find(terrain, survey)
  map = gap_map.draw(terrain, flight, survey, found.first_items(options.gaps), options.map_size)
  list = gap_list.describe(terrain, flight, survey, found, options.gaps)
  Judged { verdict, details: "\n== {title} ==\n\n{map}\n{list}" }
}

fn complain(message: Str) { _ = io.report(0, "overlap: {system.unquoted_line(message)}") }

fn run(options: Options) -> Exit {
  // **The exit code is 0 only if every plan was judged, and passed.**
  claim if result is :all_pass {
    judge.calls.size == options.plans.size
      and not (judge failed _)
      and every judge returned each { each.verdict.passes }
  }

  claim if result is :some_fail {
    any judge returned each { not each.verdict.passes }
  }

  claim if result is :bad_input { read_terrain failed _ or judge failed _ }
  claim before judge(ground, file, _) {
    read_terrain returned ground and identical(file, options.plans[judge.calls.size])
  }

  terrain = read_terrain(options.terrain) catch e {
    complain(e.message)
    return :bad_input
  }

  // One bad plan doesn't hold up the rest.
  var judged = List<Judged>()
  for file in options.plans {
    judged.push(judge(terrain, file, options)) catch e { complain(e.message) }
  }

  if judged.is_empty() { return :bad_input }
  table = verdicts.compare(judged.map(each => each.verdict))
  io.write_stdout(table + judged.map(each => each.details).join("")) catch e {
    complain("the output is incomplete: {e}")
    return :output_lost
  }

  if judged.size < options.plans.size { return :bad_input }
  if judged.all(each => each.verdict.passes) { :all_pass } else { :some_fail }
}

fn main() -> u8 {
  options = cli.read<Options>("overlap") catch e { return cli.report(e) }
  run(options).code
}
