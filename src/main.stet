// overlap TERRAIN PLAN...
//
// Reads the files, judges each plan and prints the report.
import cli
import io
import system
import ./ascii_grid
import ./old_checker
import ./plan
import ./survey { Survey }
import ./terrain { Terrain }
import ./verdicts { Verdict }

// Checks that flight plans photograph every cell of a survey often enough, over real terrain.
data Options {
  terrain: cli.File,  // ground heights, as an Esri ASCII grid
  plans: PlanFiles,   // flight plans, as JSON
}

type PlanFiles = List<cli.File> where it.size > 0

Options is cli.Cli { terrain as "TERRAIN", plans as "PLAN" }

table Exit    | code: u8 {
  all_pass    | 0
  some_fail   | 1
  bad_input   | 2
  output_lost | 3
}

data BadInput { message: Text }

fn read_text(file: cli.File) -> Text {
  io.read_text(file.path()) catch e { fail BadInput { message: e.unquoted() } }
}

fn read_terrain(file: cli.File) -> Terrain {
  text = read_text(file)
  ascii_grid.read(text) catch e { fail BadInput { message: "{file}: {e.message}" } }
}

fn judge(terrain: Terrain, file: cli.File) -> Verdict {
  text = read_text(file)
  flight = plan.read(text) catch e { fail BadInput { message: "{file}: {e.message}" } }
  survey = Survey.of(terrain, flight) catch e { fail BadInput { message: "{file}: {e.message}" } }
  Verdict.of("{file}", survey, old_checker.ask(text, terrain, survey))
}

fn complain(message: Str) { _ = io.report(0, "overlap: {system.unquoted_line(message)}") }

fn run(options: Options) -> Exit {
  terrain = read_terrain(options.terrain) catch e {
    complain(e.message)
    return :bad_input
  }

  // One bad plan doesn't hold up the rest.
  var judged = List<Verdict>()
  for file in options.plans {
    judged.push(judge(terrain, file)) catch e { complain(e.message) }
  }

  if judged.is_empty() { return :bad_input }
  io.write_stdout(verdicts.compare(judged)) catch e {
    complain("the output is incomplete: {e}")
    return :output_lost
  }

  if judged.size < options.plans.size { return :bad_input }
  if judged.all(verdict => verdict.passes) { :all_pass } else { :some_fail }
}

fn main() -> u8 {
  options = cli.read<Options>("overlap") catch e { return cli.report(e) }
  run(options).code
}
