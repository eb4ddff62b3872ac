// overlap TERRAIN PLAN...
//
// Reads the files, judges each plan and prints the report. With --repair, it also saves a new plan.
import cli
import io
import printf { replace_control_chars }
import system
import ./ascii_grid
import ./climbs { Climb }
import ./gap_list
import ./gap_map { MapSize }
import ./gaps
import ./old_checker
import ./plan { Plan }
import ./plan_writer
import ./repair
import ./repair_report
import ./survey { Survey, is_accepted, is_covered }
import ./terrain { Terrain }
import ./verdicts { Verdict }
import ./wording

// **No existing file is ever changed,** since `io.save_new` only takes a name that's free.
claim never uses files except [files.read, io.save_new]

// Checks that flight plans photograph every cell of a survey often enough, over real terrain.
data Options {
  terrain: cli.File,       // ground heights, as an Esri ASCII grid
  plans: PlanFiles,        // flight plans, as JSON
  gaps: Size = 26,         // list at most this many of each plan's gaps, largest first
  map_size: MapSize = 48,  // draw at most this many squares along each side of a map
  repair: cli.File?,       // work out a repair, and write it to this new file
  max_climb: Climb = 100,  // let a repair climb at most this many meters
  whole_meters: Bool,      // round added photographs to whole meters that keep the plan passing
}

type PlanFiles = List<cli.File> where it.size > 0

Options is cli.Cli {
  terrain as "TERRAIN", plans as "PLAN", gaps as "--gaps N", map_size as "--map-size N"
  repair as "--repair OUT", max_climb as "--max-climb N"
}

table Exit    | code: u8 {
  all_pass    | 0
  some_fail   | 1
  bad_input   | 2
  output_lost | 3
}

data BadInput { message: Text }

fn read_text(file: cli.File) -> Text {
  io.read_text(file.path()) catch e { fail BadInput { message: e.unquoted() } }
}

fn read_terrain(file: cli.File) -> Terrain {
  text = read_text(file)
  ascii_grid.read(text) catch e { fail BadInput { message: "{file}: {e.message}" } }
}

// `details` goes after the table. `repaired` is the plan to save, if a repair was asked for and
// found.
data Judged { verdict: Verdict, details: Text, repaired: Text? = none }

fn judge(terrain: Terrain, file: cli.File, options: Options) -> Judged {
  // **The verdict is that of the one survey, over this terrain,** whatever the older checker says.
  claim Survey.of.calls.size <= 1
  claim before Survey.of(ground, flight) { ground == terrain and plan.read returned flight }
  claim succeeds == (Survey.of returned _)
  claim if succeeds {
    any Survey.of returned survey { result.verdict.passes == survey.passes() }
  }

  // **A plan that's offered as a repair is accepted, and passes over this terrain.**
  claim if succeeds and result.repaired is some(written) {
    plan.read(written) succeeds
      and is_accepted(terrain, plan.read(written))
      and is_covered(terrain, plan.read(written))
  }

  // It's the one that `repair.find` gave for this plan and options, so its claims apply.
  claim before repair.find(ground, flight, _, limit, in_whole_meters) {
    ground == terrain
      and plan.read returned flight
      and limit == options.max_climb
      and in_whole_meters == options.whole_meters
  }

  claim if succeeds and result.repaired is some(written) {
    any repair.find returned outcome {
      outcome is :found(found) and plan.read(written) == found.plan
    }
  }

  text = read_text(file)
  flight = plan.read(text) catch e { fail BadInput { message: "{file}: {e.message}" } }
  survey = Survey.of(terrain, flight) catch e { fail BadInput { message: "{file}: {e.message()}" } }
  verdict = Verdict.of("{file}", survey, old_checker.ask(text, terrain, survey))
  details = if verdict.passes { "" } else { gap_report(terrain, flight, survey, verdict, options) }
  if options.repair is none { return Judged { verdict, details } }

  outcome = repair.find(terrain, flight, survey, options.max_climb, options.whole_meters)
  Judged {
    verdict,
    details: details + repair_report.describe(outcome, options.max_climb, options.whole_meters),
    repaired: if outcome is :found(found) { plan_writer.write(text, found.plan) } else { none },
  }
}

fn gap_report(
  terrain: Terrain,
  flight: Plan,
  survey: Survey,
  verdict: Verdict,
  options: Options,
) -> Text {
  proved require terrain.fits(survey.inside)

  needed = wording.counted(flight.required_photos, "photograph", "photographs")
  title = "{replace_control_chars(verdict.plan_name)} needs {needed} of each cell"
  found = gaps.find(terrain, survey)
  map = gap_map.draw(terrain, flight, survey, found.first_items(options.gaps), options.map_size)
  list = gap_list.describe(terrain, flight, survey, found, options.gaps)
  "\n== {title} ==\n\n{map}\n{list}"
}

fn check_repair_options(options: Options) {
  out = options.repair else return
  if options.plans.size > 1 { fail BadInput { message: "--repair takes only one plan" } }

  // If there's no telling, the save will say what's wrong. It never replaces a file.
  is_taken = io.exists(out.path()) catch _ { false }
  if is_taken { fail already_exists(out.path()) }
}

fn already_exists(out: Path) -> BadInput {
  BadInput { message: "{out.display()}: exists already, and --repair only writes a new file" }
}

// Returns false if it couldn't be written, and fails if a file has appeared there since the check.
fn save_repair(out: Path, text: Str) -> Bool {
  io.save_new(out, text) catch e {
    if e.reason is :exists { fail already_exists(out) }
    complain("the repair couldn't be written: {e.unquoted()}")
    return false
  }

  true
}

fn complain(message: Str) { _ = io.report(0, "overlap: {system.unquoted_line(message)}") }

fn run(options: Options) -> Exit {
  // **The exit code is 0 only if every plan was judged, and passed.**
  claim if result is :all_pass {
    judge.calls.size == options.plans.size
      and not (judge failed _)
      and every judge returned each { each.verdict.passes }
  }

  claim if result is :some_fail {
    any judge returned each { not each.verdict.passes }
  }

  claim if result is :bad_input {
    read_terrain failed _ or judge failed _ or check_repair_options failed _ or save_repair failed _
  }

  claim before judge(ground, file, _) {
    read_terrain returned ground and identical(file, options.plans[judge.calls.size])
  }

  // **Nothing is saved but that repair,** and only with --repair.
  claim if options.repair is none { io.save_new never called }
  claim before io.save_new(_, contents, _) {
    any judge returned each { each.repaired is some(text) and contents == text.bytes }
  }

  check_repair_options(options) catch e {
    complain(e.message)
    return :bad_input
  }

  terrain = read_terrain(options.terrain) catch e {
    complain(e.message)
    return :bad_input
  }

  // One bad plan doesn't hold up the rest.
  var judged = List<Judged>()
  for file in options.plans {
    judged.push(judge(terrain, file, options)) catch e { complain(e.message) }
  }

  if judged.is_empty() { return :bad_input }
  table = verdicts.compare(judged.map(each => each.verdict))
  var report = table + judged.map(each => each.details).join(""), is_complete = true
  if options.repair is some(out) and judged[0].repaired is some(text) {
    is_complete = save_repair(out.path(), text) catch e {
      complain(e.message)
      return :bad_input
    }

    if is_complete { report.add("Wrote {replace_control_chars("{out}")}.\n") }
  }

  io.write_stdout(report) catch e {
    complain("the output is incomplete: {e}")
    return :output_lost
  }

  if not is_complete { return :output_lost }
  if judged.size < options.plans.size { return :bad_input }
  if judged.all(each => each.verdict.passes) { :all_pass } else { :some_fail }
}

fn main() -> u8 {
  options = cli.read<Options>("overlap") catch e { return cli.report(e) }
  run(options).code
}
