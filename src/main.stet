// overlap TERRAIN PLAN...
//
// Reads the files, judges each plan and prints the report. With --repair, it also saves a new plan.
import cli
import io
import printf { replace_control_chars }
import system
import ./ascii_grid
import ./climbs { Climb }
import ./gap_list
import ./gap_map { MapSize }
import ./gaps
import ./old_checker
import ./plan { Plan }
import ./plan_writer
import ./repair
import ./repair_report
import ./survey { Survey, is_accepted, is_covered }
import ./terrain { Terrain }
import ./verdicts { Verdict }
import ./wording

// **No existing file is ever changed,** since `io.save_new` only takes a name that's free.
claim never uses files except [files.read, io.save_new]

// Checks that flight plans photograph every cell of a survey often enough, over real terrain.
data Options {
  terrain: cli.File,       // ground heights, as an Esri ASCII grid
  plans: PlanFiles,        // flight plans, as JSON
  gaps: Size = 26,         // list at most this many of each plan's gaps, largest first
  map_size: MapSize = 48,  // draw at most this many squares along each side of a map
  repair: cli.File?,       // work out a repair, and write it to this new file
  max_climb: Climb = 100,  // let a repair climb at most this many meters
  whole_meters: Bool,      // round added photographs to whole meters that keep the plan passing
}

type PlanFiles = List<cli.File> where it.size > 0

Options is cli.Cli {
  terrain as "TERRAIN", plans as "PLAN", gaps as "--gaps N", map_size as "--map-size N"
  repair as "--repair OUT", max_climb as "--max-climb N"
}

table Exit    | code: u8 {
  all_pass    | 0
  some_fail   | 1
  bad_input   | 2
  output_lost | 3
}

data BadInput { message: Text }

fn read_text(file: cli.File) -> Text {
  io.read_text(file.path()) catch e { fail BadInput { message: e.unquoted() } }
}

fn read_terrain(file: cli.File) -> Terrain {
  text = read_text(file)
  ascii_grid.read(text) catch e { fail BadInput { message: "{file}: {e.message}" } }
}

// `text` is the JSON that `flight` was read from.
data Judged { text: Text, flight: Plan, survey: Survey, verdict: Verdict }

fn judge(terrain: Terrain, file: cli.File) -> Judged {
  // **The verdict is that of the one survey, over this terrain,** whatever the older checker says.
  claim Survey.of.calls.size <= 1
  claim before Survey.of(ground, flight) { ground == terrain and plan.read returned flight }
  claim succeeds == (Survey.of returned _)
  claim if succeeds {
    any Survey.of returned survey { result.verdict.passes == survey.passes() }
  }

  claim if succeeds {
    any plan.read returned flight { result.flight == flight }
  }

  claim if succeeds {
    is_accepted(terrain, result.flight) and result.survey.is_of(terrain, result.flight)
  }

  text = read_text(file)
  flight = plan.read(text) catch e { fail BadInput { message: "{file}: {e.message}" } }
  survey = Survey.of(terrain, flight) catch e { fail BadInput { message: "{file}: {e.message()}" } }
  verdict = Verdict.of("{file}", survey, old_checker.ask(text, terrain, survey))
  Judged { text, flight, survey, verdict }
}

// It's empty if the plan passes.
fn gap_report(terrain: Terrain, judged: Judged, options: Options) -> Text {
  proved require terrain.fits(judged.survey.inside)

  Judged { flight, survey, verdict, .. } = judged
  if verdict.passes { return "" }

  needed = wording.counted(flight.required_photos, "photograph", "photographs")
  title = "{replace_control_chars(verdict.plan_name)} needs {needed} of each cell"
  found = gaps.find(terrain, survey)
  map = gap_map.draw(terrain, flight, survey, found.first_items(options.gaps), options.map_size)
  list = gap_list.describe(terrain, flight, survey, found, options.gaps)
  "\n== {title} ==\n\n{map}\n{list}"
}

// A run without --repair.
fn check_plans(options: Options) -> Exit {
  terrain = read_terrain(options.terrain)

  // One bad plan doesn't hold up the rest.
  var given = List<Verdict>(), gap_reports = ""
  for at, file in options.plans {
    // `given` has the verdict of each plan that could be judged.
    invariant judge.calls.size == at and given.size <= at and (given.size < at) == (judge failed _)
    invariant every judge returned each {
      given.any(verdict => verdict.passes == each.verdict.passes)
    }

    judged = judge(terrain, file) catch e {
      complain(e.message)
      continue
    }

    gap_reports.add(gap_report(terrain, judged, options))
    given.push(judged.verdict)
  }

  if given.is_empty() { return :bad_input }
  if not print_report(verdicts.compare(given) + gap_reports) { return :output_lost }
  if given.size < options.plans.size { return :bad_input }
  if given.all(verdict => verdict.passes) { :all_pass } else { :some_fail }
}

// A run with --repair. It takes just one plan, since there's one file to write.
fn check_and_repair(options: Options, out: cli.File) -> Exit {
  [file] = options.plans else fail BadInput { message: "--repair takes only one plan" }
  check_is_free(out.path())
  terrain = read_terrain(options.terrain)
  judged = judge(terrain, file)
  var report = verdicts.compare([judged.verdict]) + gap_report(terrain, judged, options)

  proposal = propose_repair(terrain, judged, options)
  report.add(proposal.description)

  var save_failed = false
  if proposal.new_plan is some(text) {
    save_failed = not save_repair(out.path(), text)
    if not save_failed { report.add("Wrote {replace_control_chars("{out}")}.\n") }
  }

  is_printed = print_report(report)
  if save_failed or not is_printed { return :output_lost }
  if judged.verdict.passes { :all_pass } else { :some_fail }
}

// `description` ends the report. `new_plan` is the JSON to save, if a repair was found.
data Proposal { description: Text, new_plan: Text? }

fn propose_repair(terrain: Terrain, judged: Judged, options: Options) -> Proposal {
  proved require is_accepted(terrain, judged.flight), judged.survey.is_of(terrain, judged.flight)

  // **A plan that's offered as a repair is accepted, and passes over this terrain.**
  claim if result.new_plan is some(written) {
    plan.read(written) succeeds
      and is_accepted(terrain, plan.read(written))
      and is_covered(terrain, plan.read(written))
  }

  // It's the one that `repair.find` gave for this plan and options, so its claims apply.
  claim before repair.find(ground, flight, _, limit, in_whole_meters) {
    ground == terrain
      and flight == judged.flight
      and limit == options.max_climb
      and in_whole_meters == options.whole_meters
  }

  claim if result.new_plan is some(written) {
    any repair.find returned outcome {
      outcome is :found(found) and plan.read(written) == found.plan
    }
  }

  Judged { text, flight, survey, .. } = judged
  outcome = repair.find(terrain, flight, survey, options.max_climb, options.whole_meters)
  Proposal {
    description: repair_report.describe(outcome, options.max_climb, options.whole_meters),
    new_plan: if outcome is :found(found) { plan_writer.write(text, found.plan) } else { none },
  }
}

fn check_is_free(out: Path) {
  // If there's no telling, the save will say what's wrong. It never replaces a file.
  is_taken = io.exists(out) catch _ { false }
  if is_taken { fail already_exists(out) }
}

fn already_exists(out: Path) -> BadInput {
  BadInput { message: "{out.display()}: exists already, and --repair only writes a new file" }
}

// Returns false if it couldn't be written, and fails if a file has appeared there since the check.
fn save_repair(out: Path, text: Str) -> Bool {
  io.save_new(out, text) catch e {
    if e.reason is :exists { fail already_exists(out) }
    complain("the repair couldn't be written: {e.unquoted()}")
    return false
  }

  true
}

// Returns false if it couldn't all be printed.
fn print_report(report: Str) -> Bool {
  io.write_stdout(report) catch e {
    complain("the output is incomplete: {e}")
    return false
  }

  true
}

fn complain(message: Str) { _ = io.report(0, "overlap: {system.unquoted_line(message)}") }

fn run(options: Options) -> Exit {
  // **The exit code is 0 only if every plan was judged, and passed.**
  claim if result is :all_pass {
    judge.calls.size == options.plans.size
      and not (judge failed _)
      and every judge returned each { each.verdict.passes }
  }

  claim if result is :some_fail {
    any judge returned each { not each.verdict.passes }
  }

  claim if result is :bad_input {
    read_terrain failed _
      or judge failed _
      or (options.repair is not none and options.plans.size > 1)
      or check_is_free failed _
      or save_repair failed _
  }

  claim before judge(ground, file) {
    read_terrain returned ground and identical(file, options.plans[judge.calls.size])
  }

  // **Nothing is saved but the repair of the plan that was judged,** and only with --repair.
  claim if options.repair is none { io.save_new never called }
  claim before propose_repair(ground, judged, _) {
    read_terrain returned ground and judge returned judged
  }

  claim before io.save_new(_, contents, _) {
    any propose_repair returned each { each.new_plan is some(text) and contents == text.bytes }
  }

  {
    if options.repair is some(out) { check_and_repair(options, out) } else { check_plans(options) }
  } catch e {
    complain(e.message)
    :bad_input
  }
}

fn main() -> u8 {
  options = cli.read<Options>("overlap") catch e { return cli.report(e) }
  run(options).code
}
