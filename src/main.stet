import cli
import io
import system
import ./park_file/park_file
import ./plan { Plan }
import ./report { Report }
import ./search/search { Effort, find_rounding }
import ./ties/ties { find_routes }

// Rounds the distances on a park's signposts so that they agree. It reads FILE, or standard input:
//
//     unit mi
//     step 0.5
//     tolerance 0.3, 5%
//     segment Gate, Fork, 1.2
//     segment Fork, Summit, 1.7
//     destination Summit
//     destination Gate, from Summit
//     sign Gate, Summit, 3, via Fork
//     nearest 3
//     price 40, visit 120
//     budget 2000
//
// The last three lines are optional. With `nearest 3`, each post shows its three nearest of the
// destinations with no `from`. Its signs for the others are removed, unless it's on the way to one
// from another post that shows it.
//
// `price` is what each new sign costs, and `visit` is for each post that needs work. A `budget`
// needs a price, and comes before accuracy.
//
// It exits with 4 if the plan is over the budget, or else with 1 if a sign is left outside the
// permitted error. It exits with 2 for bad input.
data Options {
  file: cli.FileOrDash?,
  effort: Effort = 1,  // search up to N times as long
}

Options is cli.Cli { file as "FILE" }

table ExitStatus | code: u8 {
  accurate       | 0
  signs_outside  | 1
  bad_input      | 2
  output_lost    | 3
  over_budget    | 4
}

fn complain(status: ExitStatus, message: Str) -> u8 {
  io.report(status.code, "trail-signs: {system.unquoted_line(message)}")
}

fn read_input(file: cli.FileOrDash?) -> List<u8> {
  reader = io.reader_or_stdin(file?.path())
  reader.read_all()
}

fn main() -> u8 {
  options = cli.read<Options>("trail-signs") catch e { return cli.report(e) }
  input = read_input(options.file) catch e { return complain(:bad_input, "{e}") }
  text = input.utf8() else return complain(:bad_input, "the park file isn't UTF-8 text")
  park = park_file.parse(text) catch mistake {
    place = mistake.line.map(line => "line {line}: ") else ""
    return complain(:bad_input, place + mistake.message)
  }

  routes = find_routes(park)
  outcome = find_rounding(park, routes, options.effort)
  plan = Plan(park, routes, outcome.rounding)
  report = Report(park, routes, plan, outcome.is_best)
  io.write_stdout(report.render()) catch e { return complain(:output_lost, "output was lost: {e}") }

  if report.is_over_budget() { return ExitStatus.over_budget.code }
  if plan.outside.is_empty() { ExitStatus.accurate.code } else { ExitStatus.signs_outside.code }
}
