// Runs the command and reads its report, for the tests in this folder. Each file there covers one
// subject, and runs the real main on a simulated machine.
import server/scenarios { CommandResult, run_command }

// Runs the command on a park whose lines are separated by semicolons.
pub fn run_on(lines: Str) -> CommandResult { run_command("", input: lines.replace(";", "\n")) }

pub fn refusal(message: Str) -> CommandResult {
  CommandResult { exit_code: 2, stderr: "trail-signs: {message}\n" }
}

// The lines of one section of a report, without their indent.
pub fn section_of(report: Str, title: Str) -> List<Text> {
  body = report.cut_text("\n{title}\n").1 else return []
  body.cut_text("\n\n").0.lines().map(line => copy line.trim())
}

// `summary` leaves out the summary's first line, and its indent.
pub fn expect_plan(park: Str, exit_code: Int, summary: Str, work: Str) {
  result = run_on(park)
  expect result.exit_code == exit_code and result.stdout.ends_with(work)
  expect section_of("\n" + result.stdout, "SUMMARY")[1..].join("\n") == summary
}
