// Exits with 0 for a balanced layout, 1 if none was found, and 2 for a mistake in the arguments.
import cli
import io
import system
import ./options { Options }
import ./planner
import ./report

const steps_per_effort = 20_000_000

fn report_error(exit_code: u8, message: Str) -> u8 {
  io.report(exit_code, "rotor: {system.unquoted_line(message)}")
}

fn main() -> u8 {
  given = cli.read<Options>("rotor") catch e { return cli.report(e) }
  job = given.job() catch e { return report_error(2, e.message) }
  plan = planner.plan(job, given.effort * steps_per_effort) catch refusal {
    return report_error(1, report.refusal_text(job, refusal))
  }

  for line in report.plan_text(plan, given.empty_tube is not none).lines() { Console.print(line) }
  0
}
