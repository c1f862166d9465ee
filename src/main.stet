// Exits with 0 for a balanced layout, 1 if none was found, and 2 for a mistake in the arguments.
import cli
import io
import system
import ./options { Options }
import ./planner
import ./report

const steps_per_effort = 20_000_000

fn report_error(exit_code: u8, message: Str) -> u8 {
  claim result == exit_code

  io.report(exit_code, "rotor: {system.unquoted_line(message)}")
}

fn main() -> u8 {
  // It plans the job and the top-up that the arguments give, and passes on a limit of 20 million
  // steps for each unit of --effort.
  claim before planner.plan(planned_job, steps, allowed) {
    any cli.parse<Options>(_, _) returned asked {
      steps == asked.effort * 20_000_000
        and Options.job(asked) returned planned_job
        and Options.max_top_up(asked) returned allowed
    }
  }

  // It plans nothing until the arguments that it parsed have passed the check of their order.
  claim before planner.plan(_, _, _) { options.check_order returned _ }
  claim before options.check_order(checked) { cli.parse<Options>(_, checked) returned _ }

  // It only prints a layout that the planner made, and only turns it to the hole that --first
  // gives.
  claim before report.plan_text(printed, told) {
    any planner.plan returned made {
      if told.first is some(hole) { printed == made.starting_at(hole - 1) } else { printed == made }
    }
  }

  claim before Console.print(_) { report.plan_text returned _ }

  // Its advice goes by the options that were given.
  claim before report.plan_text(_, told) { cli.parse<Options>(_, _) returned told }
  claim before report.refusal_text(_, _, told) { cli.parse<Options>(_, _) returned told }

  // Once it has a job, it exits with 0 if there's a plan, and with 1 if there isn't.
  claim if planner.plan returned _ { result == 0 }
  claim if planner.plan failed _ { result == 1 }

  settings = Env.args()
  arguments = settings.map(setting => setting[..])
  given = cli.parse<Options>("rotor", arguments) catch e { return cli.report(e) }
  options.check_order(arguments) catch e { return report_error(2, e.message) }
  job = given.job() catch e { return report_error(2, e.message) }
  max_top_up = given.max_top_up() catch e { return report_error(2, e.message) }
  plan = planner.plan(job, given.effort * steps_per_effort, max_top_up) catch refusal {
    return report_error(1, report.refusal_text(job, refusal, given))
  }

  to_load = if given.first is some(hole) { plan.starting_at(hole - 1) } else { plan }
  for line in report.plan_text(to_load, given).lines() { Console.print(line) }
  0
}
