import cli
import ./helpers { job_of }

// The wording takes the holes and the samples from the job, and only the options from here.
fn no_options() -> Options { Options { holes: 2, samples: ["1"] } }

test "a search that stopped early is never reported as a proof" {
  // There are enough steps to pair these with dummies, but not to try every way of stacking them.
  job = job_of(30, [1000, 1013, 1107, 1451, 1877, 1999])
  stopped = plan_text(planner.plan(job, 1000), no_options())
  for text in [stopped, refusal_text(job, :no_layout(:stopped_early, true, none), no_options())] {
    expect text.contains("stopped at its limit") and text.contains("--effort")
    expect not text.contains("can't balance")
  }

  expect refusal_text(job, :no_layout(:ruled_out, false, none), no_options()).contains("--effort")
}

test "a refusal says whether the samples were ruled out, and whether more effort could help" {
  job = job_of(7, [7], blocked: [3])
  expect refusal_text(job, :no_layout(:ruled_out, true, none), no_options())
    == "found no balanced layout, even with dummies. The samples can't balance by themselves. "
      + "Try fewer samples, or even out their masses, or give --empty-tube and --full-tube."
}

fn options_at(effort: Int) -> Options? {
  cli.parse<Options>("rotor", ["2", "1", "--effort", "{effort}"]) catch _ { none }
}

test "it advises a higher effort just when a search stopped early, and it would take a higher one" {
  job = job_of(30, [1000, 1013, 1107, 1451, 1877, 1999])
  stopped = planner.plan(job, 1000)
  finished = planner.plan(job_of(4, [5]), 1000)
  for effort in 1..=100 {
    given = options_at(effort) else panic("the effort is in range")
    can_go_higher = options_at(effort + 1) is not none
    for (text, has_stopped) in [
      (plan_text(stopped, given), true),
      (plan_text(finished, given), false),
      (refusal_text(job, :no_layout(:stopped_early, false, none), given), true),
      (refusal_text(job, :no_layout(:stopped_early, true, none), given), true),
      (refusal_text(job, :no_layout(:ruled_out, false, none), given), true),
      (refusal_text(job, :no_layout(:ruled_out, true, none), given), false),
      (refusal_text(job, :too_many_samples, given), false),
    ] {
      expect text.contains("--effort") == (has_stopped and can_go_higher)

      // One way or the other, a search that stopped early always shows.
      expect (text.contains("--effort") or text.contains("stopped at its limit")) == has_stopped
    }
  }
}

test "a refusal at the highest effort says which search stopped, and below it asks for more" {
  job = job_of(7, [7], blocked: [3])
  refused = "found no balanced layout, even with dummies."
  ruled_out = "{refused} The samples can't balance by themselves."
  stopped = "{refused} The search without dummies stopped at its limit."

  highest = Options { ..no_options(), effort: 100, full_tube: "9" }
  advice = "Try fewer samples, or even out their masses, or give --empty-tube."
  expect refusal_text(job, :no_layout(:ruled_out, true, none), highest) == "{ruled_out} {advice}"
  expect refusal_text(job, :no_layout(:ruled_out, false, none), highest)
    == "{ruled_out} The search with dummies stopped at its limit. {advice}"
  expect refusal_text(job, :no_layout(:stopped_early, each(false, true), none), highest)
    == "{stopped} {advice}"

  lower = Options { ..highest, effort: 99 }
  more = "A higher --effort may find one, or try fewer samples, or even out their masses."
  expect refusal_text(job, :no_layout(:ruled_out, false, none), lower) == "{ruled_out} {more}"
  expect refusal_text(job, :no_layout(:stopped_early, each(false, true), none), lower)
    == "{stopped} {more}"
}

test "a layout at the highest effort leaves out just the line that asks for more" {
  plan = planner.plan(job_of(30, [1000, 1013, 1107, 1451, 1877, 1999]), 1000)
  stopped = "The search without dummies stopped at its limit.\n"
  more = "A higher --effort may find a layout that needs none.\n"
  lower = plan_text(plan, Options { ..no_options(), effort: 99 })
  expect lower.contains("{stopped}{more}")
  expect plan_text(plan, Options { ..no_options(), effort: 100 }) == lower.replace(more, "")
}

test "gives no reason for dummies if the search that may use them needed none" {
  plan = planner.plan(job_of(6, [5, 3, 2, 4, 1, 2]), 60)
  expect plan.setback == :stopped_early
  expect plan_text(plan, no_options())
    .starts_with("Balanced: 6 samples and no dummies in a rotor of 6 holes.\n\n")
}

test "a layout with top-ups says which search stopped early, and then the total" {
  masses = [1000, 1013, 1107, 1451, 1877, 1999]
  highest = Options { ..no_options(), effort: 100 }
  more = "A higher --effort may find a layout that needs none.\n"
  for (max_top_up, dummies, search, total) in [
    (344, "no dummies", "top-ups", "3 samples with 0.479 g"),
    (122, "1 dummy", "dummies", "3 samples with 0.323 g"),
  ] {
    plan = planner.plan(job_of(30, masses), 1000, max_top_up)
    start = "Balanced: 6 samples and {dummies} in a rotor of 30 holes.\n"
      + "The search without {search} stopped at its limit.\n"
    end = "Top up {total} of buffer in all.\n\n"
    expect plan_text(plan, no_options()).starts_with("{start}{more}{end}")
    expect plan_text(plan, highest).starts_with("{start}{end}")
  }
}
