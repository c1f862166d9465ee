import ./helpers { job_of }

// The wording takes the holes and the samples from the job, and only the options from here.
fn no_options() -> Options { Options { holes: 2, samples: ["1"] } }

test "a search that stopped early is never reported as a proof" {
  // There are enough steps to pair these with dummies, but not to try every way of stacking them.
  job = job_of(30, [1000, 1013, 1107, 1451, 1877, 1999])
  stopped = plan_text(planner.plan(job, 1000), false)
  for text in [stopped, refusal_text(job, :no_layout(:stopped_early, true), no_options())] {
    expect text.contains("stopped at its limit") and text.contains("--effort")
    expect not text.contains("can't balance")
  }

  expect refusal_text(job, :no_layout(:ruled_out, false), no_options()).contains("--effort")
}

test "a refusal says whether the samples were ruled out, and whether more effort could help" {
  job = job_of(7, [7], blocked: [3])
  expect refusal_text(job, :no_layout(:ruled_out, true), no_options())
    == "found no balanced layout, even with dummies. The samples can't balance by themselves. "
      + "Try fewer samples, or even out their masses, or give --empty-tube and --full-tube."
}

test "gives no reason for dummies if the search that may use them needed none" {
  plan = planner.plan(job_of(6, [5, 3, 2, 4, 1, 2]), 60)
  expect plan.setback == :stopped_early
  expect plan_text(plan, false)
    .starts_with("Balanced: 6 samples and no dummies in a rotor of 6 holes.\n\n")
}
