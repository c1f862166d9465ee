import ./helpers { job_of }

test "a search that stopped early is never reported as a proof" {
  // There are enough steps to pair these with dummies, but not to try every way of stacking them.
  job = job_of(30, [1000, 1013, 1107, 1451, 1877, 1999])
  stopped = plan_text(planner.plan(job, 1000), false)
  for text in [stopped, refusal_text(job, :no_layout(:stopped_early, true))] {
    expect text.contains("stopped at its limit") and text.contains("--effort")
    expect not text.contains("can't balance")
  }

  expect refusal_text(job, :no_layout(:ruled_out, false)).contains("--effort")
}
