import ./helpers { job_of }

test "a search that stopped early is never reported as a proof" {
  job = job_of(4, [5])
  stopped = plan_text(Plan { ..planner.plan(job, 1000), setback: :stopped_early }, false)
  for text in [stopped, refusal_text(job, :no_layout(:stopped_early, true))] {
    expect text.contains("stopped at its limit") and text.contains("--effort")
    expect not text.contains("can't balance")
  }

  expect refusal_text(job, :no_layout(:ruled_out, false)).contains("--effort")
}
