import ./helpers { job_of, pulls_cancel }

fn verify_as_weighed(job: Job, masses: [Int]) -> Layout { verify(job, masses, job.no_buffers()) }

test "seats each sample by its mass, and makes dummies of the rest" {
  layout = verify_as_weighed(job_of(6, [7, 5, 7]), [5, 7, 0, 5, 7, 0])
  expect layout.slots == [:sample(1), :sample(0), :empty, :dummy(5), :sample(2), :empty]
  expect layout.dummy_count() == 1
}

test "refuses each kind of flaw" {
  expect verify_as_weighed(job_of(4, [5, 5, 5]), [5, 0, 5, 0]) fails :missing_sample
  expect verify_as_weighed(job_of(4, [5, 5], blocked: [2]), [5, 0, 5, 0]) fails :blocked_hole
  expect verify_as_weighed(job_of(4, [5], blocked: [2]), [5, 0, 5, 0]) fails :blocked_hole
  expect verify_as_weighed(job_of(4, [5, 5]), [5, each(-5, 4, 6), 5, 5]) fails :unfillable_dummy
  expect verify_as_weighed(job_of(4, [5, 5]), [5, 5, 0, 0]) fails :unbalanced
}

test "samples that end up equal are seated in the order given, before any dummy" {
  layout = verify(job_of(4, [6, 7, 5]), [7, 7, 7, 7], [1, 0, 2])
  expect layout.slots == [:sample(0), :sample(1), :sample(2), :dummy(7)]
}

test "refuses buffer that's taken out, passes the heaviest sample or doesn't match the holes" {
  job = Job { ..job_of(2, [5, 7]), heaviest_dummy: 9 }
  expect verify(job, [5, 5], [0, -2]) fails :impossible_top_up
  expect verify(job, [8, 8], [3, 1]) fails :impossible_top_up
  expect verify(job, [7, 7], [1, 0]) fails :missing_sample
  expect verify(job, [7, 7], [2, 0]).buffers == [2, 0]
}

test "a milligram in a tonne is unbalanced" {
  masses = [1_000_000_000, 999_999_999]
  expect verify_as_weighed(job_of(2, masses), masses) fails :unbalanced
}

test "the remainder is zero just when the pulls cancel, for every load of three masses" {
  for holes in 2..=10 {
    for code in 0..3.pow(holes) {
      masses = List.filled_by(holes, hole => code / 3.pow(hole) % 3)
      expect remainder(masses).all(term => term == 0) == pulls_cancel(masses)
    }
  }
}

test "the heaviest masses don't overflow on any rotor" {
  set_time_limit(120s)
  for holes in 2..=1000 {
    var masses = List.filled(holes, 1_000_000_000)
    expect remainder(masses).all(term => term == 0)
    masses[holes - 1] -= 1
    expect remainder(masses).any(term => term != 0)
  }
}

test "turning moves every tube on alike, past the last hole, and equal ones don't swap" {
  layout = verify(job_of(6, [7, 5, 6]), [5, 7, 0, 5, 7, 0], [0, 0, 1])
  expect layout.turn_to(1) == 0 and layout.turn_to(3) == 2 and layout.turn_to(0) == 5
  expect layout.turned(0) == layout

  turned = layout.turned(2)
  expect turned.slots == [:sample(2), :empty, :sample(1), :sample(0), :empty, :dummy(5)]
  expect turned.masses == [7, 0, 5, 7, 0, 5] and turned.buffers == [0, 0, 1]
}

test "finds the lowest blocked hole that a sample or a dummy would be turned into" {
  layout = verify_as_weighed(job_of(8, [5], blocked: [1, 3, 6, 7]), [5, 0, 0, 0, 5, 0, 0, 0])
  expect List.filled_by(8, turn => layout.obstacle(turn)) == [none, 1, 6, 3, none, 1, 6, 3]
}
