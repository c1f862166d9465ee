import ./helpers { job_of, pulls_cancel }

test "seats each sample by its mass, and makes dummies of the rest" {
  layout = verify(job_of(6, [7, 5, 7]), [5, 7, 0, 5, 7, 0])
  expect layout.slots == [:sample(1), :sample(0), :empty, :dummy(5), :sample(2), :empty]
  expect layout.dummy_count() == 1
}

test "refuses each kind of flaw" {
  expect verify(job_of(4, [5, 5, 5]), [5, 0, 5, 0]) fails :missing_sample
  expect verify(job_of(4, [5, 5], blocked: [2]), [5, 0, 5, 0]) fails :blocked_hole
  expect verify(job_of(4, [5], blocked: [2]), [5, 0, 5, 0]) fails :blocked_hole
  expect verify(job_of(4, [5, 5]), [5, each(-5, 4, 6), 5, 5]) fails :unfillable_dummy
  expect verify(job_of(4, [5, 5]), [5, 5, 0, 0]) fails :unbalanced
}

test "a milligram in a tonne is unbalanced" {
  masses = [1_000_000_000, 999_999_999]
  expect verify(job_of(2, masses), masses) fails :unbalanced
}

test "the remainder is zero just when the pulls cancel, for every load of three masses" {
  for holes in 2..=10 {
    for code in 0..3.pow(holes) {
      masses = List.filled_by(holes, hole => code / 3.pow(hole) % 3)
      expect remainder(masses).all(term => term == 0) == pulls_cancel(masses)
    }
  }
}

test "the heaviest masses don't overflow on any rotor" {
  set_time_limit(120s)
  for holes in 2..=1000 {
    var masses = List.filled(holes, 1_000_000_000)
    expect remainder(masses).all(term => term == 0)
    masses[holes - 1] -= 1
    expect remainder(masses).any(term => term != 0)
  }
}
