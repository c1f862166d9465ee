import ./helpers { job_of }
import ./search { verified_dummies }

const enough_steps = 10_000_000

fn dummies_used(job: Job, max_dummies: Size = 1000) -> Int? {
  verified_dummies(job, search(job, max_dummies, enough_steps))
}

test "splits five tubes into a pair and a triangle" {
  expect search(job_of(12, [7; 5]), 0, enough_steps).best
    == [Figure { sides: 2, start: 1, mass: 7 }, Figure { sides: 3, start: 0, mass: 7 }]
}

test "gives each mass its own figures" {
  expect dummies_used(job_of(30, [1, 1, 2, 2, 2, 3, 3, 3, 3, 3]), 0) == 0
}

test "uses triangles when every pair is blocked" {
  expect dummies_used(job_of(12, [7; 6], blocked: [1, 3, 2, 6, 10, 11])) is none
  expect dummies_used(job_of(12, [7; 6], blocked: [2, 3, 6, 7, 10, 11])) == 0
}

test "pads with as few dummies as it can, and no more than it may" {
  expect dummies_used(job_of(12, [7; 11])) == 1
  expect dummies_used(job_of(9, [7])) == 2
  expect dummies_used(job_of(9, [7]), 1) is none
  expect dummies_used(job_of(12, [1, 1, 1, 2, 2, 2, 3])) == 1
}

test "says whether it finished" {
  expect search(job_of(6, [7; 5]), 0, enough_steps) == Outcome { best: none, is_finished: true }
  expect search(job_of(6, [7; 6]), 0, 2) == Outcome { best: none, is_finished: false }
}

// Sivek, "On vanishing sums of distinct roots of unity" (2010): k equal tubes balance in n holes
// just when k and n - k are both sums of primes that divide n.
test "equal tubes balance just when Sivek's theorem says so" {
  set_time_limit(120s)
  for holes in 2..=100 {
    var is_sum: List<Bool> = [true]
    for n in 1..=holes {
      is_sum.push(primes.dividing(holes).any(p => p <= n and is_sum[n - p]))
    }

    for tubes in 1..=holes {
      is_found = dummies_used(job_of(holes, List.filled(tubes, 7)), 0) == 0
      expect is_found == (is_sum[tubes] and is_sum[holes - tubes])
    }
  }
}
