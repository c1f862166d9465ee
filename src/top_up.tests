import random
import ./helpers { best_topped_up, enlarged, job_of }
import ./search { verified_cost }

const default_steps = 20_000_000

// The dummies and the buffer of the layout that the search finds, which has to finish.
fn cost_of(job: Job, max_top_up: Mass, max_dummies: Size = 1000) -> (Int, Int)? {
  outcome = search(job, max_top_up, max_dummies, default_steps)
  expect outcome.is_finished
  best = try outcome.best
  expect best.buffers.all(buffer => buffer <= max_top_up)
  verified_cost(job, best.figures, best.buffers)
}

test "pairs neighbors, and gives the lighter pair the lower holes" {
  expect search(job_of(4, [20, 10, 23, 11]), 3, 0, default_steps).best == Proposal {
    figures: [Figure { sides: 2, start: 1, mass: 23 }, Figure { sides: 2, start: 0, mass: 11 }],
    buffers: [3, 1, 0, 0],
  }
}

test "allows exactly the most buffer, and no more dummies than it may" {
  expect cost_of(job_of(4, [10, 14]), 4) == (0, 4)
  expect cost_of(job_of(4, [10, 14]), 3) == (2, 0)
  expect cost_of(job_of(4, [10, 14]), 3, max_dummies: 1) is none
}

test "takes a dearer split if the cheapest doesn't fit" {
  masses = [10, 11, 20, 21, 22]
  expect cost_of(job_of(12, masses), 99) == (0, 4)
  expect cost_of(job_of(6, masses), 99) == (1, 2)
  expect cost_of(job_of(12, masses, blocked: [1, 2, 3, 5, 6, 7]), 99) is none
}

test "a search that's cut short at any step says so" {
  job = enlarged(job_of(6, [10, 11, 20, 21, 22]), 18)
  full = search(job, 99, 1, default_steps)
  stopped: Outcome<Proposal> = Outcome { best: none, is_finished: false }
  for steps in 0..4000 { expect [stopped, full].has(search(job, 99, 1, steps)) }
  expect search(job, 99, 1, 0) == stopped and search(job, 99, 1, 3999) == full
}

test "finds the fewest dummies and then the least buffer that trying everything does" {
  set_time_limit(120s)
  holes = each(2..=100)
  var rng = random.new(holes)
  for _ in 0..40 {
    spread = [3, 12, 100][rng.below(3)]
    masses = List.filled_by(1 + rng.below(6), _ => 1 + rng.below(spread))
    job = job_of(holes, masses, List.filled_by(rng.below(holes), _ => rng.below(holes)))
    max_top_up = 1 + rng.below(spread)
    expected = best_topped_up(job, max_top_up)
    expect cost_of(job, max_top_up) == expected
    expect cost_of(job, max_top_up, 0) == if expected?.0 == 0 { expected } else { none }
  }
}

// Clusters of three ask for more triangles than fit beside the pairs, which is slow to find out.
test "on up to 100 holes it finishes, and more buffer never hurts, however full or blocked it is" {
  set_time_limit(120s)
  holes = each(2..=100)
  var rng = random.new(holes)
  for triples in 0..=holes / 3 {
    blocked = List.filled_by(rng.below(2) * rng.below(holes / 4 + 1), _ => rng.below(holes))
    count = holes - Set.of(blocked).size - rng.below(2)
    masses = List.filled_by(count, at => {
      cluster = if at < 3 * triples { at / 3 } else { triples + (at - 3 * triples) / 2 }
      1 + 1000 * cluster + rng.below(10)
    })

    costs = [9, 1009, 1_000_000].map(most => cost_of(job_of(holes, masses, blocked), most))
    for at in 1..costs.size {
      with_less = costs[at - 1] else continue
      expect costs[at] is some(with_more) and with_more <= with_less
    }
  }
}

test "fills the largest rotors with the heaviest masses" {
  holes = each(840, 997, 998, 1000)
  masses = List.filled_by(holes, at => 1_000_000_000 - 1_000_000 * at)
  expect cost_of(job_of(holes, masses), 1_000_000_000, 0) is some((0, _))
}
