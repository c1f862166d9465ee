import random
import ./helpers { can_balance, job_of }
import ./job { Sample, max_holes }
import ./polynomial
import ./search { verified_dummies }

fn search_all(job: Job, max_dummies: Size) -> Outcome<List<Figure>> {
  search(job, primes.dividing(job.holes()), max_dummies, 10_000_000)
}

fn dummies_used(job: Job, max_dummies: Size = 1000) -> Int? {
  verified_dummies(job, search_all(job, max_dummies))
}

test "lays a pair over a triangle" {
  expect dummies_used(job_of(6, [8, 5, 3, 3]), 0) == 0
  expect dummies_used(job_of(6, [1, 2, 3, 4, 5, 6]), 0) == 0
}

test "finds the six tubes on 30 holes that hold no whole figure" {
  blocked = List.filled_by(30, hole => hole).filter(hole => not [5, 6, 12, 18, 24, 25].has(hole))
  expect dummies_used(job_of(30, [7; 6], blocked), 0) == 0
}

test "four unrelated samples need only two dummies in six holes" {
  expect dummies_used(job_of(6, [1000, 1013, 1107, 1451])) == 2
  expect dummies_used(job_of(6, [1000, 1013, 1107, 1451]), 1) is none
}

test "three samples that are left over share the last hexagon" {
  masses = [10_000, 10_013, 10_107, 10_451, 11_003, 11_871, 13_999]
  expect dummies_used(job_of(12, masses)) == 5
}

test "only uses a dummy that can be filled" {
  // These holes take a pair over a triangle, so the dummy has to weigh 2 or 8.
  job = job_of(6, [5, 3, 3], blocked: [1, 5])
  expect dummies_used(job) is none
  expect dummies_used(Job { ..job, lightest_dummy: 2 }) == 1
  expect dummies_used(Job { ..job, heaviest_dummy: 8 }) == 1
}

test "says when it ran out of steps" {
  expect search(job_of(6, [8, 5, 3, 3]), [2, 3], 0, 3) == Outcome { best: none, is_finished: false }
}

// Checks the search against trying everything, with no dummy and with one of each possible mass.
fn expect_complete(job: Job) {
  expect search_all(job, 0).is_finished
  expect (dummies_used(job, 0) == 0) == can_balance(job)

  var one_is_enough = can_balance(job)
  for mass in job.lightest_dummy..=job.heaviest_dummy {
    if one_is_enough { break }
    one_is_enough = can_balance(Job { ..job, samples: job.samples + [Sample { name: "", mass }] })
  }

  expect (dummies_used(job, 1) is not none) == one_is_enough
}

test "misses no layout of up to four small masses on six holes, whichever are blocked" {
  set_time_limit(120s)
  for pattern in 0..64 {
    blocked = List.filled_by(6, hole => hole).filter(hole => ((pattern >> hole) & 1) == 1)
    for code in 1..5.pow(4) {
      masses = List.filled_by(4, at => code / 5.pow(at) % 5)
      if masses.is_sorted() {
        expect_complete(job_of(6, masses.filter(mass => mass > 0), blocked))
      }
    }
  }
}

type Holes = Int where 2 <= it <= 18
type SmallMass = Int where 1 <= it <= 4
type Masses = List<SmallMass> where 1 <= it.size <= 5
type Hole = Int where 0 <= it < 18

test "misses no layout that trying everything finds" (
  holes: Holes,
  masses: Masses,
  blocked: List<Hole>,
) {
  expect_complete(
    job_of(holes, masses.map(mass => Int(mass)).sorted(), blocked.map(hole => Int(hole)))
  )
}

// The search can only skip a settled hole's other masses if no balanced layout has them. Those are
// the multiples of the cyclotomic polynomial, so a random multiple would show a wrong rule.
test "on every rotor, the cells cover a ring, and settle the masses that balance needs" {
  set_time_limit(120s)
  var rng = random.new(1)
  for holes in 2..=max_holes {
    phi = polynomial.cyclotomic(holes)
    var masses = List.filled(holes, 0)
    for shift in 0..=holes - phi.size {
      factor = rng.below(1_000_000)
      for power, term in phi { masses[shift + power] += factor * term }
    }

    sides = primes.dividing(holes)
    ring_count = primes.finest_step(holes, sides)
    var filled = Set<Int>(), settled = 0
    for position in 0..holes / ring_count {
      cell = cell_of(holes, sides, position)
      expect (cell.plus + cell.minus).all(offset => filled.has(offset % holes))
      expect cell.offset % ring_count == 0 and not filled.has(cell.offset % holes)
      filled.add(cell.offset % holes)
      if cell.plus.is_empty() { continue }
      settled += 1
      expect masses[cell.offset % holes]
        == cell.plus.sum(at => masses[at % holes]) - cell.minus.sum(at => masses[at % holes])
    }

    // Balance is one equation for each coefficient of the remainder, so none is left out.
    expect settled * ring_count == phi.size - 1
  }
}
