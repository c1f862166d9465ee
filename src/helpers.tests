import math { tau }
import ./job { Job, Mass, Sample }
import ./primes

// A job whose dummies may weigh anything from the lightest sample to the heaviest.
pub fn job_of(holes: Size, masses: [Int], blocked: [Int] = []) -> Job {
  Job {
    is_blocked: List.filled_by(holes, hole => blocked.has(hole)),
    samples: masses.map(mass => Sample { name: "", mass }),
    lightest_dummy: masses.min() else 1,
    heaviest_dummy: masses.max() else 1,
  }
}

// The same job on a rotor with `times` as many holes, where all the new ones are blocked.
pub fn enlarged(job: Job, times: Size) -> Job {
  Job { ..job, is_blocked: job.is_blocked.flat_map(own => [own] + List.filled(times - 1, true)) }
}

// Adds up the pulls by trigonometry, which shares nothing with the program's polynomials.
pub fn pulls_cancel(masses: [Int]) -> Bool {
  var x = 0.0, y = 0.0
  for hole, mass in masses {
    angle = tau * F64(hole) / F64(masses.size)
    x += F64(mass) * angle.cos()
    y += F64(mass) * angle.sin()
  }

  x.abs() + y.abs() <= 1e-12 * F64(masses.sum(mass => mass.abs()))
}

// Whether the samples balance by themselves, found by trying every way to put them in the holes.
pub fn can_balance(job: Job) -> Bool {
  var masses = List.filled(job.is_blocked.size, 0)
  can_finish(job.is_blocked, job.samples.map(sample => Int(sample.mass)), edit masses)
}

fn can_finish(is_blocked: [Bool], left: [Int], edit masses: List<Int>) -> Bool {
  mass = left.first() else return pulls_cancel(masses)
  for hole in 0..masses.size {
    if masses[hole] == mass { return false }  // Equal tubes are only tried in one order.
    if is_blocked[hole] or masses[hole] != 0 { continue }
    masses[hole] = mass
    if can_finish(is_blocked, left[1..], edit masses) { return true }
    masses[hole] = 0
  }

  false
}

// Tries every way to place a figure for each of these numbers of sides.
pub fn can_fit(is_taken: [Bool], all_sides: [Int], lowest_start: Int = 0) -> Bool {
  sides = all_sides.first() else return true
  step = is_taken.size / sides
  for start in lowest_start..step {
    if List.filled_by(sides, corner => is_taken[start + corner * step]).has(true) { continue }
    taken = List.filled_by(is_taken.size, hole => is_taken[hole] or hole % step == start)
    next_start = if all_sides.get(1) == sides { start + 1 } else { 0 }
    if can_fit(taken, all_sides[1..], next_start) { return true }
  }

  false
}

// Returns the holes to block so that only these are usable. They're all counted from `first`.
pub fn all_holes_but(holes: Size, usable: [Int], first: Int = 0) -> List<Int> {
  List.filled_by(holes, at => first + at).filter(hole => not usable.has(hole))
}

// The dummies and then the buffer of the best layout of separate figures. It tries every way to
// share the samples among figures, in any order of mass, and every place for those figures.
pub fn best_topped_up(job: Job, max_top_up: Int) -> (Int, Int)? {
  var fits = Map<List<Int>, Bool>()
  best_sharing(job, max_top_up, [], job.samples.map(sample => Int(sample.mass)), edit fits)
}

data Share { sides: Int, masses: List<Int> }

fn best_sharing(
  job: Job,
  max_top_up: Int,
  shares: [Share],
  left: [Int],
  edit fits: Map<List<Int>, Bool>,
) -> (Int, Int)? {
  all_sides = shares.map(share => share.sides).sorted().reversed()
  if not fits.get_or_insert_by(all_sides, () => can_fit(job.is_blocked, all_sides)) { return none }

  buffers = shares.flat_map(share => share.masses.map(mass => (share.masses.max() else 0) - mass))
  if buffers.any(buffer => buffer > max_top_up) { return none }

  mass = left.first() else return (all_sides.sum() - job.samples.size, buffers.sum())
  var choices = List<List<Share>>()
  for sides in primes.dividing(job.is_blocked.size) {
    choices.push(shares + [Share { sides, masses: [mass] }])
  }

  for at, share in shares {
    if share.masses.size == share.sides { continue }
    var joined = copy shares
    joined[at].masses.push(mass)
    choices.push(joined)
  }

  choices.filter_map(choice => best_sharing(job, max_top_up, choice, left[1..], edit fits)).min()
}
