import math { tau }
import ./job { Job, Mass, Sample }

// A job whose dummies may weigh anything from the lightest sample to the heaviest.
pub fn job_of(holes: Size, masses: [Int], blocked: [Int] = []) -> Job {
  Job {
    is_blocked: List.filled_by(holes, hole => blocked.has(hole)),
    samples: masses.map(mass => Sample { name: "", mass }),
    lightest_dummy: masses.min() else 1,
    heaviest_dummy: masses.max() else 1,
  }
}

// Adds up the pulls by trigonometry, which shares nothing with the program's polynomials.
pub fn pulls_cancel(masses: [Int]) -> Bool {
  var x = 0.0, y = 0.0
  for hole, mass in masses {
    angle = tau * F64(hole) / F64(masses.size)
    x += F64(mass) * angle.cos()
    y += F64(mass) * angle.sin()
  }

  x.abs() + y.abs() <= 1e-12 * F64(masses.sum(mass => mass.abs()))
}

// Whether the samples balance by themselves, found by trying every way to put them in the holes.
pub fn can_balance(job: Job) -> Bool {
  var masses = List.filled(job.is_blocked.size, 0)
  can_finish(job.is_blocked, job.samples.map(sample => Int(sample.mass)), edit masses)
}

fn can_finish(is_blocked: [Bool], left: [Int], edit masses: List<Int>) -> Bool {
  mass = left.first() else return pulls_cancel(masses)
  for hole in 0..masses.size {
    if masses[hole] == mass { return false }  // Equal tubes are only tried in one order.
    if is_blocked[hole] or masses[hole] != 0 { continue }
    masses[hole] = mass
    if can_finish(is_blocked, left[1..], edit masses) { return true }
    masses[hole] = 0
  }

  false
}

// Returns the holes to block so that only these are usable. They're all counted from `first`.
pub fn all_holes_but(holes: Size, usable: [Int], first: Int = 0) -> List<Int> {
  List.filled_by(holes, at => first + at).filter(hole => not usable.has(hole))
}
