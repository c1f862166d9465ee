import math { tau }
import ./job { Job, Mass, Sample }

// A job whose dummies may weigh anything from the lightest sample to the heaviest.
pub fn job_of(holes: Size, masses: [Int], blocked: [Int] = []) -> Job {
  Job {
    is_blocked: List.filled_by(holes, hole => blocked.has(hole)),
    samples: masses.map(mass => Sample { name: "", mass }),
    lightest_dummy: masses.min() else 1,
    heaviest_dummy: masses.max() else 1,
  }
}

// Adds up the pulls by trigonometry, which shares nothing with the program's polynomials.
pub fn pulls_cancel(masses: [Int]) -> Bool {
  var x = 0.0, y = 0.0
  for hole, mass in masses {
    angle = tau * F64(hole) / F64(masses.size)
    x += F64(mass) * angle.cos()
    y += F64(mass) * angle.sin()
  }

  x.abs() + y.abs() <= 1e-12 * F64(masses.sum(mass => mass.abs()))
}
