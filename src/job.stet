// What the lab asks for. Holes are counted from 0 here, and from 1 wherever a person sees them.
import ./names { Name }

pub const max_holes = 1000

// Masses are whole milligrams, so that balance is never a matter of rounding.
pub type Mass = Int where 1 <= it <= 1_000_000_000

pub type Grams = Decimal(3)  // How a person reads a Mass. Its units are milligrams.

pub data Sample { name: Name, mass: Mass }

pub data Job {
  is_blocked: List<Bool>,  // One item for each hole.
  samples: List<Sample>,
  lightest_dummy: Mass,
  heaviest_dummy: Mass,
}
  where 2 <= is_blocked.size <= max_holes,
    // The searches rely on this when they make a dummy that's a copy of a sample.
    every sample in samples { lightest_dummy <= sample.mass <= heaviest_dummy }

pub fn Job.holes(self) -> Size { @is_blocked.size }

pub fn Job.usable_holes(self) -> Size { @is_blocked.count(is_blocked => not is_blocked) }

// Whether a usable hole is left for a dummy.
pub fn Job.has_spare_hole(self) -> Bool { @samples.size < @usable_holes() }

pub fn Job.no_buffers(self) -> List<Int> { List.filled(@samples.size, 0) }

pub fn Job.can_fill_dummy(self, mass: Int) -> Bool { @lightest_dummy <= mass <= @heaviest_dummy }

// The job that you'd get without --empty-tube and --full-tube.
pub fn Job.with_default_limits(self) -> Job {
  masses = @samples.map(sample => sample.mass)
  lightest_dummy = masses.min() else return self
  heaviest_dummy = masses.max() else return self
  Job { ..self, lightest_dummy, heaviest_dummy }
}
