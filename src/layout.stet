// The only way to make a Layout is `verify`, so a search can propose masses but can't approve them.
import ./job { Job, Mass }
import ./polynomial { cyclotomic, leaves }

pub type Slot = empty | sample(index: Size) | dummy(mass: Int)

pub type Layout {
  pub readonly job: Job,
  pub readonly slots: List<Slot>,
  pub readonly masses: List<Int>,  // What each hole holds, which is 0 if it's empty.
}
  // Each hole has one slot, and so at most one tube.
  claim @slots.size == @job.is_blocked.size
  // Each sample is in exactly one hole, and there are no other samples.
  claim every index in 0..@job.samples.size { holes_with(@slots, index) == 1 }
  claim every slot in @slots {
    if slot is :sample(index) { index < @job.samples.size }
  }
  claim every hole, slot in @slots {
    if @job.is_blocked[hole] { slot is :empty }
  }
  claim every slot in @slots {
    if slot is :dummy(mass) { @job.lightest_dummy <= mass <= @job.heaviest_dummy }
  }
  // The masses are those of the tubes, and this rotor's cyclotomic polynomial divides them exactly.
  claim @masses.size == @slots.size
  claim every hole, slot in @slots { weighs(@job, slot, @masses[hole]) }
  claim leaves(@masses, cyclotomic(@job.is_blocked.size), [])

pub type Flaw = missing_sample | blocked_hole | unfillable_dummy | unbalanced

spec fn holes_with(slots: [Slot], sample: Int) -> Int {
  slots.count(slot => slot is :sample(index) and index == sample)
}

spec fn weighs(job: Job, slot: Slot, mass: Int) -> Bool {
  match slot {
    :empty => mass == 0
    :sample(index) => index < job.samples.size and job.samples[index].mass == mass
    :dummy(own) => own == mass and mass != 0
  }
}

// Whether more samples have some mass than there are holes with that mass.
spec fn lacks_a_sample(job: Job, masses: [Int]) -> Bool {
  any sample in job.samples {
    masses.count(mass => mass == sample.mass)
      < job.samples.count(other => other.mass == sample.mass)
  }
}

// Divides the polynomial whose coefficients are the holes' masses by the ring's cyclotomic one.
pub fn remainder(masses: [Int]) -> List<Int> {
  claim leaves(masses, cyclotomic(masses.size), result)
  claim result.size < cyclotomic(masses.size).size

  polynomial.divide(masses, cyclotomic(masses.size)).remainder
}

// Turns a mass for each hole into a layout, or fails with the reason that it can't be loaded.
pub fn verify(job: Job, masses: [Int]) -> Layout {
  require masses.size == job.holes()
  claim if succeeds { result.job == job and result.masses == masses }

  // The masses that were divided are those of the tubes in the layout.
  claim if succeeds {
    every hole, slot in result.slots { weighs(job, slot, masses[hole]) }
  }

  claim if succeeds {
    every term in remainder(masses) { term == 0 }
  }

  // It only refuses masses that do have the flaw.
  claim if fails Flaw.missing_sample { lacks_a_sample(job, masses) }
  claim if fails Flaw.blocked_hole {
    any hole, mass in masses { mass != 0 and job.is_blocked[hole] }
  }

  claim if fails Flaw.unfillable_dummy {
    any mass in masses {
      mass != 0 and not (job.lightest_dummy <= mass <= job.heaviest_dummy)
    }
  }

  claim if fails Flaw.unbalanced {
    any term in remainder(masses) { term != 0 }
  }

  slots = seat(job, masses)
  for hole, slot in slots {
    if job.is_blocked[hole] and slot is not :empty { fail Flaw.blocked_hole }
    if slot is :dummy(mass) and not job.can_fill_dummy(mass) { fail Flaw.unfillable_dummy }
  }

  if remainder(masses).any(term => term != 0) { fail Flaw.unbalanced }
  Layout { job, slots, masses }
}

// Gives each sample the first hole that's left with its mass. The loaded holes left over are
// dummies.
fn seat(job: Job, masses: [Int]) -> List<Slot> {
  claim if succeeds { result.size == masses.size }
  claim if succeeds {
    every hole, slot in result { weighs(job, slot, masses[hole]) }
  }

  claim if succeeds {
    every index in 0..job.samples.size { holes_with(result, index) == 1 }
  }

  claim if fails { fails Flaw.missing_sample and lacks_a_sample(job, masses) }

  var slots = masses.map(mass => if mass == 0 { Slot.empty } else { Slot.dummy(mass) })
  for index, sample in job.samples {
    invariant every other in 0..job.samples.size {
      holes_with(slots, other) == if other < index { 1 } else { 0 }
    }

    invariant every mass: Mass {
      slots.count(slot => slot is :dummy(own) and own == mass)
        == masses.count(own => own == mass)
          - job.samples[..index].count(other => other.mass == mass)
    }

    hole = slots.find(:dummy(sample.mass)) else fail Flaw.missing_sample
    slots[hole] = :sample(index)
  }

  slots
}

pub fn Layout.dummy_count(self) -> Size { @slots.count(slot => slot is :dummy(_)) }
