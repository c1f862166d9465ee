// Only this module can make a Layout. Each begins in `verify`, and may then be turned, or widened
// to other dummy limits. So a search can propose masses but can't approve them.
import ./job { Job, Mass }
import ./polynomial { cyclotomic, leaves }

pub type Slot = empty | sample(index: Size) | dummy(mass: Int)

pub type Layout {
  pub readonly job: Job,
  pub readonly slots: List<Slot>,
  pub readonly masses: List<Int>,   // What each hole holds, which is 0 if it's empty.
  pub readonly buffers: List<Int>,  // What's added to each sample, which is often 0.
}
  // Each hole has one slot, and so at most one tube.
  claim @slots.size == @job.is_blocked.size
  // Each sample is in exactly one hole, and there are no other samples.
  claim every index in 0..@job.samples.size { holes_with(@slots, index) == 1 }
  claim every slot in @slots {
    if slot is :sample(index) { index < @job.samples.size }
  }
  claim every hole, slot in @slots {
    if @job.is_blocked[hole] { slot is :empty }
  }
  claim every slot in @slots {
    if slot is :dummy(mass) { @job.lightest_dummy <= mass <= @job.heaviest_dummy }
  }
  // Buffer is never taken out, and never makes a sample heavier than the heaviest.
  claim @buffers.size == @job.samples.size
  claim every index, buffer in @buffers { can_add(@job, index, buffer) }
  // The masses are those of the tubes, and this rotor's cyclotomic polynomial divides them exactly.
  claim @masses.size == @slots.size
  claim every hole, slot in @slots { weighs(@job, @buffers, slot, @masses[hole]) }
  claim leaves(@masses, cyclotomic(@job.is_blocked.size), [])

pub type Flaw = impossible_top_up | missing_sample | blocked_hole | unfillable_dummy | unbalanced

spec fn holes_with(slots: [Slot], sample: Int) -> Int {
  slots.count(slot => slot is :sample(index) and index == sample)
}

spec fn can_add(job: Job, index: Int, buffer: Int) -> Bool {
  0 <= index < job.samples.size
    and buffer >= 0
    and any other in job.samples { job.samples[index].mass + buffer <= other.mass }
}

// A sample's mass once it has its buffer.
spec fn final_mass(job: Job, buffers: [Int], index: Int) -> Int {
  if 0 <= index < min(job.samples.size, buffers.size) {
    job.samples[index].mass + buffers[index]
  } else {
    0
  }
}

spec fn weighs(job: Job, buffers: [Int], slot: Slot, mass: Int) -> Bool {
  match slot {
    :empty => mass == 0
    :sample(index) => index < job.samples.size and final_mass(job, buffers, index) == mass
    :dummy(own) => own == mass and mass != 0
  }
}

// Whether more samples have some mass than there are holes with that mass.
spec fn lacks_a_sample(samples: [Mass], masses: [Int]) -> Bool {
  any sample in samples {
    masses.count(mass => mass == sample) < samples.count(other => other == sample)
  }
}

// Divides the polynomial whose coefficients are the holes' masses by the ring's cyclotomic one.
pub fn remainder(masses: [Int]) -> List<Int> {
  claim leaves(masses, cyclotomic(masses.size), result)
  claim result.size < cyclotomic(masses.size).size

  polynomial.divide(masses, cyclotomic(masses.size)).remainder
}

// Turns a mass for each hole and some buffer for each sample into a layout, or fails with the
// reason that it can't be loaded.
pub fn verify(job: Job, masses: [Int], buffers: [Int]) -> Layout {
  require masses.size == job.holes() and buffers.size == job.samples.size
  claim if succeeds {
    result.job == job and result.masses == masses and result.buffers == buffers
  }

  claim if succeeds {
    every term in remainder(masses) { term == 0 }
  }

  // It only refuses masses that do have the flaw.
  claim if fails Flaw.impossible_top_up {
    any index, buffer in buffers { not can_add(job, index, buffer) }
  }

  claim if fails Flaw.missing_sample {
    any final_masses(_, _) returned samples { lacks_a_sample(samples, masses) }
  }

  claim if fails Flaw.blocked_hole {
    any hole, mass in masses { mass != 0 and job.is_blocked[hole] }
  }

  claim if fails Flaw.unfillable_dummy {
    any mass in masses {
      mass != 0 and not (job.lightest_dummy <= mass <= job.heaviest_dummy)
    }
  }

  claim if fails Flaw.unbalanced {
    any term in remainder(masses) { term != 0 }
  }

  slots = seat(final_masses(job, buffers), masses)
  for hole, slot in slots {
    if job.is_blocked[hole] and slot is not :empty { fail Flaw.blocked_hole }
    if slot is :dummy(mass) and not job.can_fill_dummy(mass) { fail Flaw.unfillable_dummy }
  }

  if remainder(masses).any(term => term != 0) { fail Flaw.unbalanced }
  Layout { job, slots, masses, buffers }
}

fn final_masses(job: Job, buffers: [Int]) -> List<Mass> {
  require buffers.size == job.samples.size
  claim fails == any index, buffer in buffers { not can_add(job, index, buffer) }
  claim if succeeds {
    result.size == buffers.size
      and every index, mass in result { mass == final_mass(job, buffers, index) }
  }

  for index, buffer in buffers {
    weighed = job.samples[index].mass
    if buffer < 0 or job.samples.all(other => other.mass - weighed < buffer) {
      fail Flaw.impossible_top_up
    }
  }

  List.filled_by(buffers.size, index => Mass(job.samples[index].mass + buffers[index]))
}

// Gives each sample the first hole that's left with its mass. The loaded holes left over are
// dummies.
fn seat(samples: [Mass], masses: [Int]) -> List<Slot> {
  claim if succeeds { result.size == masses.size }
  claim if succeeds {
    every hole, slot in result {
      match slot {
        :empty => masses[hole] == 0
        :sample(index) => index < samples.size and samples[index] == masses[hole]
        :dummy(own) => own == masses[hole] and own != 0
      }
    }
  }

  claim if succeeds {
    every index in 0..samples.size { holes_with(result, index) == 1 }
  }

  claim if fails {
    fails Flaw.missing_sample and lacks_a_sample(samples, masses)
  }

  var slots = masses.map(mass => if mass == 0 { Slot.empty } else { Slot.dummy(mass) })
  for index, sample in samples {
    invariant every other in 0..samples.size {
      holes_with(slots, other) == if other < index { 1 } else { 0 }
    }

    invariant every mass: Mass {
      slots.count(slot => slot is :dummy(own) and own == mass)
        == masses.count(own => own == mass) - samples[..index].count(other => other == mass)
    }

    hole = slots.find(:dummy(sample)) else fail Flaw.missing_sample
    slots[hole] = :sample(index)
  }

  slots
}

pub fn Layout.dummy_count(self) -> Size { @slots.count(slot => slot is :dummy(_)) }

// The same layout, for a job that only differs by allowing more masses for a dummy.
pub fn Layout.widened(self, job: Job) -> Layout {
  require job.is_blocked == @job.is_blocked and job.samples == @job.samples
  require job.lightest_dummy <= @job.lightest_dummy and @job.heaviest_dummy <= job.heaviest_dummy

  Layout { ..self, job }
}

// Whether every hole's tube, or its lack of one, has moved on by `turn` holes.
pub spec fn is_turned(before: Layout, turn: Int, after: Layout) -> Bool {
  after.slots.size == before.slots.size and every from, slot in before.slots {
    to = (from + turn).floor_mod(before.slots.size)
    after.slots[to] == slot and after.masses[to] == before.masses[from]
  }
}

// Whether moving every tube on by `turn` holes would put one in a blocked hole.
pub spec fn would_block(layout: Layout, turn: Int) -> Bool {
  any from, slot in layout.slots {
    slot is not :empty and layout.job.is_blocked[(from + turn).floor_mod(layout.slots.size)]
  }
}

// How many holes clockwise every tube has to move to bring the first sample to `hole`.
pub fn Layout.turn_to(self, hole: Size) -> Size {
  require hole < @slots.size
  claim result < @slots.size
  claim every from, slot in @slots {
    if slot == :sample(0) {
      result == if hole >= from { hole - from } else { @slots.size - from + hole }
    }
  }

  from = @slots.find(:sample(0)) else panic("there is a sample")
  (hole - from + @slots.size) % @slots.size
}

// The lowest blocked hole that a tube would land in. Blocked holes don't turn with the tubes.
pub fn Layout.obstacle(self, turn: Size) -> Size? {
  require turn < @slots.size
  claim (result is not none) == would_block(self, turn)

  for hole, slot in rotated(@slots, turn) {
    if @job.is_blocked[hole] and slot is not :empty { return hole }
  }

  none
}

// This moves the slots themselves. Seating the samples again could swap equal ones.
pub fn Layout.turned(self, turn: Size) -> Layout {
  require turn < @slots.size and @obstacle(turn) is none
  claim result.job == @job and result.buffers == @buffers and is_turned(self, turn, result)

  masses = rotated(@masses, turn)
  if remainder(masses).any(term => term != 0) { panic("turning a layout unbalanced it") }
  Layout { job: @job, slots: rotated(@slots, turn), masses, buffers: @buffers }
}

fn rotated<T: Copy>(ring: [T], turn: Size) -> List<T> {
  require turn < ring.size

  ring[ring.size - turn..] + ring[..ring.size - turn]
}
