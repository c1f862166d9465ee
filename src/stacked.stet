// The search for layouts in which figures may share holes, so that unequal tubes can balance.
//
// Figures with the chosen primes divide the rotor into rings that balance on their own: 24 holes
// are four hexagons. A ring is a grid with an axis for each prime, whose lines are the figures. Its
// masses are a sum of figures just when each box in the grid has an alternating sum of zero. So the
// holes with a coordinate of 0 are free to hold anything, and they settle the mass of every other.
//
// With all the rotor's primes and no dummies, this search misses no balanced layout. A dummy in a
// free hole could have any mass, so it only tries a few. They're enough if the primes are 2 and one
// other, since then a ring's opposite holes all differ by the same mass. One pair sets that mass,
// and each other pair has a sample at either end, or a gap at its light end, or may as well copy
// the first. With other primes, the search may miss a layout that needs several dummies.
import ./budget { Budget }
import ./figures { Figure }
import ./job { Job }
import ./primes
import ./search { Group, Outcome }

// A place in a ring, as an offset from the ring's origin. Its mass is the total at the offsets in
// `plus`, less that at those in `minus`. If there are none, it's free.
data Cell { offset: Int, plus: List<Int>, minus: List<Int> }

data Progress {
  ring: Int = 0,
  origin: Int = 0,
  cell: Int = 0,
  holes_left: Int,  // Blocked ones aren't counted.
  samples_left: Int,
  dummies: Int = 0,
}

type Filler {
  job: read Job,
  cells: List<Cell>,    // In the order that they're filled.
  rings: List<Int>,     // A hole of each ring.
  groups: List<Group>,  // Their counts are of the samples that have no hole yet.
  group_by_mass: Map<Int, Int>,
  masses: List<Int>,
  tried: Map<List<Int>, Int> = Map(),  // The fewest dummies that each state was reached with.
  max_dummies: Int,  // This falls with each layout that's found, so that the next is better.
  best: List<Figure>? = none,
  is_thorough: Bool = false,  // Whether to try more masses for the dummies in free holes.
  budget: Budget,
}

// `sides` are the primes whose figures may be used.
pub fn search(job: Job, sides: [Int], max_dummies: Size, steps: Size) -> Outcome<List<Figure>> {
  ring_count = primes.finest_step(job.holes(), sides)
  groups = search.groups_of(job)
  var filler = Filler {
    job,
    cells: List.filled_by(job.holes() / ring_count, at => cell_of(job.holes(), sides, at)),
    rings: rings_of(job, ring_count),
    group_by_mass: Map.of_pairs(List.filled_by(groups.size, at => (groups[at].mass, at))),
    groups,
    masses: List.filled(job.holes(), 0),
    max_dummies,
    budget: Budget(steps),
  }

  filler.run() catch _ { return Outcome { best: filler.best, is_finished: false } }
  Outcome { best: filler.best, is_finished: true }
}

// The thorough pass is much slower and seldom does better, so it only gets the steps that are left.
fn Filler.run(edit self) {
  start = Progress { holes_left: @job.usable_holes(), samples_left: @job.samples.size }
  @start_ring(start)
  if @max_dummies <= 0 { return }

  @is_thorough = true
  @tried.clear()
  @start_ring(start)
}

// Names each ring by a blocked hole if it has one, and puts those rings first.
fn rings_of(job: Job, ring_count: Int) -> List<Int> {
  var holes = List.filled_by(ring_count, ring => ring)
  for hole, is_blocked in job.is_blocked {
    if is_blocked { holes[hole % ring_count] = hole }
  }

  holes.sorted_by(hole => not job.is_blocked[hole])
}

// The digits of `position`, with a prime as the base of each, are the cell's coordinates.
fn cell_of(holes: Int, sides: [Int], position: Int) -> Cell {
  // These are the corners of the box from the origin to the cell, by their sign in its sum. The
  // cell itself ends up first in `same`.
  var same: List<Int> = [0], opposite = List<Int>()
  var digits = position, is_free = false
  for prime in sides {
    edge = digits % prime * (holes / prime)
    digits /= prime
    if edge == 0 { is_free = true }
    next_same = same.map(offset => offset + edge) + opposite
    opposite = opposite.map(offset => offset + edge) + same
    same = next_same
  }

  if is_free { return Cell { offset: same[0], plus: [], minus: [] } }
  Cell { offset: same[0], plus: opposite, minus: same[1..] }
}

fn Filler.start_ring(edit self, at: Progress) {
  if at.samples_left == 0 {
    @best = figures.take_apart(@masses)
    @max_dummies = at.dummies - 1
    return
  }

  if at.samples_left > at.holes_left or not @is_new_state(at) { return }

  origin = @rings[at.ring]
  has_blocked_hole = @job.is_blocked[origin]
  may_add_dummy = at.dummies < @max_dummies
  if has_blocked_hole and may_add_dummy {
    // The origin decides which holes are settled, and so which can take a dummy.
    for turn in 0..@cells.size {
      @fill(Progress { ..at, origin: origin + turn * @rings.size })
    }
  } else if has_blocked_hole or may_add_dummy {
    @fill(Progress { ..at, origin })
  } else {
    // The rings that are left can be turned and swapped, so any one sample may as well go here.
    group = @groups.find_last_where(group => group.count > 0) else panic("samples are left")
    @put_sample(Progress { ..at, origin }, group)
  }
}

// Between rings, all that matters is which samples are left, and not where the others went.
fn Filler.is_new_state(edit self, at: Progress) -> Bool {
  state = @groups.map(group => group.count) + [at.ring]
  @budget.spend(state.size)
  if @tried.get(state) is some(fewest) and fewest <= at.dummies { return false }
  @tried[state] = at.dummies
  true
}

// Tries each way to fill this cell and all that come after it.
fn Filler.fill(edit self, at: Progress) {
  @budget.spend(1)
  if at.dummies > @max_dummies or at.samples_left > at.holes_left { return }
  if at.cell == @cells.size {
    @start_ring(Progress { ..at, ring: at.ring + 1, cell: 0 })
  } else if @cells[at.cell].plus.is_empty() {
    @fill_free(at)
  } else {
    @fill_settled(at)
  }
}

fn Filler.fill_free(edit self, at: Progress) {
  if not @is_blocked(at) {
    @budget.spend(@groups.size)
    for group in 0..@groups.size {
      if @groups[group].count > 0 { @put_sample(at, group) }
    }

    // The last samples may be too few for a ring's free holes. Copies of its origin make them up.
    if @is_thorough or 0 < at.samples_left < @cells.size { @put_dummy(at, @masses[@hole(at, 0)]) }
    if @is_thorough and at.dummies < @max_dummies { @make_way(at) }
  }

  @put(at, 0)
}

// Tries each dummy in this free cell that lets a settled one after it hold a sample.
fn Filler.make_way(edit self, at: Progress) {
  for cell in at.cell + 1..@cells.size {
    if @cells[cell].plus.is_empty() { break }

    // The free cell is still empty, and whatever goes in it is added to this.
    mass = @settled_mass(at, @cells[cell])
    @budget.spend(@groups.size)
    for group in 0..@groups.size {
      if @groups[group].count > 0 { @put_dummy(at, @groups[group].mass - mass) }
    }
  }
}

fn Filler.fill_settled(edit self, at: Progress) {
  mass = @settled_mass(at, @cells[at.cell])
  if mass == 0 { return @put(at, 0) }
  if @is_blocked(at) { return }
  if @group_by_mass.get(mass) is some(group) and @groups[group].count > 0 {
    @put_sample(at, group)
  } else {
    @put_dummy(at, mass)
  }
}

fn Filler.put_dummy(edit self, at: Progress, mass: Int) {
  if @job.can_fill_dummy(mass) { @put(Progress { ..at, dummies: at.dummies + 1 }, mass) }
}

fn Filler.put_sample(edit self, at: Progress, group: Int) {
  @groups[group].count -= 1
  @put(Progress { ..at, samples_left: at.samples_left - 1 }, @groups[group].mass)
  @groups[group].count += 1
}

// Gives the cell this mass while the cells after it are tried.
fn Filler.put(edit self, at: Progress, mass: Int) {
  hole = @hole(at, @cells[at.cell].offset)
  holes_left = if @job.is_blocked[hole] { at.holes_left } else { at.holes_left - 1 }
  @masses[hole] = mass
  @fill(Progress { ..at, cell: at.cell + 1, holes_left })
  @masses[hole] = 0
}

fn Filler.hole(self, at: Progress, offset: Int) -> Int { (at.origin + offset) % @masses.size }

fn Filler.is_blocked(self, at: Progress) -> Bool {
  @job.is_blocked[@hole(at, @cells[at.cell].offset)]
}

fn Filler.settled_mass(self, at: Progress, cell: Cell) -> Int {
  @total(at, cell.plus) - @total(at, cell.minus)
}

fn Filler.total(self, at: Progress, offsets: [Int]) -> Int {
  offsets.sum(offset => @masses[@hole(at, offset)])
}
