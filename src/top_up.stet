// The search for layouts of separate figures, in which each sample may be topped up with buffer to
// the mass of its figure's heaviest.
//
// With the samples in order of mass, each figure may as well hold a run of neighbors. If two
// figures' samples interleave, giving the lighter figure the lightest of them costs no more, and
// widens neither's top-ups beyond the wider one's. So the search splits the samples into runs. It
// comes to the splits from the cheapest up (A*), and the first whose figures fit is the best.
import ./budget { Budget }
import ./figures { Figure }
import ./job { Job, Mass }
import ./packing { Demand }
import ./primes
import ./room { Room }
import ./search { Cost, Outcome }

// On up to this many holes, a Room says what fits, and the states are few enough to visit them all.
// So there the search has no limit on its steps.
const max_tabulated_holes = 100

// A draft takes far more time and memory than a step of the other searches does.
const steps_per_draft = 50

// `buffers` has what's added to each sample, in the order that they were given.
pub data Proposal { figures: List<Figure>, buffers: List<Int> }

// The samples first..end of the sorted ones, as one figure, with dummies on any corners that are
// over. Its level is the position of its sides among the rotor's primes.
data Run { first: Int, end: Int, level: Int, cost: Cost }

// How many samples are in runs, and how many runs each level has. What can follow depends on
// nothing else.
data State { placed: Int, counts: List<Int> }

// A split that's been begun.
data Draft { state: State, last: Run?, cost: Cost, rank: Rank }

// Between drafts that may end up as cheap, it goes on with the longest, and prefers small figures,
// which are the easiest to fit.
data Rank { least_cost: Cost, runs_behind: Int, level: Int }
Rank is Ordered

// How it finds out whether a split's figures fit, and whether its steps are counted.
type Method =
  | tabulated(Room)   // It looks them up, and has no limit.
  | budgeted(Budget)  // It tries to pack them, and all of its steps come out of this budget.

type RunSplitter {
  is_blocked: [Bool],
  sides: List<Int>,
  order: List<Int>,   // The samples' positions in the job, from the lightest up.
  masses: List<Int>,  // In that order.
  max_top_up: Int,
  max_dummies: Int,
  last_runs: Map<State, Run?> = Map(),  // How the cheapest draft to reach each state got there.
  misfits: List<List<Int>> = [],        // Counts that don't fit, so that no higher ones do.
  method: Method,
}

pub fn search(job: Job, max_top_up: Mass, max_dummies: Size, steps: Size) -> Outcome<Proposal> {
  // On up to 100 holes it never gives up, whatever the load and however much buffer is allowed.
  claim if job.holes() <= 100 { result.is_finished }

  order = List.filled_by(job.samples.size, at => at).sorted_by(at => job.samples[at].mass)
  sides = primes.dividing(job.holes())
  var splitter = RunSplitter {
    is_blocked: job.is_blocked,
    sides,
    masses: order.map(at => Int(job.samples[at].mass)),
    order,
    max_top_up,
    max_dummies: min(max_dummies, job.usable_holes() - job.samples.size),
    method: if job.holes() <= max_tabulated_holes {
      :tabulated(Room(job.is_blocked, sides))
    } else {
      :budgeted(Budget(steps))
    },
  }

  best = splitter.find_best() catch _ { return Outcome { best: none, is_finished: false } }
  Outcome { best, is_finished: true }
}

fn RunSplitter.find_best(edit self) -> Proposal? {
  least_from = @least_costs()
  var drafts = Heap<Draft>()
  drafts.push(
    Draft {
      state: State { placed: 0, counts: @sides.map(_ => 0) },
      last: none,
      cost: Cost {},
      rank: Rank { least_cost: least_from[0], runs_behind: 0, level: 0 },
    },
    goes_first,
  )

  loop {
    draft = try drafts.pop(goes_first)
    if @last_runs.has(draft.state) or @is_known_misfit(draft.state.counts) { continue }
    @last_runs[draft.state] = draft.last
    if draft.state.placed == @masses.size {
      if @place(draft.state) is some(proposal) { return proposal }
      @misfits.push(draft.state.counts)
    }

    for run in @runs_from(draft.state.placed) {
      least_cost = draft.cost.plus(run.cost).plus(least_from[run.end])
      if least_cost.dummies > @max_dummies { continue }
      @spend(steps_per_draft)
      drafts.push(draft.with_run(run, least_cost), goes_first)
    }
  }
}

fn RunSplitter.spend(edit self, steps: Size) {
  if edit @method is :budgeted(budget) { budget.spend(steps) }
}

fn goes_first(a: Draft, b: Draft) -> Bool { a.rank < b.rank }

fn Draft.with_run(self, run: Run, least_cost: Cost) -> Draft {
  var counts = @state.counts
  counts[run.level] += 1
  Draft {
    state: State { placed: run.end, counts },
    last: run,
    cost: @cost.plus(run.cost),
    rank: Rank { least_cost, runs_behind: @rank.runs_behind - 1, level: run.level },
  }
}

// Returns, for each sample, the least that it and the heavier ones would cost if any figures fit.
fn RunSplitter.least_costs(edit self) -> List<Cost> {
  var least_from = List.filled(@masses.size + 1, Cost {})
  for first in reverse 0..@masses.size {
    costs = @runs_from(first).map(run => run.cost.plus(least_from[run.end]))
    least_from[first] = costs.min() else panic("a sample can have a figure to itself")
  }

  least_from
}

fn RunSplitter.runs_from(edit self, first: Int) -> List<Run> {
  var runs = List<Run>()
  for level, sides in @sides {
    var weighed = 0
    for count in 1..=min(sides, @masses.size - first) {
      heaviest = @masses[first + count - 1]
      if heaviest - @masses[first] > @max_top_up { break }
      weighed += heaviest
      cost = Cost { dummies: sides - count, buffer: count * heaviest - weighed }
      runs.push(Run { first, end: first + count, level, cost })
    }
  }

  @spend(runs.size)
  runs
}

fn RunSplitter.is_known_misfit(edit self, counts: [Int]) -> Bool {
  @spend(@misfits.size)
  @misfits.any(misfit => is_within(misfit, counts))
}

fn is_within(lower: [Int], counts: [Int]) -> Bool {
  for level, count in counts {
    if count < lower[level] { return false }
  }

  true
}

// Finds holes for a whole split. Of two figures of one level, the lighter gets the lower start.
fn RunSplitter.place(edit self, whole: State) -> Proposal? {
  starts = (try @pack(whole.counts)).map(found => found.sorted())
  var state = whole, figures = List<Figure>(), buffers = List.filled(@masses.size, 0)
  while @last_runs[state] is some(run) {
    state.placed = run.first
    state.counts[run.level] -= 1
    start = starts[run.level][state.counts[run.level]]
    mass = @masses[run.end - 1]
    figures.push(Figure { sides: @sides[run.level], start, mass })
    for at in run.first..run.end { buffers[@order[at]] = mass - @masses[at] }
  }

  Proposal { figures, buffers }
}

fn RunSplitter.pack(edit self, counts: [Int]) -> List<List<Int>>? {
  demands = List.filled_by(@sides.size, at => Demand { sides: @sides[at], count: counts[at] })
  match edit @method {
    :tabulated(room) if room.fits(counts) => packing.pack_directly(@is_blocked, demands)
    :tabulated(_) => none
    :budgeted(budget) => packing.pack(@is_blocked, demands, edit budget)
  }
}
