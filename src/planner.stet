// Runs the searches in order, and has their answer verified.
import ./budget { Budget }
import ./figures { Figure, add_up_to, combine }
import ./job { Job }
import ./layout { Layout, verify }
import ./primes
import ./search { Outcome }
import ./separate
import ./stacked

// How the search without dummies failed: it ruled out every layout, or it ran out of steps.
pub type Setback = ruled_out | stopped_early

pub type Plan {
  pub readonly layout: Layout,
  pub readonly figures: List<Figure>,
  pub readonly setback: Setback?,  // This is none if the search without dummies succeeded.
}
  // The figures are the tubes, hole by hole. Each figure cancels out by its symmetry, so this shows
  // that the tubes balance without relying on any polynomial.
  claim add_up_to(@figures, @layout.masses)

pub type Refusal = too_many_samples | no_layout(setback: Setback, is_finished: Bool)

// Whether every search so far has come back without a layout.
spec fn has_found_nothing() -> Bool {
  (every separate.search returned found { found.best is none })
    and (every stacked.search returned found { found.best is none })
}

// `steps` is the limit for each search.
pub fn plan(job: Job, steps: Size) -> Plan {
  claim if succeeds { result.layout.job == job }
  claim before search_with_dummies(padded_job, limit) {
    search_without_dummies(padded_job, limit) returned Outcome { best: none, .. }
  }

  claim if succeeds and result.layout.dummy_count() > 0 {
    search_without_dummies(job, steps) returned Outcome { best: none, .. }
  }

  claim if succeeds and result.setback is none {
    every slot in result.layout.slots { slot is not :dummy(_) }
  }

  // The samples are only ruled out by a search that ran to its end, and it's only said to have
  // stopped early if it did.
  claim if (succeeds and result.setback == :ruled_out) or fails Refusal.no_layout(:ruled_out, _) {
    search_without_dummies(job, steps) returned Outcome { best: none, is_finished: true }
  }

  claim if (succeeds and result.setback == :stopped_early)
      or fails Refusal.no_layout(:stopped_early, _) {
    search_without_dummies(job, steps) returned Outcome { best: none, is_finished: false }
  }

  // It only refuses after the search with dummies has failed too, and says whether that finished.
  claim if fails Refusal.no_layout(_, is_finished) {
    search_with_dummies(job, steps) returned Outcome { best: none, is_finished }
  }

  // Every search gets this job, and all of the steps.
  claim before separate.search(given, _, limit) { given == job and limit == steps }
  claim before stacked.search(given, _, _, limit) { given == job and limit == steps }
  claim before Budget.new(limit) { limit == steps }

  claim (fails Refusal.too_many_samples) == (job.samples.size > job.is_blocked.count_of(false))

  if job.samples.size > job.usable_holes() { fail Refusal.too_many_samples }

  alone = search_without_dummies(job, steps)
  if alone.best is some(best) {
    layout = verified(job, best)
    if layout.dummy_count() > 0 { panic("the search without dummies used one") }
    return Plan { layout, figures: best, setback: none }
  }

  setback: Setback = if alone.is_finished { :ruled_out } else { :stopped_early }
  padded = search_with_dummies(job, steps)
  best = padded.best else fail Refusal.no_layout(setback, padded.is_finished)
  Plan { layout: verified(job, best), figures: best, setback }
}

fn verified(job: Job, figures: [Figure]) -> Layout {
  claim result.job == job and add_up_to(figures, result.masses)

  verify(job, combine(job.holes(), figures), job.no_buffers()) catch flaw {
    panic("a search proposed a layout with this flaw: {flaw}")
  }
}

// Separate figures go first, since they're the easiest to check by eye.
fn search_without_dummies(job: Job, steps: Size) -> Outcome {
  // It never drops a layout that one of its searches found.
  claim (result.best is none) == has_found_nothing()

  // It only gives up with the answer of a search that had figures of all the rotor's primes.
  claim if result.best is none {
    if primes.dividing(job.holes()).size == 1 {
      separate.search(job, 0, steps) returned result
    } else {
      stacked.search(job, primes.dividing(job.holes()), 0, steps) returned result
    }
  }

  var outcome = separate.search(job, 0, steps)
  for sides in stackable_sides(job) {
    if outcome.best is not none { break }
    outcome = stacked.search(job, sides, 0, steps)
  }

  // The last search covers every layout, so if it finished, it doesn't matter whether the others
  // did.
  outcome
}

// Each search has to use fewer dummies than the best before it.
fn search_with_dummies(job: Job, steps: Size) -> Outcome {
  claim (result.best is none) == has_found_nothing()
  claim result.is_finished
    == ((every separate.search returned found { found.is_finished })
      and (every stacked.search returned found { found.is_finished }))

  // Before it gives up, it has allowed a dummy in every hole but one, with all the rotor's primes.
  claim if result.best is none {
    sides = primes.dividing(job.holes())
    separate.search(job, job.holes(), steps) called
      and (sides.size == 1 or stacked.search(job, sides, job.holes() - 1, steps) called)
  }

  var outcome = separate.search(job, job.holes(), steps)
  for sides in stackable_sides(job) {
    to_beat = if outcome.best is some(best) {
      verified(job, best).dummy_count()
    } else {
      job.holes()
    }

    if to_beat == 0 { break }
    next = stacked.search(job, sides, to_beat - 1, steps)
    outcome = Outcome {
      best: next.best else outcome.best,
      is_finished: outcome.is_finished and next.is_finished,
    }
  }

  outcome
}

// Returns the rotor's two smallest primes, then its three smallest, and so on, since fewer primes
// make smaller rings, which are quicker to search. With just one prime, no two figures cross, and
// stacking them adds nothing.
fn stackable_sides(job: Job) -> List<List<Int>> {
  sides = primes.dividing(job.holes())
  List.filled_by(sides.size - 1, at => copy sides[..at + 2])
}
