// Decides which searches to run, in what order, and whose layout to take. `attempt` has the order.
import ./budget { Budget }
import ./figures { Figure }
import ./job { Job, Mass }
import ./plan { Plan, Setback }
import ./primes
import ./search { Outcome }
import ./separate
import ./stacked
import ./top_up

// `is_finished` is false if a search with dummies ran out of steps, and `enough_top_up` is the
// least top-up that was found to give a layout.
pub type Refusal =
  | too_many_samples
  | no_layout(setback: Setback, is_finished: Bool, enough_top_up: Mass?)

// Whether every search of the samples as weighed has so far come back without a layout.
spec fn has_found_nothing() -> Bool {
  (every separate.search returned found { found.best is none })
    and (every stacked.search returned found { found.best is none })
}

// `steps` is the limit for each search, except that with top-ups on up to 100 holes, which has
// none. `max_top_up` is the most buffer that a sample may get.
//
// Wider dummy limits give a search more to try, so it may run out of steps sooner. Any dummy within
// the default limits is within the wider ones too, so this tries both, and takes the better plan.
pub fn plan(job: Job, steps: Size, max_top_up: Mass? = none) -> Plan {
  claim if succeeds { result.layout.job == job }

  // Its answer is one attempt's, whose job differs at most in its dummy limits.
  claim if succeeds {
    any attempt(tried, limit, allowed) returned made {
      tried.is_blocked == job.is_blocked
        and tried.samples == job.samples
        and limit == steps
        and allowed == max_top_up
        and result.layout.slots == made.layout.slots
        and result.layout.buffers == made.layout.buffers
        and result.setback == made.setback
    }
  }

  claim if fails Refusal(refusal) { attempt(job, steps, max_top_up) failed refusal }
  claim (fails Refusal.too_many_samples) == (job.samples.size > job.is_blocked.count_of(false))

  // If the samples are ruled out and no dummy could fit, more steps have nothing to find.
  claim if fails Refusal.no_layout(:ruled_out, is_finished, _) {
    is_finished or job.samples.size < job.is_blocked.count_of(false)
  }

  plain = job.with_default_limits()
  if plain == job { return attempt(job, steps, max_top_up) }

  first = attempt(job, steps, max_top_up) catch refusal {
    second = attempt(plain, steps, max_top_up) catch _ { fail refusal }
    return second.widened(job)
  }

  if is_unbeatable(first) { return first }

  second = attempt(plain, steps, max_top_up) catch _ { return first }
  if second.cost() < first.cost() { second.widened(job) } else { first }
}

// Whether other dummy limits couldn't give a cheaper plan. Nothing is cheaper than no dummies and
// no buffer. And top-ups alone, once the samples as weighed are ruled out, have the least buffer
// that their search can find, which doesn't depend on those limits.
fn is_unbeatable(found: Plan) -> Bool {
  cost = found.cost()
  cost.dummies == 0 and (cost.buffer == 0 or found.setback == :ruled_out)
}

// Runs the searches with just this job's dummy limits, in this order:
// 1. The samples as weighed.
// 2. Top-ups alone.
// 3. Dummies alone.
// 4. Top-ups with fewer dummies than that took.
fn attempt(job: Job, steps: Size, max_top_up: Mass?) -> Plan {
  claim if succeeds { result.layout.job == job }
  claim if succeeds {
    every buffer in result.layout.buffers { buffer <= (max_top_up else 0) }
  }

  claim before search_with_dummies(given, limit) {
    search_without_dummies(given, limit) returned Outcome { best: none, .. }
  }

  claim if succeeds and result.layout.dummy_count() > 0 {
    search_without_dummies(job, steps) returned Outcome { best: none, .. }
      and search_with_top_ups(job, max_top_up, 0, steps) returned Outcome { best: none, .. }
  }

  claim before search_with_top_ups(_, _, _, _) {
    search_without_dummies(job, steps) returned Outcome { best: none, .. }
  }

  claim if succeeds and result.setback is none {
    (every slot in result.layout.slots { slot is not :dummy(_) })
      and (every buffer in result.layout.buffers { buffer == 0 })
  }

  // The samples are only ruled out by a search that ran to its end, and an early stop is only
  // reported if the search as weighed or the one with top-ups alone had one.
  claim if (succeeds and result.setback == :ruled_out)
      or fails Refusal.no_layout(:ruled_out, _, _) {
    search_without_dummies(job, steps) returned Outcome { best: none, is_finished: true }
  }

  claim if (succeeds and result.setback == :stopped_early)
      or fails Refusal.no_layout(:stopped_early, _, _) {
    search_without_dummies(job, steps) returned Outcome { best: none, is_finished: false }
      or search_with_top_ups(job, max_top_up, 0, steps) returned Outcome { is_finished: false, .. }
  }

  // If dummies or a refusal follow an early stop of the search with top-ups alone, it says so.
  claim if (succeeds and result.setback == :ruled_out and result.layout.dummy_count() > 0)
      or fails Refusal.no_layout(:ruled_out, _, _) {
    search_with_top_ups(job, max_top_up, 0, steps) returned Outcome {
      best: none,
      is_finished: true,
    }
  }

  // It only refuses after the searches with dummies have failed too, and says whether they
  // finished. They're only left out if the samples are ruled out, and no hole is left for a dummy.
  claim if fails Refusal.no_layout(setback, is_finished, _)
      and (setback == :stopped_early or job.samples.size < job.is_blocked.count_of(false)) {
    dummies_alone = search_with_dummies(job, steps)
    both = search_with_top_ups(job, max_top_up, job.holes() - 1, steps)
    dummies_alone.best is none
      and both.best is none
      and is_finished == (dummies_alone.is_finished and both.is_finished)
  }

  claim if fails Refusal.no_layout(_, _, enough) { enough == least_top_up(job, max_top_up, steps) }

  // Every search gets this job, and any that counts its steps gets all of them.
  claim before separate.search(given, _, limit) { given == job and limit == steps }
  claim before stacked.search(given, _, _, limit) { given == job and limit == steps }
  claim before top_up.search(given, _, _, limit) { given == job and limit == steps }
  claim before Budget.new(limit) { limit == steps }

  claim (fails Refusal.too_many_samples) == (job.samples.size > job.is_blocked.count_of(false))

  if job.samples.size > job.usable_holes() { fail Refusal.too_many_samples }

  as_weighed = search_without_dummies(job, steps)
  if as_weighed.best is some(best) { return best }

  top_ups_alone = search_with_top_ups(job, max_top_up, 0, steps)
  outcome = if should_try_dummies(job, as_weighed, top_ups_alone) {
    try_dummies(job, max_top_up, top_ups_alone, steps)
  } else {
    copy top_ups_alone
  }

  setback = setback_of(as_weighed, top_ups_alone, outcome)
  best = outcome.best
    else fail Refusal.no_layout(setback, outcome.is_finished, least_top_up(job, max_top_up, steps))
  best.with_setback(setback)
}

fn should_try_dummies(job: Job, as_weighed: Outcome<Plan>, top_ups_alone: Outcome<Plan>) -> Bool {
  // The search with dummies may yet find a layout that needs neither dummies nor buffer, if the one
  // as weighed stopped early. So only a finished one lets top-ups win at once.
  if not as_weighed.is_finished { return true }
  if top_ups_alone.best is not none { return false }

  // On a full rotor, the searches with dummies could only repeat those that have finished. If they
  // then ran out of steps, the refusal would advise more effort, which can't help.
  job.has_spare_hole() or not top_ups_alone.is_finished
}

// Tries dummies alone, and then dummies with top-ups. Buffer is only used if it saves a dummy.
fn try_dummies(
  job: Job,
  max_top_up: Mass?,
  top_ups_alone: Outcome<Plan>,
  steps: Size,
) -> Outcome<Plan> {
  dummies_alone = search_with_dummies(job, steps)
  to_beat = dummies_to_beat(job, dummies_alone)
  if to_beat == 0 { return dummies_alone }
  if top_ups_alone.best is not none { return top_ups_alone }
  dummies_alone.followed_by(search_with_top_ups(job, max_top_up, to_beat - 1, steps))
}

// Whether the searches that should have spared the user this outcome ran to their end. That's the
// one as weighed, and for dummies or a refusal, the one with top-ups alone too.
fn setback_of(
  as_weighed: Outcome<Plan>,
  top_ups_alone: Outcome<Plan>,
  outcome: Outcome<Plan>,
) -> Setback {
  needs_no_dummies = outcome.best is some(best) and best.layout.dummy_count() == 0
  is_ruled_out = as_weighed.is_finished and (needs_no_dummies or top_ups_alone.is_finished)
  if is_ruled_out { :ruled_out } else { :stopped_early }
}

// Turns the figures that a search found for the samples as weighed, if any, into a verified plan.
fn as_plan(job: Job, outcome: Outcome<List<Figure>>) -> Outcome<Plan> {
  figures = outcome.best else return Outcome { best: none, is_finished: outcome.is_finished }
  Outcome { best: Plan.verified(job, figures, job.no_buffers()), is_finished: outcome.is_finished }
}

fn dummies_to_beat(job: Job, outcome: Outcome<Plan>) -> Size {
  if outcome.best is some(best) { best.layout.dummy_count() } else { job.holes() }
}

// Without a `max_top_up`, there's nothing to search.
fn search_with_top_ups(
  job: Job,
  max_top_up: Mass?,
  max_dummies: Size,
  steps: Size,
) -> Outcome<Plan> {
  claim if max_top_up is some(allowed) {
    proposed = top_up.search(job, allowed, max_dummies, steps)
    result.is_finished == proposed.is_finished
      and result.best?.figures == proposed.best?.figures
      and result.best?.layout.buffers == proposed.best?.buffers
  }

  most = max_top_up else return Outcome { best: none, is_finished: true }
  outcome = top_up.search(job, most, max_dummies, steps)
  proposal = outcome.best else return Outcome { best: none, is_finished: outcome.is_finished }
  best = Plan.verified(job, proposal.figures, proposal.buffers)
  if best.layout.dummy_count() > max_dummies or best.layout.buffers.any(buffer => buffer > most) {
    panic("the search with top-ups went past its limits")
  }

  Outcome { best, is_finished: outcome.is_finished }
}

// Bisects for the least top-up above a refused one that gives a layout. Each try is the very search
// that `attempt` would make before it refused that amount, so the answer works even if a try stops
// early.
fn least_top_up(job: Job, refused: Mass?, steps: Size) -> Mass? {
  claim if result is some(amount) {
    amount > (refused else 0)
      and top_up.search(job, amount, job.holes() - 1, steps).best is not none
  }

  masses = job.samples.map(sample => sample.mass)
  spread = (try masses.max()) - (try masses.min())
  var too_little: Int = refused else 0, enough = Mass(max(spread, 1))
  if enough <= too_little or top_up.search(job, enough, job.holes() - 1, steps).best is none {
    return none
  }

  while enough - too_little > 1 {
    middle = Mass((too_little + enough) / 2)
    outcome = top_up.search(job, middle, job.holes() - 1, steps)
    if not outcome.is_finished { break }
    if outcome.best is none { too_little = middle } else { enough = middle }
  }

  enough
}

// Separate figures go first, since they're the easiest to check by eye.
fn search_without_dummies(job: Job, steps: Size) -> Outcome<Plan> {
  // It never drops a layout that one of its searches found.
  claim (result.best is none) == has_found_nothing()

  // It only gives up with the answer of a search that had figures of all the rotor's primes.
  claim if result.best is none {
    answer: Outcome<List<Figure>> = Outcome { best: none, is_finished: result.is_finished }
    if primes.dividing(job.holes()).size == 1 {
      separate.search(job, 0, steps) returned answer
    } else {
      stacked.search(job, primes.dividing(job.holes()), 0, steps) returned answer
    }
  }

  var outcome = as_plan(job, separate.search(job, 0, steps))
  for sides in stackable_sides(job) {
    if outcome.best is not none { break }
    outcome = as_plan(job, stacked.search(job, sides, 0, steps))
  }

  if outcome.best is some(best) and best.layout.dummy_count() > 0 {
    panic("the search without dummies used one")
  }

  // The last search covers every layout, so if it finished, it doesn't matter whether the others
  // did.
  outcome
}

// Each search has to use fewer dummies than the best before it.
fn search_with_dummies(job: Job, steps: Size) -> Outcome<Plan> {
  claim (result.best is none) == has_found_nothing()
  claim result.is_finished
    == ((every separate.search returned found { found.is_finished })
      and (every stacked.search returned found { found.is_finished }))

  // Its layout is for this job, with the samples as weighed.
  claim if result.best is some(best) {
    best.layout.job == job and best.layout.buffers == job.no_buffers()
  }

  // Before it gives up, it has allowed a dummy in every hole but one, with all the rotor's primes.
  claim if result.best is none {
    sides = primes.dividing(job.holes())
    separate.search(job, job.holes(), steps) called
      and (sides.size == 1 or stacked.search(job, sides, job.holes() - 1, steps) called)
  }

  var outcome = as_plan(job, separate.search(job, job.holes(), steps))
  for sides in stackable_sides(job) {
    to_beat = dummies_to_beat(job, outcome)
    if to_beat == 0 { break }
    outcome = outcome.followed_by(as_plan(job, stacked.search(job, sides, to_beat - 1, steps)))
  }

  outcome
}

// Returns the rotor's two smallest primes, then its three smallest, and so on, since fewer primes
// make smaller rings, which are quicker to search. With just one prime, no two figures cross, and
// stacking them adds nothing.
fn stackable_sides(job: Job) -> List<List<Int>> {
  sides = primes.dividing(job.holes())
  List.filled_by(sides.size - 1, at => copy sides[..at + 2])
}

pub proof fn top_ups_never_cost_a_layout_or_add_a_dummy(job: Job, steps: Size, max_top_up: Mass) {
  claim if plan(job, steps, max_top_up) fails _ { not (plan(job, steps, none) returns _) }
  claim if plan(job, steps, none) returns without and plan(job, steps, max_top_up) returns allowed {
    allowed.layout.dummy_count() <= without.layout.dummy_count()
  }
}

// `plain` has the dummy limits that you get by giving neither, and `limited` has any others.
pub proof fn limits_never_cost_a_layout_or_add_a_dummy(
  plain: Job,
  limited: Job,
  steps: Size,
  max_top_up: Mass?,
) {
  require limited.is_blocked == plain.is_blocked and limited.samples == plain.samples
  require plain.samples.map(sample => sample.mass).min() == plain.lightest_dummy
  require plain.samples.map(sample => sample.mass).max() == plain.heaviest_dummy
  claim if plan(limited, steps, max_top_up) fails _ {
    not (plan(plain, steps, max_top_up) returns _)
  }

  claim if plan(plain, steps, max_top_up) returns without
      and plan(limited, steps, max_top_up) returns given {
    given.layout.dummy_count() <= without.layout.dummy_count()
  }
}

pub proof fn a_named_top_up_gives_a_layout(job: Job, steps: Size, given: Mass?) {
  claim if plan(job, steps, given) fails Refusal.no_layout(_, _, some(amount)) {
    not (plan(job, steps, amount) fails _)
  }
}
