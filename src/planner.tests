import random
import ./figures { combine, corners }
import ./helpers { all_holes_but, best_topped_up, can_balance, enlarged, job_of, pulls_cancel }
import ./job { max_holes }
import ./search { verified_dummies }

const enough_steps = 10_000_000

fn dummies_used(job: Job) -> Int { plan(job, enough_steps).layout.dummy_count() }

test "samples that balance get no dummies, even if it takes stacked figures" {
  expect plan(job_of(12, [7; 5]), enough_steps).setback is none
  expect dummies_used(job_of(12, [8, 5, 3, 3])) == 0
}

test "adds a dummy once every layout without one is ruled out" {
  planned = plan(job_of(12, [7; 11]), enough_steps)
  expect planned.setback == :ruled_out and planned.layout.dummy_count() == 1
}

test "stacks figures if that saves dummies" {
  expect dummies_used(job_of(12, [1000, 1013, 1107, 1451])) == 2
}

test "fits more unrelated samples than pairs would" {
  masses = List.filled_by(16, at => 100_000 + at * at * at * at)
  expect dummies_used(job_of(24, masses)) <= 8
}

// In the first, each tube is 9 lighter or heavier than the one opposite. The 10 has to be on the
// light pentagon and the 49 on the heavy one, so each pentagon has a dummy.
test "finds a layout that needs dummies on both of two figures" {
  expect dummies_used(job_of(10, [10, 11, 11, 20, 34, 43, 49])) == 3
  expect dummies_used(job_of(10, [16, 25, 27, 43, 46])) == 3
  expect dummies_used(Job { ..job_of(6, [31, 21, 27], blocked: [1]), lightest_dummy: 10 }) == 2
}

test "refuses what can't be loaded" {
  expect plan(job_of(4, [7; 4], blocked: [0]), enough_steps) fails :too_many_samples
  expect plan(job_of(7, [7], blocked: [3]), enough_steps) fails :no_layout(:ruled_out, true, none)
}

test "a search that's cut short never rules a layout out" {
  for steps in 0..200 {
    setback = plan(job_of(6, [8, 5, 3, 3]), steps).setback catch refusal {
      expect refusal == :no_layout(:stopped_early, false, some(1))
      continue
    }

    expect setback != :ruled_out
  }
}

type Holes = Int where 2 <= it <= 18
type SmallMass = Int where 1 <= it <= 5
type Masses = List<SmallMass> where 1 <= it.size <= 5
type Hole = Int where 0 <= it < 18

test "uses dummies just when trying everything finds no layout, and the pulls always cancel" (
  holes: Holes,
  masses: Masses,
  blocked: List<Hole>,
) {
  job = job_of(holes, masses.map(mass => Int(mass)), blocked.map(hole => Int(hole)))
  planned = plan(job, enough_steps) catch _ {
    expect not can_balance(job)
    return
  }

  expect (planned.layout.dummy_count() == 0) == can_balance(job)
  expect pulls_cancel(planned.layout.slots.map(slot => match slot {
    :empty => 0
    :sample(index) => Int(masses[index])
    :dummy(mass) => mass
  }))
}

type RealRotor = Int where 0 <= it < 6
type Picks = List<(u8, u8, SmallMass)> where 1 <= it.size <= 4

// These rotors are too large to try everything on, so the test starts from a layout that balances.
test "samples that are known to balance are never ruled out" (
  rotor: RealRotor,
  picks: Picks,
  blocked: List<u8>,
) {
  holes = [20, 24, 30, 36, 42, 60][rotor]
  all_sides = primes.dividing(holes)
  masses = combine(holes, picks.map(((kind, start, mass)) => {
    sides = all_sides[Int(kind) % all_sides.size]
    Figure { sides, start: Int(start) % (holes / sides), mass }
  }))

  spare = blocked.map(hole => Int(hole) % holes).filter(hole => masses[hole] == 0)
  job = job_of(holes, masses.filter(mass => mass > 0), spare)
  outcome = search_without_dummies(job, 200_000)
  expect outcome.best is not none or not outcome.is_finished
  if outcome.best is some(best) { expect best.layout.dummy_count() == 0 }
}

test "a pair over a heptagon balances on 210 holes, where no other holes are usable" {
  blocked = all_holes_but(210, [0, 30, 60, 90, 105, 120, 150, 180])
  expect plan(job_of(210, [8, 5, 3, 3, 3, 3, 3, 3], blocked), enough_steps).setback is none
}

// The job of loading these masses' tubes, with every hole that they leave empty blocked.
fn tight_job(masses: [Int]) -> Job {
  expect pulls_cancel(masses)
  Job {
    ..job_of(masses.size, masses.filter(mass => mass > 0)),
    is_blocked: masses.map(m => m == 0),
  }
}

test "on every rotor, finds its largest figure laid over each of the others" {
  set_time_limit(120s)
  for holes in 2..=max_holes {
    all_sides = primes.dividing(holes)
    largest = Figure { sides: all_sides[all_sides.size - 1], start: 0, mass: 3 }
    for sides in all_sides {
      masses = combine(holes, [largest, Figure { sides, start: 0, mass: 5 }])
      expect plan(tight_job(masses), enough_steps).setback is none

      // In a mirror, the tubes are in the last ring that the search comes to, and not the first.
      expect plan(tight_job(masses.reversed()), enough_steps).setback is none
    }
  }
}

// The corners of a figure other than its first add up to -1. So the products of those of two
// figures add up to 1, and they cancel those of a third (Lam and Leung, 2000).
test "finds tubes that hold no whole figure, for each three of a rotor's primes" {
  holes = each(30, 42, 60, 70, 105, 210, 330, 840)
  all_sides = primes.dividing(holes)
  for i, p in all_sides {
    for j, q in all_sides[..i] {
      for r in all_sides[..j] {
        var masses = List.filled(holes, 0)
        for corner in 1..p { masses[corner * holes / p] = 7 }
        for a in 1..q {
          for b in 1..r { masses[(a * holes / q + b * holes / r) % holes] = 7 }
        }

        expect plan(tight_job(masses), enough_steps).setback is none
      }
    }
  }
}

// Up to four figures of a few masses, which often meet in one hole.
fn random_figures(holes: Int, edit rng: random.Rng) -> List<Figure> {
  all_sides = primes.dividing(holes)
  meeting_hole = rng.below(holes)
  var figures = List<Figure>()
  for _ in 0..=rng.below(4) {
    sides = all_sides[rng.below(all_sides.size)]
    hole = if rng.below(2) == 0 { meeting_hole } else { rng.below(holes) }
    figures.push(Figure { sides, start: hole % (holes / sides), mass: 1 + rng.below(4) })
  }

  figures
}

// Blocks all of the holes that these masses leave empty, or most of them, or a few.
fn random_job(masses: [Int], edit rng: random.Rng) -> Job {
  percent = [100, 90, 60, 10][rng.below(4)]
  var job = tight_job(masses)
  for edit is_blocked in job.is_blocked { is_blocked = is_blocked and rng.below(100) < percent }
  job
}

const varied_rotors = [12, 18, 24, 27, 30, 32, 35, 42, 49, 60, 70, 90, 100, 210, 330, 420]

test "samples that are known to balance are never ruled out, and nearly always placed" {
  set_time_limit(120s)
  var rng = random.new(1), stopped = 0
  for holes in varied_rotors {
    for _ in 0..100 {
      job = random_job(combine(holes, random_figures(holes, edit rng)), edit rng)
      outcome = search_without_dummies(job, 200_000)
      expect outcome.best is not none or not outcome.is_finished
      if outcome.best is some(best) { expect best.layout.dummy_count() == 0 } else { stopped += 1 }
    }
  }

  expect stopped <= 32  // That is 2% of them, with a hundredth of the steps that a user gets.
}

fn shares_a_hole(holes: Int, figures: [Figure]) -> Bool {
  used = figures.flat_map(figure => corners(holes, figure.sides, figure.start))
  Set.of(used).size < used.size
}

test "figures don't share a hole if the samples balance as separate ones" {
  var rng = random.new(2)
  for holes in varied_rotors {
    for _ in 0..100 {
      figures = random_figures(holes, edit rng)
      if shares_a_hole(holes, figures) { continue }
      planned = plan(random_job(combine(holes, figures), edit rng), enough_steps)
      expect planned.setback is none and not shares_a_hole(holes, planned.figures)
    }
  }
}

test "whichever search is cut short, and at whichever step, it rules nothing out" {
  masses = each(
    combine(8, [Figure { sides: 2, start: 1, mass: 5 }, Figure { sides: 2, start: 2, mass: 3 }]),
    combine(12, [Figure { sides: 2, start: 1, mass: 5 }, Figure { sides: 3, start: 0, mass: 3 }]),
    combine(30, [Figure { sides: 2, start: 1, mass: 5 }, Figure { sides: 5, start: 1, mass: 3 }]),
  )

  job = tight_job(masses)
  for steps in 0..500 {
    outcome = search_without_dummies(job, steps)
    expect outcome.best is not none or not outcome.is_finished
  }

  expect search_without_dummies(job, 0).best is none
  expect search_without_dummies(job, 499).best is not none
}

test "with dummies, figures only share a hole if that saves one" {
  var rng = random.new(3)
  for holes in [6, 12, 18, 24] {
    for _ in 0..100 {
      masses = List.filled_by(1 + rng.below(holes / 2), _ => 1 + rng.below(6))
      job = job_of(holes, masses, List.filled_by(rng.below(3), _ => rng.below(holes)))
      apart = verified_dummies(job, separate.search(job, holes, enough_steps)) else continue
      planned = plan(job, enough_steps)
      saved = apart - planned.layout.dummy_count()
      expect saved > 0 or (saved == 0 and not shares_a_hole(holes, planned.figures))
    }
  }
}

test "a balanced load that has lost a tube needs one dummy at most" {
  var rng = random.new(4)
  for holes in [12, 18, 24, 36] {
    for _ in 0..300 {
      full = random_job(combine(holes, random_figures(holes, edit rng)), edit rng)
      var job = full
      _ = job.samples.remove(rng.below(job.samples.size))
      expect dummies_used(job) <= 1
    }
  }
}

// A balanced load in which every figure of the rotor may have a mass, so that few tubes are alike.
fn random_load(holes: Int, edit rng: random.Rng) -> List<Int> {
  percent = [30, 60, 100][rng.below(3)]
  spread = [4, 40][rng.below(2)]
  var figures = random_figures(holes, edit rng)
  for sides in primes.dividing(holes) {
    for start in 0..holes / sides {
      if rng.below(100) >= percent { continue }
      figures.push(Figure { sides, start, mass: 1 + rng.below(spread) })
    }
  }

  combine(holes, figures)
}

// For a job that this many dummies do balance, so the search may only do worse by stopping early.
fn is_placed(job: Job, dummies: Int, steps: Size) -> Bool {
  outcome = search_with_dummies(job, steps)
  if outcome.best is some(best) and best.layout.dummy_count() <= dummies { return true }
  expect not outcome.is_finished
  false
}

// Any layout with dummies is a balanced load that has lost some tubes, so this draws them all. The
// rotors are those with one prime, or with 2 and one other, where the search has to miss nothing.
test "a balanced load that has lost some tubes needs no more dummies than it lost" {
  set_time_limit(120s)
  holes = each(6, 8, 9, 10, 12, 14, 18, 20, 22, 24)
  var rng = random.new(holes), stopped = 0
  for _ in 0..2000 {
    var job = random_job(random_load(holes, edit rng), edit rng)
    tubes = job.samples.size
    rng.shuffle(edit job.samples)
    job.samples.truncate(1 + rng.below(min(tubes, 8)))
    lost = tubes - job.samples.size

    // Most are placed at once, and more steps would only go on looking for a better layout.
    if not [10_000, 1_000_000].any(steps => is_placed(job, lost, steps)) { stopped += 1 }
  }

  expect stopped <= 20  // That is 1% of them, with a twentieth of the steps that a user gets.
}

fn cost_of(planned: Plan) -> (Int, Int) {
  (planned.layout.dummy_count(), planned.layout.buffers.sum())
}

test "tries the samples as weighed, then top-ups alone, and then dummies" {
  expect cost_of(plan(job_of(6, [8, 5, 3, 3]), enough_steps, 5)) == (0, 0)
  expect cost_of(plan(job_of(4, [10, 14]), enough_steps, 4)) == (0, 4)
  expect cost_of(plan(job_of(4, [10, 14]), enough_steps, 3)) == (2, 0)
  expect cost_of(plan(job_of(4, [10, 14, 20]), enough_steps, 4)) == (1, 4)
}

pub fn random_small_job(holes: Int, edit rng: random.Rng) -> Job {
  masses = List.filled_by(1 + rng.below(min(holes, 6)), _ => 1 + rng.below(12))
  job_of(holes, masses, List.filled_by(rng.below(holes / 3 + 1), _ => rng.below(holes)))
}

test "gives the same plan with top-ups unless they save a dummy, and then the best that there is" {
  set_time_limit(120s)
  holes = each(2..=14)
  var rng = random.new(holes)
  for _ in 0..200 {
    job = random_small_job(holes, edit rng)
    max_top_up = 1 + rng.below(8)
    without: Plan? = plan(job, enough_steps) catch _ { none }
    allowed: Plan? = plan(job, enough_steps, max_top_up) catch _ { none }
    to_beat = without.map(planned => cost_of(planned).0) else holes
    if best_topped_up(job, max_top_up) is some(best) and best.0 < to_beat {
      expect allowed.map(cost_of) == best and allowed?.setback == :ruled_out
    } else {
      expect allowed == without
    }
  }
}

test "top-ups never cost a layout or add a dummy, wherever the searches are cut short" {
  var rng = random.new(5)
  times = each(1, 32)  // Only above 100 holes can the search with top-ups be cut short.
  for holes in [6, 10, 12, 30] {
    for _ in 0..300 {
      job = enlarged(random_small_job(holes, edit rng), times)
      steps = rng.below(3000)
      without = plan(job, steps) catch _ { continue }
      allowed = plan(job, steps, 1 + rng.below(8))
      expect cost_of(allowed).0 < cost_of(without).0
        or (allowed.layout == without.layout and allowed.figures == without.figures)
    }
  }
}

test "dummy limits never cost a layout, a dummy or buffer, wherever the searches are cut short" {
  set_time_limit(120s)
  (holes, times) = each((6, 1), (10, 1), (12, 1), (18, 1), (30, 1), (12, 9))
  var rng = random.new(holes)
  for _ in 0..2000 {
    job = enlarged(random_small_job(holes, edit rng), times)
    limited = Job {
      ..job,
      lightest_dummy: 1 + rng.below(job.lightest_dummy),
      heaviest_dummy: job.heaviest_dummy + rng.below(2) * 20,
    }

    steps = rng.below([100, 3000][rng.below(2)])
    max_top_up = Mass.of(rng.below(3))
    without = plan(job, steps, max_top_up) catch _ { continue }
    given = plan(limited, steps, max_top_up)
    expect cost_of(given) <= cost_of(without) and given.layout.job == limited
  }
}

test "keeps a layout as weighed that only the search with dummies found" {
  job = job_of(10, [11, 7, 5, 10, 8, 9, 9, 3, 12, 6])
  steps = 1453
  expect search_without_dummies(job, steps).best is none
  expect top_up.search(job, 9, 0, steps).best is not none
  expect plan(job, steps, 9) == plan(job, steps)
}

test "never takes an early stop of a search with top-ups as proof" {
  [two, three, four] = [2, 3, 4].map(count => enlarged(job_of(4, [10, 14, 20, 21][..count]), 32))
    else panic("there are three jobs")
  expect plan(two, 150).setback == :ruled_out
  expect plan(two, 150, 4).setback == :stopped_early
  expect plan(three, 150) fails :no_layout(:ruled_out, true, none)
  expect plan(three, 150, 4) fails :no_layout(:ruled_out, false, none)
  expect plan(four, 150, 4) fails :no_layout(:stopped_early, false, none)
}

test "a top-up that it names gives a layout, wherever the searches are cut short" {
  var rng = random.new(6), named = 0
  (times, max_steps) = each((1, 1500), (32, 6000))
  for holes in [4, 6, 10, 12, 30] {
    for _ in 0..300 {
      job = enlarged(random_small_job(holes, edit rng), times)
      steps = rng.below(max_steps)
      given = Mass.of(rng.below(3))
      _ = plan(job, steps, given) catch refusal {
        :no_layout(_, _, some(amount)) = refusal else continue
        expect amount > (given else 0)
        expect plan(job, steps, amount) succeeds
        named += 1
      }
    }
  }

  expect named >= 100
}
