// What the tests of the searches have in common.
import ./figures { Figure, combine }
import ./layout { verify }

// The dummies and the buffer of a layout that a search proposed, which has to pass the check.
pub fn verified_cost(job: Job, figures: [Figure], buffers: [Int]) -> (Int, Int) {
  (verify(job, combine(job.holes(), figures), buffers).dummy_count(), buffers.sum())
}

// Returns none if the search found no layout.
pub fn verified_dummies(job: Job, outcome: Outcome<List<Figure>>) -> Int? {
  (dummies, _) = verified_cost(job, try outcome.best, job.no_buffers())
  dummies
}
