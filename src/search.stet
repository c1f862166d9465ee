// What the searches have in common.
import ./job { Job }

// The samples that have one mass. A search needn't tell them apart.
pub data Group { mass: Int, count: Int }

// Of two layouts, the better has fewer dummies, or as many and less buffer in all.
pub data Cost { dummies: Int = 0, buffer: Int = 0 }
pub Cost is Ordered

pub fn Cost.plus(self, other: Cost) -> Cost {
  Cost { dummies: @dummies + other.dummies, buffer: @buffer + other.buffer }
}

pub data Outcome<T> {
  best: T?,           // The cheapest layout that was found.
  is_finished: Bool,  // False if the search ran out of steps.
}

// The outcome of this search and then `next`, which was only looking for a cheaper layout.
pub fn Outcome.followed_by(take self, take next: Outcome<T>) -> Outcome<T> {
  is_finished = @is_finished and next.is_finished
  if next.best is none { Outcome { ..self, is_finished } } else { Outcome { ..next, is_finished } }
}

// Groups with even counts come first, since they pair off among themselves, and then larger ones.
pub fn groups_of(job: Job) -> List<Group> {
  var counts = Map<Int, Int>()
  for sample in job.samples { counts.increment(sample.mass) }
  counts
    .map((mass, count) => Group { mass, count })
    .sorted_by(group => (group.count % 2, -group.count, group.mass))
}
