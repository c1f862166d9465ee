// What the searches have in common.
import ./job { Job }

// The samples that have one mass. A search needn't tell them apart.
pub data Group { mass: Int, count: Int }

pub data Outcome<T> {
  best: T?,  // Of the layouts that were found, the one with the fewest dummies, then least buffer.
  is_finished: Bool,  // False if the search ran out of steps.
}

// Groups with even counts come first, since they pair off among themselves, and then larger ones.
pub fn groups_of(job: Job) -> List<Group> {
  var counts = Map<Int, Int>()
  for sample in job.samples { counts.increment(sample.mass) }
  counts
    .map((mass, count) => Group { mass, count })
    .sorted_by(group => (group.count % 2, -group.count, group.mass))
}
