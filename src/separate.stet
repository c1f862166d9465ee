// The search for layouts in which each figure has holes of its own, and so tubes of one mass. It
// splits each group of samples into figures, and then asks whether those fit on the rotor.
import ./budget { Budget }
import ./figures { Figure }
import ./job { Job }
import ./packing { Demand }
import ./primes
import ./search { Group, Outcome }

// A figure that has no holes yet. Its level is the position of its sides among the rotor's primes.
data Shape { level: Int, mass: Int }

type GroupSplitter {
  is_blocked: [Bool],
  groups: List<Group>,
  padding: List<Int>,       // By a number of tubes, the fewest more that make up whole figures.
  padding_from: List<Int>,  // By a group, the total padding for it and the groups after it.
  demands: List<Demand>,
  shapes: List<Shape> = [],
  tried: Set<List<Int>> = Set(),
  max_dummies: Int,  // This falls with each layout that's found, so that the next is better.
  best: List<Figure>? = none,
  budget: Budget,
}

pub fn search(job: Job, max_dummies: Size, steps: Size) -> Outcome<List<Figure>> {
  sides = primes.dividing(job.holes())
  groups = search.groups_of(job)
  padding = padding_table(sides, job.samples.size)
  var splitter = GroupSplitter {
    is_blocked: job.is_blocked,
    padding_from: List.filled_by(groups.size + 1, at => groups[at..].sum(g => padding[g.count])),
    groups,
    padding,
    demands: sides.map(count => Demand { sides: count, count: 0 }),
    max_dummies: min(max_dummies, job.usable_holes() - job.samples.size),
    budget: Budget(steps),
  }

  splitter.start_group(0, 0) catch _ { return Outcome { best: splitter.best, is_finished: false } }
  Outcome { best: splitter.best, is_finished: true }
}

fn padding_table(sides: [Int], max_tubes: Size) -> List<Int> {
  var padding: List<Int> = [0]
  for tubes in 1..=max_tubes {
    choices = sides.map(count => if count > tubes { count - tubes } else { padding[tubes - count] })
    padding.push(choices.min() else panic("a rotor has a prime factor"))
  }

  padding
}

fn GroupSplitter.start_group(edit self, group: Int, dummies: Int) {
  if dummies + @padding_from[group] > @max_dummies { return }

  // Whether figures fit depends only on how many there are of each kind, and not on their masses.
  state = @demands.map(demand => demand.count) + [group]
  if @tried.has(state) { return }
  @budget.spend(state.size)
  @tried.add(state)

  if group < @groups.size {
    @split(group, @groups[group].count, 0, dummies)
  } else {
    @place_shapes(dummies)
  }
}

// Tries each way to put a group's last tubes in figures of this level or higher. Dummies take any
// corners that are over.
fn GroupSplitter.split(edit self, group: Int, tubes: Int, lowest_level: Int, dummies: Int) {
  if tubes <= 0 { return @start_group(group + 1, dummies - tubes) }
  for level in lowest_level..@demands.size {
    @budget.spend(1)
    if dummies + @padding[tubes] + @padding_from[group + 1] > @max_dummies { return }
    @demands[level].count += 1
    @shapes.push(Shape { level, mass: @groups[group].mass })
    @split(group, tubes - @demands[level].sides, level, dummies)
    _ = @shapes.pop()
    @demands[level].count -= 1
  }
}

fn GroupSplitter.place_shapes(edit self, dummies: Int) {
  var starts = packing.pack(@is_blocked, @demands, edit @budget) else return
  var figures = List<Figure>()
  for shape in @shapes {
    start = starts[shape.level].remove(0)
    figures.push(Figure { sides: @demands[shape.level].sides, start, mass: shape.mass })
  }

  @best = figures
  @max_dummies = dummies - 1
}
