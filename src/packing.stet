// Finds room for figures so that none has a blocked hole, and no two share a hole.
import ./budget { Budget }
import ./figures { corners }
import ./room { Room }

// How many figures are wanted with this prime number of sides.
pub data Demand { sides: Int, count: Int }

type Packer {
  demands: [Demand],
  is_taken: List<Bool>,
  starts: List<List<Int>>,  // The figures placed so far, for each demand.
}

// Returns the first hole of each figure, for each demand, or none if they can't all fit. The
// demands are in order of their sides, from the fewest up.
pub fn pack(is_blocked: [Bool], demands: [Demand], edit budget: Budget) -> List<List<Int>>? {
  var packer = Packer { demands, is_taken: is_blocked, starts: demands.map(_ => List<Int>()) }
  last = demands.size - 1
  if packer.place(last, packer.free_starts(last), edit budget) { packer.starts } else { none }
}

// Gives the same answer as `pack`, for demands that are known to fit. It only places a figure that
// leaves room for the rest, and so never goes back. The rotor has to be small enough for a Room.
pub fn pack_directly(is_blocked: [Bool], demands: [Demand]) -> List<List<Int>> {
  var packer = Packer { demands, is_taken: is_blocked, starts: demands.map(_ => List<Int>()) }
  for level, demand in reverse demands {
    var candidates = packer.free_starts(level)
    for _ in 0..demand.count {
      ranked = packer.least_harmful_first(level, candidates)
      candidates = ranked[packer.place_one(level, ranked) + 1..]
    }
  }

  packer.starts
}

// Places the first candidate that leaves room for the rest, and returns its position.
fn Packer.place_one(edit self, level: Int, candidates: [Int]) -> Int {
  for at, start in candidates {
    @mark(level, start, true)
    @starts[level].push(start)
    rest = List.filled_by(level + 1, other => @demands[other].count - @starts[other].size)
    if Room(@is_taken, @demands[..level + 1].map(demand => demand.sides)).fits(rest) { return at }
    _ = @starts[level].pop()
    @mark(level, start, false)
  }

  panic("the figures are known to fit")
}

// Places the rest of this level's figures among the candidates, and then all the smaller figures.
// Figures with the same number of sides never cross, so a level's candidates stay free.
fn Packer.place(edit self, level: Int, candidates: [Int], edit budget: Budget) -> Bool {
  budget.spend(@is_taken.size * (level + 1))
  needed = @demands[level].count - @starts[level].size
  if candidates.size < needed { return false }
  if level == 0 {
    @starts[0].extend(candidates[..needed])
    return true
  }

  if needed == 0 {
    return @place(level - 1, @free_starts(level - 1), edit budget)
  }

  for smaller in 0..level {
    if @free_starts(smaller).size < @demands[smaller].count { return false }
  }

  ranked = @least_harmful_first(level, candidates)
  for at in 0..=ranked.size - needed {
    @mark(level, ranked[at], true)
    @starts[level].push(ranked[at])
    if @place(level, ranked[at + 1..], edit budget) { return true }
    _ = @starts[level].pop()
    @mark(level, ranked[at], false)
  }

  false
}

// Ranks the candidates by how many of the smallest figures each would leave no room for.
fn Packer.least_harmful_first(self, level: Int, candidates: [Int]) -> List<Int> {
  var is_free = List.filled(@is_taken.size / @demands[0].sides, false)
  for start in @free_starts(0) { is_free[start] = true }
  candidates.sorted_by(start => @corners(level, start).count(hole => is_free[hole % is_free.size]))
}

fn Packer.free_starts(self, level: Int) -> List<Int> {
  figures.free_starts(@is_taken, @demands[level].sides)
}

fn Packer.mark(edit self, level: Int, start: Int, is_taken: Bool) {
  for hole in @corners(level, start) { @is_taken[hole] = is_taken }
}

fn Packer.corners(self, level: Int, start: Int) -> List<Int> {
  corners(@is_taken.size, @demands[level].sides, start)
}
