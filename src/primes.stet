// Returns each prime that divides n once, from the smallest up.
pub fn dividing(n: Int) -> List<Int> {
  require n >= 1

  var found = List<Int>(), rest = n, candidate = 2
  while rest > 1 {
    if rest % candidate == 0 { found.push(candidate) }
    while rest % candidate == 0 { rest /= candidate }
    candidate += 1
  }

  found
}

// Figures with these numbers of sides only ever join holes that are a multiple of this far apart.
pub fn finest_step(holes: Int, sides: [Int]) -> Int {
  var step = holes
  for prime in sides { step /= prime }
  step
}

test "finds every prime that divides a number, and nothing else" {
  for n in 1..=1000 {
    var expected = List<Int>()
    for d in 2..=n {
      if n % d == 0 and not expected.any(smaller => d % smaller == 0) { expected.push(d) }
    }

    expect dividing(n) == expected
  }
}
