import ./helpers { pulls_cancel }

test "figures add up where they share a hole" {
  pair = Figure { sides: 2, start: 0, mass: 5 }
  triangle = Figure { sides: 3, start: 0, mass: 3 }
  expect combine(6, [pair, triangle]) == [8, 0, 3, 5, 3, 0]
  expect take_apart([8, 0, 3, 5, 3, 0]) == [pair, triangle]
}

test "a figure is free if none of its corners is taken" {
  is_taken = [false, false, false, false, true, false]
  expect free_starts(is_taken, 2) == [0, 2]
  expect free_starts(is_taken, 3) == [1]
}

test "six tubes on 30 holes balance, though they hold no whole figure" {
  masses = List.filled_by(30, hole => if [5, 6, 12, 18, 24, 25].has(hole) { 1 } else { 0 })
  expect pulls_cancel(masses)
  expect combine(30, take_apart(masses)) == masses
  expect take_apart(masses).any(figure => figure.mass < 0)
}

type Holes = Int where 2 <= it <= 420

test "any balanced masses come apart and go back together" (
  holes: Holes,
  picks: List<(u8, u16, i8)>,
) {
  all_sides = primes.dividing(holes)
  figures = picks.map(((kind, start, mass)) => {
    sides = all_sides[Int(kind) % all_sides.size]
    Figure { sides, start: Int(start) % (holes / sides), mass }
  })

  // An even layer on top keeps the balance, and brings the lightest hole to zero.
  mixed = combine(holes, figures)
  masses = mixed.map(mass => mass - (mixed.min() else 0))
  expect pulls_cancel(masses)
  expect combine(holes, take_apart(masses)) == masses
  if all_sides.size <= 2 { expect take_apart(masses).all(figure => figure.mass > 0) }
}
