// Regular figures. Equal masses on the corners of one cancel out, so any sum of figures balances.
// Only prime numbers of sides are needed, since a square is two pairs, and so on.

// A figure that puts `mass` on each of its corners, the first of which is the hole `start`.
pub data Figure { sides: Int, start: Int, mass: Int }

pub fn corners(holes: Int, sides: Int, start: Int) -> List<Int> {
  require sides >= 2 and holes % sides == 0 and 0 <= start < holes / sides

  List.filled_by(sides, corner => start + corner * (holes / sides))
}

// Returns the mass in each hole when the figures are laid over one another.
pub fn combine(holes: Size, figures: [Figure]) -> List<Int> {
  var masses = List.filled(holes, 0)
  for figure in figures {
    for hole in corners(holes, figure.sides, figure.start) { masses[hole] += figure.mass }
  }

  masses
}

test "figures add up where they share a hole" {
  pair = Figure { sides: 2, start: 0, mass: 5 }
  triangle = Figure { sides: 3, start: 0, mass: 3 }
  expect combine(6, [pair, triangle]) == [8, 0, 3, 5, 3, 0]
}
