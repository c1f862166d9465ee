// Regular figures. Equal masses on the corners of one cancel out, so any sum of figures balances.
// Only prime numbers of sides are needed, since a square is two pairs, and so on.
import ./primes

// A figure that puts `mass` on each of its corners, the first of which is the hole `start`.
pub data Figure { sides: Int, start: Int, mass: Int }

pub fn corners(holes: Int, sides: Int, start: Int) -> List<Int> {
  require sides >= 2 and holes % sides == 0 and 0 <= start < holes / sides

  List.filled_by(sides, corner => start + corner * (holes / sides))
}

// Returns the mass in each hole when the figures are laid over one another.
pub fn combine(holes: Size, figures: [Figure]) -> List<Int> {
  var masses = List.filled(holes, 0)
  for figure in figures {
    for hole in corners(holes, figure.sides, figure.start) { masses[hole] += figure.mass }
  }

  masses
}

// Takes balanced masses apart, into figures that `combine` would put back together.
pub fn take_apart(masses: [Int]) -> List<Figure> {
  holes = masses.size
  all_sides = primes.dividing(holes)
  var rest = copy masses, figures = List<Figure>()
  for sides in all_sides {
    for start in 0..holes / sides {
      mass = corners(holes, sides, start).map(hole => rest[hole]).min() else panic("no corners")
      lift_off(edit rest, edit figures, Figure { sides, start, mass })
    }
  }

  // With one or two primes, nothing is left (de Bruijn, 1953). With more, as on 30 holes, it may
  // take figures of negative mass. Each of these clears one corner, which later ones leave clear.
  step = primes.finest_step(holes, all_sides)
  for sides in all_sides {
    for start in 0..holes / sides {
      for hole in corners(holes, sides, start) {
        if hole / step % sides != 0 { continue }
        lift_off(edit rest, edit figures, Figure { sides, start, mass: rest[hole] })
      }
    }
  }

  figures
}

fn lift_off(edit masses: List<Int>, edit figures: List<Figure>, figure: Figure) {
  if figure.mass == 0 { return }
  for hole in corners(masses.size, figure.sides, figure.start) { masses[hole] -= figure.mass }
  figures.push(figure)
}
