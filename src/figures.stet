// Regular figures. Equal masses on the corners of one cancel out, so any sum of figures balances.
// Only prime numbers of sides are needed, since a square is two pairs, and so on.
import ./primes

// A figure that puts `mass` on each of its corners, the first of which is the hole `start`.
pub data Figure { sides: Int, start: Int, mass: Int }

// Whether the figure has two or more corners, evenly spaced all the way around the rotor.
pub spec fn is_regular(holes: Int, figure: Figure) -> Bool {
  figure.sides >= 2 and holes % figure.sides == 0 and 0 <= figure.start < holes / figure.sides
}

spec fn mass_in(holes: Int, figure: Figure, hole: Int) -> Int {
  has_corner = is_regular(holes, figure) and hole % (holes / figure.sides) == figure.start
  if has_corner { figure.mass } else { 0 }
}

// Whether the figures are all regular, and each hole's mass is that of those with a corner in it.
pub spec fn add_up_to(figures: [Figure], masses: [Int]) -> Bool {
  holes = masses.size
  figures.all(figure => is_regular(holes, figure))
    and every hole, mass in masses { mass == figures.sum(figure => mass_in(holes, figure, hole)) }
}

pub fn corners(holes: Int, sides: Int, start: Int) -> List<Int> {
  require sides >= 2 and holes % sides == 0 and 0 <= start < holes / sides
  claim result.size == sides
  claim every hole in 0..holes { result.has(hole) == (hole % (holes / sides) == start) }

  step = holes / sides
  found = List.filled_by(sides, corner => start + corner * step)
  prove every hole in 0..holes {
    if hole % step == start { hole / step < sides and found[hole / step] == hole }
  }

  found
}

// Returns the first hole of each figure with these sides that has no corner in a taken hole.
pub fn free_starts(is_taken: [Bool], sides: Int) -> List<Int> {
  var free = List<Int>()
  for start in 0..is_taken.size / sides {
    if not corners(is_taken.size, sides, start).any(hole => is_taken[hole]) { free.push(start) }
  }

  free
}

// Returns the mass in each hole when the figures are laid over one another.
pub fn combine(holes: Size, figures: [Figure]) -> List<Int> {
  claim result.size == holes and add_up_to(figures, result)

  var masses = List.filled(holes, 0)
  for figure in figures { lay_on(edit masses, figure) }

  masses
}

fn lay_on(edit masses: List<Int>, figure: Figure) {
  claim masses.size == old masses.size and is_regular(masses.size, figure)
  claim every hole, mass in masses {
    mass == (old masses)[hole] + mass_in(masses.size, figure, hole)
  }

  holes = corners(masses.size, figure.sides, figure.start)
  for at, hole in holes {
    invariant every other, mass in masses {
      mass == (old masses)[other] + if holes[..at].has(other) { figure.mass } else { 0 }
    }

    masses[hole] += figure.mass
  }
}

// Whether `moved` are regular, and put in each hole what `figures` put `turn` holes further back.
pub spec fn are_turned(holes: Int, figures: [Figure], turn: Int, moved: [Figure]) -> Bool {
  moved.all(figure => is_regular(holes, figure)) and every hole in 0..holes {
    moved.sum(figure => mass_in(holes, figure, hole))
      == figures.sum(figure => mass_in(holes, figure, (hole - turn).floor_mod(holes)))
  }
}

pub proof fn still_add_up(
  figures: [Figure],
  masses: [Int],
  moved: [Figure],
  after: [Int],
  turn: Int,
) {
  require add_up_to(figures, masses) and are_turned(masses.size, figures, turn, moved)
  require after.size == masses.size
  require every hole, mass in after { mass == masses[(hole - turn).floor_mod(masses.size)] }
  claim add_up_to(moved, after)
}

// Moves every corner `turn` holes clockwise, after which another of them may be a figure's first.
pub fn turned(holes: Size, figures: [Figure], turn: Size) -> List<Figure> {
  require turn < holes
  proved require figures.all(figure => is_regular(holes, figure))
  claim are_turned(holes, figures, turn, result)

  figures.map(figure => figure.turned(holes, turn))
}

fn Figure.turned(self, holes: Size, turn: Size) -> Figure {
  proved require is_regular(holes, self) and turn < holes
  claim is_regular(holes, result)
  claim every hole in 0..holes {
    mass_in(holes, result, hole) == mass_in(holes, self, (hole - turn).floor_mod(holes))
  }

  Figure { ..self, start: (@start + turn) % (holes / @sides) }
}

// Takes balanced masses apart, into figures that `combine` would put back together.
pub fn take_apart(masses: [Int]) -> List<Figure> {
  holes = masses.size
  all_sides = primes.dividing(holes)
  var rest = copy masses, figures = List<Figure>()
  for sides in all_sides {
    for start in 0..holes / sides {
      mass = corners(holes, sides, start).map(hole => rest[hole]).min() else panic("no corners")
      lift_off(edit rest, edit figures, Figure { sides, start, mass })
    }
  }

  // With one or two primes, nothing is left (de Bruijn, 1953). With more, as on 30 holes, it may
  // take figures of negative mass. Each of these clears one corner, which later ones leave clear.
  step = primes.finest_step(holes, all_sides)
  for sides in all_sides {
    for start in 0..holes / sides {
      for hole in corners(holes, sides, start) {
        if hole / step % sides != 0 { continue }
        lift_off(edit rest, edit figures, Figure { sides, start, mass: rest[hole] })
      }
    }
  }

  figures
}

fn lift_off(edit masses: List<Int>, edit figures: List<Figure>, figure: Figure) {
  if figure.mass == 0 { return }
  for hole in corners(masses.size, figure.sides, figure.start) { masses[hole] -= figure.mass }
  figures.push(figure)
}
