// Tabulates the mixes of figures that fit on a rotor together, with none in a blocked hole and no
// two in the same hole.
//
// Figures only join holes of one ring, so each ring is worked out alone: 96 holes are 16 hexagons.
// The work doubles with each of a ring's largest figures. On up to 100 holes there are ten at most,
// the heptagons of 70 holes, but on larger rotors there can be far too many.
import ./figures { corners, free_starts }
import ./primes

// By how many there are of each of the larger figures, the most of the smallest that go with them.
pub type Room { most: Map<List<Int>, Int> = Map() }

// `all_sides` are primes that divide the number of holes, from the smallest up.
pub fn Room.new(is_taken: [Bool], all_sides: [Int]) -> Room {
  var room = Room {}
  if all_sides is [sides] {
    room.add([], free_starts(is_taken, sides).size)
    return room
  }

  room.add(List.filled(all_sides.size - 1, 0), 0)
  rings = primes.finest_step(is_taken.size, all_sides)
  for origin in 0..rings {
    ring = List.filled_by(is_taken.size / rings, at => is_taken[origin + at * rings])
    room = room.plus(room_in_ring(ring, all_sides))
  }

  room
}

// `counts` has how many figures are wanted with each of the sides.
pub fn Room.fits(self, counts: [Int]) -> Bool {
  @most.get(counts[1..]) is some(most) and counts[0] <= most
}

// Tries each set of the largest figures. The others then have smaller rings of their own.
fn room_in_ring(ring: [Bool], all_sides: [Int]) -> Room {
  last = all_sides.size - 1
  var choices: List<(Int, List<Bool>)> = [(0, ring)]
  for start in free_starts(ring, all_sides[last]) {
    figure = corners(ring.size, all_sides[last], start)
    choices += choices.map(((count, is_taken)) => {
      (count + 1, List.filled_by(ring.size, hole => is_taken[hole] or figure.has(hole)))
    })
  }

  var room = Room {}
  for (count, is_taken) in choices {
    for larger, most in Room(is_taken, all_sides[..last]).most { room.add(larger + [count], most) }
  }

  room
}

fn Room.plus(self, other: Room) -> Room {
  var room = Room {}
  for larger, most in @most {
    for other_larger, other_most in other.most {
      room.add(List.filled_by(larger.size, at => larger[at] + other_larger[at]), most + other_most)
    }
  }

  room
}

fn Room.add(edit self, larger: [Int], smallest: Int) {
  edit most = @most.get_or_insert(larger, 0)
  most = max(most, smallest)
}
