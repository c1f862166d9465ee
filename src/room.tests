import random
import ./helpers { can_fit }

fn empty_room(holes: Size) -> Room { Room(List.filled(holes, false), primes.dividing(holes)) }

test "a hexagon takes pairs or triangles, but not both" {
  room = empty_room(96)
  expect room.fits([48, 0]) and room.fits([0, 32]) and room.fits([33, 10])
  expect not room.fits([49, 0]) and not room.fits([0, 33]) and not room.fits([34, 9])
}

test "a rotor with one prime has room for each figure that's clear" {
  room = Room([true, false, false, false, true, true, false, false], [2])
  expect room.fits([0]) and room.fits([2]) and not room.fits([3])
}

test "on up to 100 holes, a mix fits just when trying everything finds room" {
  set_time_limit(120s)
  holes = each(2..=100)
  all_sides = primes.dividing(holes)
  var rng = random.new(holes)
  for _ in 0..10 {
    // Only a few figures are cleared, so that everything can be tried.
    var is_blocked = List.filled(holes, true)
    for _ in 0..rng.below(14) {
      sides = all_sides[rng.below(all_sides.size)]
      for hole in corners(holes, sides, rng.below(holes / sides)) { is_blocked[hole] = false }
    }

    // The mix grows until it's at the edge of what fits.
    room = Room(is_blocked, all_sides)
    var counts = all_sides.map(_ => 0)
    for _ in 0..20 {
      level = rng.below(counts.size)
      counts[level] += 1
      var wanted = List<Int>()
      for at, count in reverse counts { wanted.grow_by(count, all_sides[at]) }

      expect room.fits(counts) == can_fit(is_blocked, wanted)
      if not room.fits(counts) { counts[level] -= 1 }
    }
  }
}
