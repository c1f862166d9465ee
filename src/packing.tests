import random
import ./helpers { can_fit }
import ./primes

fn packed(holes: Size, counts: [Int], blocked: [Int] = []) -> List<List<Int>>? {
  sides = primes.dividing(holes)
  demands = List.filled_by(sides.size, at => Demand { sides: sides[at], count: counts[at] })
  var budget = Budget(1_000_000)
  pack(List.filled_by(holes, hole => blocked.has(hole)), demands, edit budget)
}

test "a pair and a triangle fit in twelve holes, but always meet in six" {
  expect packed(12, [1, 1]) == [[1], [0]]
  expect packed(6, [1, 1]) is none
}

test "keeps clear of blocked holes" {
  expect packed(8, [2], blocked: [4, 1]) == [[2, 3]]
  expect packed(8, [3], blocked: [4, 1]) is none
}

test "puts a triangle where the pairs are already spoiled" {
  expect packed(12, [3, 1], blocked: [3]) == [[0, 2, 4], [1]]
}

test "fits three kinds of figure" { expect packed(30, [1, 1, 1]) == [[2], [1], [0]] }

test "fills a large rotor" {
  expect packed(96, [33, 10]) is not none
  expect packed(996, [198, 200, 0]) is not none
}

test "stops when its steps run out" {
  var budget = Budget(3)
  expect pack([false; 4], [Demand { sides: 2, count: 1 }], edit budget) fails _
}

test "finds room just when trying everything does" {
  set_time_limit(120s)
  var rng = random.new(1)
  for holes in [12, 24, 30, 42, 60] {
    sides = primes.dividing(holes)
    for _ in 0..400 {
      blocked = List.filled_by(holes / 8 + rng.below(holes / 4), _ => rng.below(holes))
      counts = sides.map(_ => rng.below(5))
      var wanted = List<Int>()
      for at, count in reverse counts { wanted.grow_by(count, sides[at]) }

      is_blocked = List.filled_by(holes, hole => blocked.has(hole))
      starts = packed(holes, counts, blocked)
      expect (starts is not none) == can_fit(is_blocked, wanted)
      found = starts else continue
      expect found.map(list => list.size) == counts

      var used = copy blocked
      for at, list in found {
        for hole in list.flat_map(start => corners(holes, sides[at], start)) {
          expect not used.has(hole)
          used.push(hole)
        }
      }
    }
  }
}

test "on up to 100 holes, a Room and packing directly give the very answer that the search does" {
  set_time_limit(120s)
  holes = each(2..=100)
  sides = primes.dividing(holes)
  var rng = random.new(holes), compared = 0
  for _ in 0..4 {
    blocked = List.filled_by(rng.below(holes / 4 + 1), _ => rng.below(holes))
    is_blocked = List.filled_by(holes, hole => blocked.has(hole))
    room = Room(is_blocked, sides)

    // The demands grow until they're at the edge of what fits.
    var demands = sides.map(count => Demand { sides: count, count: 0 })
    for _ in 0..40 {
      level = rng.below(sides.size)
      demands[level].count += 1
      counts = demands.map(demand => demand.count)
      direct = if room.fits(counts) { some(pack_directly(is_blocked, demands)) } else { none }
      if direct is none { demands[level].count -= 1 }
      searched = packed(holes, counts, blocked) catch _ { continue }
      expect direct == searched
      compared += 1
    }
  }

  expect compared >= 100  // The search runs out of steps on some of the 160.
}
