import math { tau }

fn product(a: [Int], b: [Int]) -> List<Int> {
  var terms = List.filled(a.size + b.size - 1, 0)
  for i, x in a {
    for j, y in b { terms[i + j] += x * y }
  }

  terms
}

test "divides with a remainder" {
  // x^3 + 2x + 5 = (x - 1)(x^2 + x + 3) + 8
  expect divide([5, 2, 0, 1], [-1, 1]) == Division { quotient: [3, 1, 1], remainder: [8] }
  expect divide([4, 7], [1, 0, 1]) == Division { quotient: [], remainder: [4, 7] }
}

test "well-known cyclotomic polynomials" {
  expect text(cyclotomic(1)) == "x - 1"
  expect text(cyclotomic(8)) == "x^4 + 1"
  expect text(cyclotomic(12)) == "x^4 - x^2 + 1"
  expect text(cyclotomic(30)) == "x^8 + x^7 - x^5 - x^4 - x^3 + x + 1"
  expect cyclotomic(105)[7] == -2  // The first with a coefficient other than -1, 0 or 1.
}

// This identity defines them, so it settles every polynomial that the program can use.
test "the cyclotomic polynomials of n's divisors multiply to x^n - 1" {
  set_time_limit(120s)
  known = List.filled_by(1000, at => cyclotomic(at + 1))
  for n in 1..=1000 {
    var total: List<Int> = [1]
    for d in 1..=n {
      if n % d == 0 { total = product(total, known[d - 1]) }
    }

    expect total == [-1] + List.filled(n - 1, 0) + [1]
  }
}

test "a turn by one hole is a root" {
  for n in 2..=120 {
    var x = 0.0, y = 0.0
    for power, term in cyclotomic(n) {
      angle = tau * F64(power) / F64(n)
      x += F64(term) * angle.cos()
      y += F64(term) * angle.sin()
    }

    expect x.abs() < 1e-9 and y.abs() < 1e-9
  }
}

test "writes signs, coefficients and zero" {
  expect text([0, 0]) == "0"
  expect text([-1, 2, 0, -3]) == "-3x^3 + 2x - 1"
}
