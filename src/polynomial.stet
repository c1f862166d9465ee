// Polynomials with whole coefficients. The item at index k is the coefficient of x^k.
import ./primes

pub data Division { quotient: List<Int>, remainder: List<Int> }

pub spec fn coefficient(polynomial: [Int], power: Int) -> Int {
  if 0 <= power < polynomial.size { polynomial[power] } else { 0 }
}

// The coefficient of x^power in the product of a and b, counting only a's terms from x^lowest up.
pub spec fn product_term(a: [Int], b: [Int], power: Int, lowest: Int) -> Int {
  decreases a.size - lowest

  if lowest >= a.size { return 0 }
  coefficient(a, lowest) * coefficient(b, power - lowest) + product_term(a, b, power, lowest + 1)
}

// Whether dividend = quotient * divisor + remainder, for some quotient.
pub spec fn leaves(dividend: [Int], divisor: [Int], remainder: [Int]) -> Bool {
  any quotient: List<Int> {
    every power: Int {
      coefficient(dividend, power)
        == product_term(quotient, divisor, power, 0) + coefficient(remainder, power)
    }
  }
}

// Long division. The divisor's leading coefficient is 1, so it needs no fractions.
pub fn divide(dividend: [Int], divisor: [Int]) -> Division {
  require divisor.last() == 1
  require dividend.size >= divisor.size - 1

  // dividend = quotient * divisor + remainder, and the remainder's degree is below the divisor's.
  claim every power: Int {
    coefficient(dividend, power)
      == product_term(result.quotient, divisor, power, 0) + coefficient(result.remainder, power)
  }

  claim result.remainder.size == divisor.size - 1

  degree = divisor.size - 1
  var rest = copy dividend
  var quotient = List.filled(dividend.size - degree, 0)
  for shift in reverse 0..quotient.size {
    invariant every at in shift + degree..rest.size { rest[at] == 0 }
    invariant every power: Int {
      coefficient(dividend, power)
        == product_term(quotient, divisor, power, shift) + coefficient(rest, power)
    }

    quotient[shift] = rest[shift + degree]
    subtract_multiple(edit rest, divisor, quotient[shift], shift)
  }

  rest.truncate(degree)
  Division { quotient, remainder: rest }
}

// Subtracts factor * x^shift * divisor.
fn subtract_multiple(edit rest: List<Int>, divisor: [Int], factor: Int, shift: Size) {
  require shift + divisor.size <= rest.size
  claim rest.size == old rest.size
  claim every at in 0..rest.size {
    rest[at] == (old rest)[at] - factor * coefficient(divisor, at - shift)
  }

  for power, term in divisor { rest[shift + power] -= factor * term }
}

// Returns Phi_n, whose roots are the primitive nth roots of unity. It's built up a prime at a time:
// Phi_mp(x) is Phi_m(x^p) if p divides m, and Phi_m(x^p) / Phi_m(x) if it doesn't.
pub fn cyclotomic(n: Int) -> List<Int> {
  require n >= 1

  var phi: List<Int> = [-1, 1], m = 1
  for prime in primes.dividing(n) {
    phi = divide(stretched(phi, prime), phi).quotient
    m *= prime
  }

  stretched(phi, n / m)
}

// Substitutes x^factor for x.
fn stretched(polynomial: [Int], factor: Int) -> List<Int> {
  var wider = List.filled((polynomial.size - 1) * factor + 1, 0)
  for power, term in polynomial { wider[power * factor] = term }
  wider
}

// Writes the polynomial from its highest power down, as in "x^4 - x^2 + 1".
pub fn text(polynomial: [Int]) -> Text {
  var output = ""
  for power, term in reverse polynomial {
    if term == 0 { continue }
    if not output.is_empty() {
      output.add(if term < 0 { " - " } else { " + " })
    } else if term < 0 {
      output.add("-")
    }

    if term.abs() != 1 or power == 0 { output.add("{term.abs()}") }
    if power >= 1 { output.add("x") }
    if power >= 2 { output.add("^{power}") }
  }

  if output.is_empty() { "0" } else { output }
}
