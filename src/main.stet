import cli
import ./polynomial
import ./primes

type HoleCount = Int where 2 <= it <= 1000, "has to be from 2 to 1000"

// Describes the symmetry of a centrifuge rotor.
data Options {
  holes: HoleCount,  // how many holes the rotor has
}

Options is cli.Cli { holes as "HOLES" }

fn main() -> u8 {
  options = cli.read<Options>("rotor") catch e { return cli.report(e) }
  Console.print("Prime factors: {primes.dividing(options.holes)}")
  Console.print("Cyclotomic polynomial: {polynomial.text(polynomial.cyclotomic(options.holes))}")
  0
}
