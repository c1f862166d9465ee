# rotor

A command that places sample tubes around a centrifuge rotor so that their weights cancel exactly.
It combines pairs, triangles and other regular figures, and verifies the layout by dividing the
polynomial of its masses by the ring's cyclotomic polynomial. If it finds no layout of the samples
alone, it adds water-filled dummy tubes.

Build it with `stet build -o rotor`. Then give it the number of holes, and each filled tube's mass:

    $ ./rotor 12 liver=12.5 4x12.5 9.8 --blocked 2 --empty-tube 6
    Balanced: 6 samples and 1 dummy in a rotor of 12 holes.
    The samples can't balance by themselves.

               1:S1
         12:S5       2:##

      11                 3:S6


    10           +         4:S2


     9:D1                  5

         8:S4          6
               7:S3

    S is a sample, D a dummy and ## a blocked hole. The rest stay empty.

    Hole  Tube      Mass  Contents
       1  S1    12.500 g  liver
       3  S6     9.800 g  sample
       4  S2    12.500 g  sample
       7  S3    12.500 g  sample
       8  S4    12.500 g  sample
       9  D1     9.800 g  dummy: add 3.800 g of water to an empty tube
      12  S5    12.500 g  sample

    Figures:
      pair of 12.500 g in holes 1, 7
      pair of 9.800 g in holes 3, 9
      triangle of 12.500 g in holes 4, 8, 12

    Check: the polynomial of the masses leaves remainder 0 when it's divided by
      Phi_12(x) = x^4 - x^2 + 1

| Argument | Meaning |
|-|-|
| `HOLES` | From 2 to 1,000. Hole 1 is at the top, and the numbers run clockwise. |
| `SAMPLE...` | Grams, to three decimals: `12.5`, `4x12.5` for four, `liver=12.5` or `liver=4x12.5`. |
| `-b`, `--blocked 3,7` | Holes that can't be used. |
| `--empty-tube GRAMS` | The least that a dummy may weigh, by default the lightest sample. With it, you're told how much water to add. |
| `--full-tube GRAMS` | The most that a dummy may weigh, by default the heaviest sample. |
| `--effort N` | Search up to N times as long, from 1 to 100. At 1, a run takes about a second at most. |

It exits with 0 for a balanced layout, 1 if it found none, and 2 for a mistake in the arguments.

## How sure it is
**Proved**
- When samples are given their holes, each gets exactly one, and the hole has that sample's mass. A
  hole has room for just one tube.
- The long division is right: the dividend is the quotient times the divisor, plus the remainder.
- The search with dummies only starts after the search without them has found nothing.

**Checked on every run,** with a proof that no layout is made without these checks
- The remainder of the tubes' masses is exactly zero.
- Every sample has a hole, no blocked hole is used, and each dummy is within its limits.
- A layout from the search without dummies has none.

**Only tested**
- The cyclotomic polynomials, for every number of holes up to 1,000, and that a zero remainder means
  balance, against trigonometry.
- That the search finds layouts, and that "can't balance by themselves" is true. It's compared with
  trying everything on rotors of up to 18 holes, with Sivek's theorem for equal tubes on up to 100,
  and with layouts that are known to balance on up to 60.
- Reading the arguments, and printing the diagram, the table and the figures.

The dummies are the fewest that the search found, which may not be the fewest possible.
