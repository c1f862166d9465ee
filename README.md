# rotor

`rotor` tells you where to put your sample tubes in a centrifuge rotor so that their weights cancel
exactly. It arranges them in *figures*, which are evenly spaced pairs, triangles and so on. If it
can't balance the samples as you weighed them, it tops them up with buffer, if you allow that, and
then adds water-filled dummy tubes.

## Running it
Build it with `stet build -o rotor`. Then give it the number of holes, and each filled tube's mass:

    $ ./rotor 12 liver=12.5 4x12.5 9.8 --blocked 2 --empty-tube 6
    Balanced: 6 samples and 1 dummy in a rotor of 12 holes.
    The samples can't balance by themselves.

               1:S1
         12:S5       2:##

      11                 3:S6


    10           +         4:S2


     9:D1                  5

         8:S4          6
               7:S3

    S is a sample, D a dummy and ## a blocked hole. The rest stay empty.

    Hole  Tube      Mass  Contents
       1  S1    12.500 g  liver
       3  S6     9.800 g  sample
       4  S2    12.500 g  sample
       7  S3    12.500 g  sample
       8  S4    12.500 g  sample
       9  D1     9.800 g  dummy: add 3.800 g of water to an empty tube
      12  S5    12.500 g  sample

    Figures:
      pair of 12.500 g in holes 1, 7
      pair of 9.800 g in holes 3, 9
      triangle of 12.500 g in holes 4, 8, 12

    Check: the polynomial of the masses leaves remainder 0 when it's divided by
      Phi_12(x) = x^4 - x^2 + 1

| Argument | Meaning |
|-|-|
| `HOLES` | The rotor has from 2 to 1,000 holes. Hole 1 is at the top, and they run clockwise. |
| `SAMPLE...` | Give grams, to three decimals, as `12.5`, `4x12.5` for four, `liver=12.5` or `liver=4x12.5`. |
| `-b`, `--blocked 3,7` | These holes can't be used. |
| `--empty-tube GRAMS` | No dummy weighs less than this, and you're told how much water to add. The default is the lightest sample. |
| `--full-tube GRAMS` | No dummy weighs more than this. The default is the heaviest sample. |
| `--top-up GRAMS` | Any one sample may get up to this much buffer. Without the option, none gets any. |
| `--first HOLE` | The finished layout is turned clockwise until S1 is in this hole. |
| `--effort N` | It searches up to N times as long, where N is from 1 to 100. |

It exits with 0 for a balanced layout, 1 if it found none, and 2 for a mistake in the arguments.
If its output can't be written, it exits with 101, or with 141 for a closed pipe.

### Topping up
Weighed tubes seldom match. With `--top-up`, it can put them in *separate* figures, which share no
hole, and bring every tube in a figure up to that figure's heaviest sample. The table then gives
the final masses, and the buffer to add. Try `./rotor 4 50 liver=50.2 51 50.9 --top-up 0.2`.

Top-ups may go with dummies. It takes the fewest dummies, and then the least buffer in all, so the
option only changes a layout if that saves a dummy. If you don't know how much to allow, leave it
out. Where a top-up, or a larger one, would get a layout, the refusal ends with the least that would
do for separate figures, as in "It balances with --top-up 0.200."

### Slips that it refuses
So that a slip can't lose a tube or make one up, keep `HOLES` and the samples together, with options
before or after them. `12 5 5 --blocked 3 7` is refused, since the 7 was probably meant for a hole.

A sample's name is all that's before its last `=`, and these names are refused:
- A name can't hold `=`, a comma or a line break. For `a=12.5,b=9.8`, write `a=12.5 b=9.8`.
- It can't begin with digits and then `x`. For `3xliver=12.5`, write `liver=3x12.5`. This rules out
  honest names such as `10xPBS` too, so write `PBS10x`.
- It can't be the long name of an option that takes a value, with or without dashes, even after
  `--`. For `blocked=7`, write `--blocked 7`, before any `--`.

## Limits that you may meet
- **On rotors such as 15, 21, 30 and 60 holes, it can miss a layout with dummies,** or use more than
  it needs, at any effort. That's so wherever the hole count has two odd prime factors, since it
  doesn't try every mass for a dummy there. This load is refused, though seven dummies balance it:
  `15 11.192 11.337 10.912 11.071 11.538 11.13 10.688 10.736 --full-tube 11.745`.
- **A search may stop at its limit,** and then miss a layout or use extra dummies. It usually says
  so, or suggests a higher `--effort`. But a layout doesn't say when the search for fewer dummies
  stopped.
- **Effort is costly.** A hard load on a large rotor can take 4 seconds and 80 MB for each unit, so
  minutes and gigabytes at 100. With `--empty-tube` or `--full-tube`, it searches both with your
  limits and without, which can take as long as both runs.
- **Top-ups are only for separate figures.** Figures that share holes may need less buffer or fewer
  dummies, or balance a load that it refuses. `6 50 50.1 51 51.1 52 52.11 --top-up 0.01` is refused
  and names 0.110, though it balances with 0.01 g added to the 52.
- **Above 100 holes, the search with top-ups may stop early too.** It may then miss a layout, name
  more than the least amount, or name none, and allowing less buffer may help.
- **`--first` doesn't look for another layout.** Blocked holes don't turn, and if a tube would land
  in one, you get the layout unturned, with a line that says so. It still exits with 0. Try another
  hole.
- **It can't catch a space for a comma before `HOLES`.** `-b 3 7 12 5 5` is a rotor of 7 holes, with
  samples of 12, 5 and 5 g.

## What's proved, and what's only tested
The proofs cover the layout or the refusal that it works out, in runs that don't crash. They don't
cover the printing, and they don't show that a search finds a layout whenever there is one.

**These are checked on every run.** It's proved that no layout gets past the checks, and the program
would crash sooner than print one that failed.
- The tubes balance, both before and after a turn. The polynomial of their masses leaves a remainder
  of exactly zero when it's divided by the rotor's cyclotomic polynomial.
- Each figure's corners are evenly spaced around the whole rotor.
- Every sample has a hole, no blocked hole is used, and each dummy is within its limits.
- No sample gets more buffer than you allowed, has any taken out, or ends up heavier than the
  heaviest. A layout with top-ups has no more dummies than you'd get without the option.

**These are proved.**
- It plans for the holes, blocked holes, dummy limits, top-up and effort that it read from your
  arguments. It then exits with 0 if it has a layout, and with 1 if it hasn't.
- No sample is in two holes, no hole has two tubes, and each sample weighs what was read plus its
  buffer. The figures add up to the tube in every hole, which is a second reason why they balance.
- You only get buffer or dummies after the search with the samples as weighed has found nothing.
  With `--top-up`, you only get dummies after top-ups alone have found nothing too.
- Samples that fit in the rotor are only refused after it has searched as weighed, with any top-ups
  that you allowed, and with as many dummies as could fit.
- It only concludes that the samples can't balance by themselves if the search as weighed has
  reported that it finished.
- Giving `--top-up` never costs you a layout. On up to 100 holes, its search never stops early.
- If a refusal names a top-up, that's more than you gave, and the load isn't refused with it.
- Giving `--empty-tube` or `--full-tube` never costs you a layout or adds a dummy, compared with
  giving neither, so long as your samples are within them.
- `--first` puts S1 in that hole, and moves every tube on by the same number of holes, with its mass
  and its buffer. If that would put a tube in a blocked hole, or without the option, nothing moves.

**These are only tested.**
- It finds a layout when there is one, and "can't balance by themselves" is true. The tests try
  everything for up to five samples on up to 18 holes, and use layouts that are known to balance on
  larger rotors.
- It uses the fewest dummies, and prefers separate figures. The tests take tubes out of balanced
  loads on 6 to 24 holes, and a search that finishes mustn't need more dummies than were taken out.
- On up to 100 holes, its top-ups are the best for separate figures and a refusal names the least
  amount, so allowing more buffer never costs a layout or adds a dummy. The tests try everything for
  up to six samples, and compare nearly full rotors with a slower model.
- It divides by the right polynomial, which is tested for every rotor. Trigonometry confirms that a
  zero remainder means balance.
- It reads your masses, counts and names correctly, and refuses the slips above.
- What it prints is what it worked out, and its advice fits. The tests read the diagram, the table
  and the figures back, and check them against each other and the arguments.

## Changing it
NOTES.md has the rules that a change has to keep. The order of the searches is in `attempt`, in
src/planner.stet, and the tests of the whole command are in src/command, by subject. Check a change
with `stet prove --thorough` and `stet test --thorough --scripts`. Those leave out
slow/highest_effort.sh, which takes real searches to their limit at `--effort 100`.
