# rotor

A command that places sample tubes around a centrifuge rotor so that their weights cancel exactly.
It combines pairs, triangles and other regular figures, and verifies the layout by dividing the
polynomial of its masses by the ring's cyclotomic polynomial. If it finds no layout of the samples
alone, it tops them up with buffer if you allow that, and then adds water-filled dummy tubes.

Build it with `stet build -o rotor`. Then give it the number of holes, and each filled tube's mass:

    $ ./rotor 12 liver=12.5 4x12.5 9.8 --blocked 2 --empty-tube 6
    Balanced: 6 samples and 1 dummy in a rotor of 12 holes.
    The samples can't balance by themselves.

               1:S1
         12:S5       2:##

      11                 3:S6


    10           +         4:S2


     9:D1                  5

         8:S4          6
               7:S3

    S is a sample, D a dummy and ## a blocked hole. The rest stay empty.

    Hole  Tube      Mass  Contents
       1  S1    12.500 g  liver
       3  S6     9.800 g  sample
       4  S2    12.500 g  sample
       7  S3    12.500 g  sample
       8  S4    12.500 g  sample
       9  D1     9.800 g  dummy: add 3.800 g of water to an empty tube
      12  S5    12.500 g  sample

    Figures:
      pair of 12.500 g in holes 1, 7
      pair of 9.800 g in holes 3, 9
      triangle of 12.500 g in holes 4, 8, 12

    Check: the polynomial of the masses leaves remainder 0 when it's divided by
      Phi_12(x) = x^4 - x^2 + 1

| Argument | Meaning |
|-|-|
| `HOLES` | From 2 to 1,000. Hole 1 is at the top, and the numbers run clockwise. |
| `SAMPLE...` | Grams, to three decimals: `12.5`, `4x12.5` for four, `liver=12.5` or `liver=4x12.5`. |
| `-b`, `--blocked 3,7` | Holes that can't be used. |
| `--empty-tube GRAMS` | The least that a dummy may weigh, by default the lightest sample. With it, you're told how much water to add. |
| `--full-tube GRAMS` | The most that a dummy may weigh, by default the heaviest sample. |
| `--top-up GRAMS` | The most buffer that any one sample may get. Without it, none gets any. |
| `--effort N` | Search up to N times as long, from 1 to 100. A hard load on a large rotor can take 4 seconds and 80 MB for each unit, so minutes and gigabytes at 100. |
| `--first HOLE` | Turn the layout clockwise until S1 is in this hole, from 1 to `HOLES`. |

Keep `HOLES` and the samples together. Options go before them, after them, or both, and a sample that
comes after an option that follows `HOLES` is refused. That catches a space for the comma in
`12 5 5 --blocked 3 7`. It can't catch it before `HOLES`: `-b 3 7 12 5 5` is a rotor of 7 holes,
with samples of 12, 5 and 5 g.

A sample's name is all that's before its last `=`. So that a slip can't lose a tube or make one up,
a name is refused if it:
- holds `=`, a comma or a line break, as in `liver=12.5,kidney=9.8`. Write `liver=12.5 kidney=9.8`.
- begins with digits and then `x`, as in `3xliver=12.5`. Write `liver=3x12.5`.
- is exactly the long name of an option that takes a value, with or without leading dashes, even
  after `--`, as in `blocked=7`. Write `--blocked 7`, before any `--`.

That also refuses honest names, such as `10xPBS`. Write those another way, such as `PBS10x`.

Giving `--empty-tube` or `--full-tube` never costs you a layout or adds a dummy, compared with
giving neither. It searches both with your limits and without, so it can take as long as both runs.

It exits with 0 for a balanced layout, 1 if it found none, and 2 for a mistake in the arguments.
If its output can't be written, it exits with 101, or with 141 for a closed pipe.

## Topping up
Weighed tubes seldom match. With `--top-up`, it can put them in separate figures, which share no
hole, and bring every tube in a figure up to that figure's heaviest sample. The table has the final
masses, and so do the figures and the check.

    $ ./rotor 4 50 liver=50.2 51 50.9 --top-up 0.2
    Balanced: 4 samples and no dummies in a rotor of 4 holes.
    The samples can't balance by themselves.
    Top up 2 samples with 0.300 g of buffer in all.
    ...
    Hole  Tube      Mass  Contents
       1  S1    50.200 g  sample: add 0.200 g of buffer
       2  S3    51.000 g  sample
       3  S2    50.200 g  liver
       4  S4    51.000 g  sample: add 0.100 g of buffer

It tries the samples as weighed, then top-ups alone, and then dummies, which may go with top-ups. It
takes the fewest dummies, and then the least buffer in all that separate figures need, so the option
only changes a layout if that saves a dummy.

If you don't know how much to allow, leave the option out. Where `--top-up`, or a larger one, would
get a layout, the refusal ends with the least that would do for separate figures, as in "It balances
with --top-up 0.200."

It never tops up for figures that share holes. Those may need less buffer, or balance a load that it
refuses. `6 50 50.1 51 51.1 52 52.11 --top-up 0.01` is refused and names 0.110, though with 0.01 g
added to the 52, it balances by figures that share holes.

On up to 100 holes, it finds the best layout of separate figures with top-ups, and the least amount
for those, at any effort and whichever holes are blocked. So a larger `--top-up` never costs you a
layout or adds a dummy. On larger rotors those searches may stop at their limit. Then it may miss a
layout, name more than the least amount, or name none, and allowing less buffer may help.

## Choosing the first hole
With `--first`, it finds the same layout as without, and then turns it clockwise until S1 is in that
hole. Every tube moves on by the same number of holes, so nothing is mirrored or swapped. The
diagram, the table and the figures give the new holes. Dummies are numbered clockwise from hole 1.

    $ ./rotor 6 5 7 --first 3
    ...
    Hole  Tube     Mass  Contents
       1  D1    7.000 g  dummy: add water until the tube weighs this
       3  S1    5.000 g  sample
       4  S2    7.000 g  sample
       6  D2    5.000 g  dummy: add water until the tube weighs this

Blocked holes don't turn. If a tube would land in one, you get the layout unturned, with a line that
says so, and it still exits with 0. It doesn't look for another layout, so try another hole.

    $ ./rotor 12 3x12.5 --blocked 2 --first 6
    Balanced: 3 samples and no dummies in a rotor of 12 holes.
    Not turned: --first 6 would put a tube in hole 2, which is blocked.
    ...

## How sure it is
The proofs cover the layout or the refusal that it works out, in runs that end without a panic. They
don't cover the printing. Nor do they show that a search finds a layout whenever there is one, so
"can't balance by themselves" and the fewest dummies are only tested. Below, a search *fails* if it
finds no layout, whether it finished or stopped at its limit.

**Proved of your arguments**
- The rotor has the holes that you gave, and just those that you listed are blocked.
- A dummy's limits are the ones that you gave, or else your lightest and heaviest sample.
- Every search gets your load, and 20 million steps for each unit of `--effort`. But on up to 100
  holes, the search with top-ups has no limit, and never stops early.
- Before any search, it looks for an option between `HOLES` and a sample, and finds one just when
  there is one. That it then refuses the command is only tested.
- Each sample's name has passed the check for slips. That this picks out just the names listed above
  is only tested.
- Once the arguments are accepted, it exits with 0 if it has a layout, and with 1 if it hasn't.

Telling options from samples, and reading the masses, counts and names, are only tested.

**Proved of a layout**
- Each sample is in exactly one hole, and weighs what you gave plus its buffer. No hole has two
  tubes.
- The figures add up to the tube in every hole.
- The remainder comes from dividing these very tubes' masses. That it divides by the right
  polynomial for the rotor is only tested.
- You only get buffer or dummies after the search with the samples as weighed has failed. With
  `--top-up`, you only get dummies after the search with top-ups alone has failed too.
- With `--empty-tube`, `--full-tube` or both, it has no more dummies than with neither.
- Without `--first`, nothing is turned. With it, S1 ends up in that hole, and every tube moves on by
  the same number of holes, with its mass and its buffer. But if that would put a tube in a blocked
  hole, nothing moves.

**Proved of a refusal**
- Samples that fit in the usable holes are only refused after every search has failed: as weighed,
  with as many dummies as could fit, and with any top-ups that you allowed.
- If it rules out the samples by themselves and no usable hole is left, it records no early stop,
  which is what advice on `--effort` goes by.
- A load that gets a layout without `--top-up` is never refused with it.
- A load that gets a layout with neither dummy limit is never refused with one or both, so long as
  your samples are within them.
- If it names a top-up, that's more than you gave, and the same load isn't refused with it. That
  it's the least for separate figures, and that one is named at all, are only tested.
- It only picks dummy limits to suggest that you left out, and none unless a dummy could fit.

**Proved of a search that stops early**
- It only concludes that the samples can't balance by themselves if the search as weighed reported
  that it had finished, with every shape of figure allowed. Listing those shapes is only tested.
- If the search with top-ups alone stops early, a refusal or a layout with dummies records that. A
  refusal also records whether the searches with dummies finished.
- With `--empty-tube` or `--full-tube`, a layout records that of the searches that led to it, and a
  refusal of those with your limits.

**Checked on every run.** It's proved that no layout gets past these checks. If one of them failed,
the run would end in a panic.
- The remainder of the tubes' masses is exactly zero, and is again after a turn.
- Each figure's corners are evenly spaced around the whole rotor. Since the figures add up to the
  tubes, that's a second reason why they balance, which needs no polynomial.
- Every sample has a hole, no blocked hole is used, and each dummy is within its limits.
- A layout from the search without dummies has none.
- No sample gets buffer without `--top-up`, or more than it allows. None is taken out, and no sample
  ends up heavier than the heaviest.
- A layout with top-ups has no more dummies than the one that you'd get without the option.

**Only tested**
- The primes and the cyclotomic polynomial, for every number of holes up to 1,000, and that a zero
  remainder means balance, against trigonometry.
- That the search finds layouts, and that "can't balance by themselves" is true.
  - It's compared with trying everything, for up to five samples on up to 18 holes, and with Sivek's
    theorem for equal tubes on up to 100.
  - On every rotor, it has to find the largest figure laid over each of the others, and its rule for
    which masses balance has to agree with the cyclotomic polynomial.
  - It mustn't rule out random layouts that are known to balance, on up to 420 holes, or tubes that
    hold no whole figure, on up to 840. Nor may it once it has run out of steps.
- That separate figures are preferred, and how few dummies are used. Random balanced loads lose some
  tubes, on ten rotors of 6 to 24 holes, and a search that finishes may need no more than were lost.
- That the layout with top-ups is the best of separate figures, has them in the right order, and
  only replaces another if it saves a dummy, and that a refusal names the least top-up for those.
  - The search is compared with trying everything, for up to six samples on every rotor of up to 100
    holes. The whole command is too, for up to seven samples on up to 15 holes.
  - test/top_ups.py compares it with a slower model, on nearly full rotors of 24 to 100 holes.
  - On hard loads, on every rotor of up to 100 holes, allowing more buffer mustn't cost a layout or
    add a dummy.
- All that's printed. The tests read the diagram, the table and the figures back, and check them
  against each other and the arguments. With `--first`, they're compared with the printout without
  it, renumbered.
- That a higher `--effort` is never suggested at 100. The wording is tried at every effort.
  slow/highest_effort.sh, which the gate doesn't run, takes real searches to their limit at 100.

The dummies are the fewest that the search found. There may be a layout with fewer, or one where it
found none, if it ran out of steps, if that takes top-ups in figures that share holes, or if the
hole count has two odd prime factors, as 15, 21, 30 and 60 do. A layout doesn't say when the search
for fewer dummies ran out of steps. And on those rotors it doesn't try every mass for a dummy,
whatever the `--effort`. This load is refused, though seven dummies balance it:

    ./rotor 15 11.192 11.337 10.912 11.071 11.538 11.13 10.688 10.736 --full-tube 11.745
