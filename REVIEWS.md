# Reviews

## 2027-01-07, at f91d5db
One small bug, in a refusal's advice. I saw no unbalanced layout, lost sample, tube in a blocked
hole, false "can't balance by themselves" or panic.

### Bug: on a full rotor, it advises a higher effort that can't help
    rotor 24 10.13 10.64 10.42 10.45 11.34 10.3 10.53 11.34 11.48 10.22 10.6 11.08 \
      10.76 10.34 10.83 11.13 11.82 10.15 11.86 10.68 10.51 11.52 11.42 10.4

**What it did.** It exits with 1, and says "found no balanced layout, even with dummies. The samples
can't balance by themselves. A higher --effort may find one, or try fewer samples, or even out their
masses. It balances with --top-up 0.080."

**The right answer** is the same refusal with "Try fewer samples, or even out their masses." for its
advice, which is what `--effort 2` prints. It has ruled out the samples by themselves, and 24
samples leave no hole for a dummy, so no effort can find a layout. NOTES.md's rule on advice is met
to the letter, since a search did stop early. But "may find one" is false, and the owner has asked
before not to be given advice that can't help.

It also happened on full rotors of 22, 28 and 48 holes: on 48, with all eight random loads of 10 to
12 g weighed to the milligram. This one gives that advice at efforts 1, 2 and 10. At 100 it takes 12
seconds to say "The search with dummies stopped at its limit.", though no dummy could fit:

    rotor 48 $(python3 -c "import random; r = random.Random(1)
    print(*[r.randint(10000, 12000) / 1000 for _ in range(48)])")

### Known gaps that could hurt a user, for the owner to decide
1. **`--first` can go unmet, with exit code 0.** `12 5 5 7 7 -b 2 --first 12` leaves S1 in hole 1,
   though holes 12, 6, 3 and 9 would do. So does a `--first` that's itself blocked. Only the "Not
   turned" line tells you, so a script, or someone who starts at their mark from habit, can miss it.
   This is the open question in NOTES.md.
2. **Top-ups never use figures that share a hole, and NOTES.md promises more.**
   `6 50 50.1 51 51.1 52 52.11 --top-up 0.01` is refused, and names 0.110. Yet with 0.01 g added to
   the 52, the program balances that load. `6 8 5 3 2.9 -b 2,6 --top-up 0.1` is refused and names no
   amount, though `6 8 5 3 3 -b 2,6` balances. The ticket asked for separate figures only, so I
   don't count it as a bug. But NOTES.md says that after such a refusal "no layout exists within the
   dummy limits and the `--top-up` that I gave", which is only true of separate figures.
3. **A layout may have a dummy too many, with no hint.** `22 3 20 17 8 9 5 12 19 10 --full-tube 28`
   asks for 8 dummies, and with `--effort 10` for 7. Nothing says that a search stopped early.
4. **With two odd prime factors, a refusal reads as final when it isn't.** README.md's load for 15
   holes is refused at efforts 1 and 100, with no word of that limit. It covers 30-hole rotors too.
   The owner has accepted this.
5. **A space for the comma still gets through before `HOLES`.** `-b 3 8 12 5 5`, meant for 12 holes,
   prints a layout for 8, with a 12 g sample that doesn't exist. The owner has accepted this too.

### What I tried
Every random layout was read back from the printout, and checked by trigonometry and against its
diagram, figures, water and buffer.
- 23,000 loads on 6 to 24 holes, with blocked holes and dummy limits, against an exact model of the
  fewest dummies. Two got one too many, and a higher effort mended both (gap 3).
- 11,000 loads on 2 to 36 holes, against every way to group the samples for top-ups, including the
  least amount that a refusal names. Each was run with `--first` too, and compared with its unturned
  answer. Another 2,800, most of them nearly full, on up to 48 holes, against the model in
  test/top_ups.py. All agreed.
- 200,000 loads that were built to balance, on 6 to 60 holes. None was ruled out.
- 2,000 loads on 49 to 1,000 holes, with masses up to the limit. None took over 4 seconds or 65 MB.
- Odd masses, counts and hole lists; names with `=`, `x`, control codes or invalid UTF-8; options
  that are repeated, misspelled or out of place; `--`; and a full or closed standard output.

## 2027-01-07, a second look, at 157a5c7
No new bug. The code hasn't changed, so the bug and the gaps above still stand.

### More gaps that could hurt a user, for the owner to decide
1. **A slip in a named sample can lose a tube, and it still says "Balanced".** Whatever comes before
   the last `=` passes for the name. The tests allow such names on purpose, and the first line and
   the table show what was read, so I don't count it as a bug. Each of these exits with 0:
   - `12 liver=12.5,kidney=9.8`, with a comma as in `--blocked`, is one 9.8 g sample named
     "liver=12.5,kidney", and gets a 9.8 g dummy. Several lines of `NAME=GRAMS` in one argument, as
     from `"$(cat samples.txt)"`, are one sample too.
   - `12 3xliver=12.5` is one tube and not three.
   - `12 5 5 blocked=7` makes up a 7 g sample, and puts S2 in hole 7. So does
     `12 -- +RT=5 -RT=5 --blocked=7`, where the name "-RT" is what calls for the `--`.
2. **On large rotors, allowing more buffer can lose the layout.** This load gets one with
   `--top-up 0.06`. With 0.07 it's refused, and with 0.5 it's refused even at `--effort 100`, after
   31 seconds. Nothing says to try less. Without the option, the refusal names no amount.

       rotor 96 $(python3 -c "import random; r = random.Random(1)
       print(*[r.randint(10000, 12000) / 1000 for _ in range(95)])") --top-up 0.07

   With one hole spare and `--top-up 0.5`, all 20 such loads were refused on each of 60, 72 and 96
   holes. The ticket and README.md let it miss a layout above 48 holes, and the refusal does say
   that a search stopped.
3. **Giving the tube's real limits can lose the layout, even on a small rotor.** This load gets 3
   dummies. With `--empty-tube 6 --full-tube 20`, which allow those same dummies, it's refused. The
   refusal rightly suggests a higher effort, and 2 is enough. I saw it on 20 and 24 holes too.

       rotor 18 10.39 10.4 10.44 10.48 10.54 10.55 10.59 10.66 2x11.01 11.05 11.29 11.8 11.88 11.93

Two oddities do no harm to the balance:
- On 30 holes, one figure can be listed twice, with its mass split between the two lines, as with
  `30 3 6x4 5 7`. The figures still add up to the tubes.
- `96 25x5.5 31x5 30x6 8 -b 10,20,31,49` gets figures that share holes, though separate ones, which
  NOTES.md prefers, need the same one dummy. It finds those at `--effort 100`.

### What I tried
Except in the runs for time and memory, each random layout's table was checked for its samples, its
blocked holes and, by trigonometry, its balance. None was wrong, and nothing panicked.
- 8,000 loads on 6 to 60 holes, each run again with one thing changed: wider dummy limits, a hole
  unblocked, the blocked holes turned, the samples shuffled, `--top-up` or more effort. The last
  three never made an answer worse. The first three sometimes cost dummies, and the first two
  sometimes the layout, but each such refusal that I read showed that a search had stopped early.
- 32,000 loads of equal tubes on up to 1,000 holes, with one blocked hole or none, against Sivek's
  theorem. All got the fewest dummies, or were rightly refused.
- 22,000 nearly full loads of up to four masses, on 24 to 100 holes with up to six blocked, against
  a model of separate figures. None needed more dummies than the model.
- 464,000 loads that were built from separate figures, on 18 to 120 holes. None was refused. One, on
  120 holes, was given dummies, and 75, on 84 holes or more, got figures that share holes.
- 7,600 weighed loads on 12 to 96 holes, with and without `--top-up`. Where both runs got a layout
  with as many dummies, the printouts were the same.
- 1,300 loads on up to 1,000 holes at `--effort 5`. The worst took 7 seconds. The most memory was
  409 MB, on 840 holes, which is about 80 MB for each unit where README.md says 50.
- Samples that look like options or lists, options that look like samples, decimal commas, and odd
  values for `--first`.
