# Notes

## Open questions about the spec
None.

## Rules that must always hold
1. Each of my samples is in exactly one hole. No hole has two tubes, and a blocked hole has none.
2. If it says "balanced", the remainder is exactly zero, so the weights cancel.
3. I'm only asked for dummies after the search without them has failed, both as weighed and with
   the top-ups that I allowed. Every dummy is one that I can fill.
4. If it says that my samples can't balance by themselves, no layout of them as weighed does.
5. The figures that it lists are regular, are called what they are, and add up to the tubes in the
   table. The diagram shows those same tubes.
6. It never takes one of these slips for a sample: anything that I type after an option that follows
   HOLES, or a name that holds `=`, a comma or a line break, begins with digits and then `x`, or is
   the long name of an option that takes a value, with or without leading dashes.
7. It never advises an effort above 100, a dummy limit that I've already given, or any dummy limit
   when no dummy could fit. If none could fit and it has ruled out my samples by themselves, it
   doesn't advise more effort either, or say that the search with dummies stopped.
8. No sample gets buffer unless I gave `--top-up`, nor more than I allowed. Its mass in the table
   is what I weighed plus the buffer shown, and never more than the heaviest sample.
9. None of these ever costs me a layout or adds a dummy: giving `--top-up`, raising it on up to 100
   holes, or giving `--empty-tube`, `--full-tube` or both in place of neither.
10. If it says that the load balances with some `--top-up`, the same command with that amount gives
    a layout.
11. Only `--first` turns a layout. S1 is then in the hole that I chose, unless that would put a tube
    in a blocked hole, and then I'm told so. A turn changes no tube's mass or contents, nor the
    order of the tubes, nor the gaps between them, and blocked holes stay where they are.

## Other rules that a user would notice
**The arguments**
- A mass is from 0.001 to 1,000,000 g, and is taken as exact. There's no tolerance, and one that's
  finer than a milligram is refused, not rounded.
- More samples than usable holes exits with 1. More than 1,000 is a mistake, and exits with 2.
- `--empty-tube` can't be above the lightest sample, nor `--full-tube` below the heaviest.
- A `--first` that isn't one of the rotor's holes exits with 2, even if the load would be refused.
- An option between HOLES and a sample exits with 2, and the message quotes the first sample that's
  cut off. `--` by itself isn't an option, and `--help` works anywhere before it.
- Names needn't differ. In a name, a line break is any of Unicode's: LF, VT, FF, CR, NEL, LS or PS.
  The rule on names goes by exact spelling, so `10XPBS`, `First` and `top_up` are allowed.

**Which layout I get**
- The same arguments always give the same layout, since a search's limit is on steps and not on
  time. A search that reaches its limit counts as failed, so dummies may follow. Memory has no cap.
- Given enough steps, it finds a layout with dummies whenever the samples as weighed have one, and
  with the fewest, unless the hole count has two odd prime factors.
- Figures may share a hole, whose tube then weighs the sum of their masses. Separate figures are
  preferred, unless sharing saves a dummy or buffer.
- On a rotor with three or more prime factors, such as 30, a listed figure may have a negative mass.
  No tube does.
- If I give dummy limits, I get the layout that's found with them, unless the one that's found
  without them has fewer dummies, or as many and less buffer.
- With top-ups, of two figures of the same shape, the lighter has the lower first hole. Samples that
  end up equal take their holes in the order given, before any dummy. That's before any turn.

**What a layout says**
- Samples are S1, S2 and so on in the order given, and dummies D1, D2 and so on clockwise from hole
  1, after any turn.
- A layout with dummies or buffer says why the samples alone wouldn't do, and then the total of any
  buffer, which leaves out the dummies' water. One with neither gives no reason, whichever search
  found it.
- If the search as weighed stopped early, the reason is "The search without dummies stopped at its
  limit.", with "top-ups" for "dummies" if the layout has no dummy. Below `--effort 100`, a higher
  effort is then suggested. An early stop of the search with top-ups alone is reported in the same
  words, if dummies or a refusal follow.
- If a layout can't be turned, the last line above the diagram says so, and names the lowest blocked
  hole that a tube would land in. That goes for a `--first` that's itself blocked, too.
- A rotor that doesn't fit in 80 columns as a circle, as with more than 36 holes, is drawn in rows.

**What a refusal says**
- "Found no balanced layout, even with dummies" goes on to say whether the samples were ruled out
  by themselves, or the search without dummies stopped. It tells of the searches with my dummy
  limits. The search with both top-ups and dummies counts as one with dummies.
- Below `--effort 100`, it suggests a higher effort if any search stopped early. Otherwise it says
  "Try fewer samples, or even out their masses." If a usable hole is left for a dummy, that sentence
  goes on to name the limits that I left out, as in ", or give --empty-tube and --full-tube." At
  100, if only a search with dummies stopped, it says so just before that advice.
- If it neither suggests a higher effort nor says that a search stopped, then no layout of the
  samples as weighed exists within the dummy limits, unless the hole count has two odd prime
  factors. Nor does one of separate figures within the `--top-up` that I gave.
- The top-up that it names is at least 0.001, and more than I gave. If the search for that amount
  stops early, nothing says so.
